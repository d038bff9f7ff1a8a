// What an animation shows at each moment after its file is opened.
import ./captions
import ./song { CountIn, Song }
import ./timing { Elapsed, Frame, frames_per_second }

// It counts in, plays from the first of these frames to the second, and stays there.
pub data Playback { count_in: CountIn, from: Frame, to: Frame } where from <= to

pub fn performance(song: Song) -> Playback {
  Playback { count_in: song.count_in, from: 0, to: song.length }
}

// When the count-in is over.
pub fn Playback.start(self) -> Elapsed { @count_in * frames_per_second }

// When a frame of the passage is shown.
pub fn Playback.elapsed_at(self, frame: Frame) -> Elapsed {
  require @from <= frame <= @to

  @start() + frame - @from
}

// The frame of the song that's in the window. The count-in plays what comes before the passage, and
// holds the first frame for any time before the song.
pub fn Playback.frame_at(self, now: Elapsed) -> Frame { (@from + now - @start()).clamp(0, @to) }

// Words that are shown from one moment until just before another, or for good.
pub data Spell { from: Elapsed, until: Elapsed?, words: Text }

// The captions that are due in the passage.
pub fn Playback.due(self, song: Song) -> List<captions.Caption> {
  captions.sung(song).filter(it => @from <= it.frame <= @to)
}

// What the caption band shows once the count-in is over.
pub fn Playback.captions(self, song: Song) -> List<Spell> {
  var all = @due(song)
  if all.first()?.frame != @from {
    all.insert(0, captions.Caption { frame: @from, words: captions.words_at(song, @from) })
  }

  List.filled_by(all.size, i => Spell {
    from: @elapsed_at(all[i].frame),
    until: all.get(i + 1).map(next => @elapsed_at(next.frame)),
    words: all[i].words,
  })
}

// The words of a caption that's due at `until`.
pub data Prompt { from: Elapsed, until: Elapsed, words: Text }

// Each caption is prompted from when the one before it appears, and the first from the opening.
pub fn Playback.prompts(self, song: Song) -> List<Prompt> {
  due = @due(song)
  List.filled_by(due.size, i => Prompt {
    from: if i == 0 { 0 } else { @elapsed_at(due[i - 1].frame) },
    until: @elapsed_at(due[i].frame),
    words: due[i].words,
  })
}

// The song's time in whole seconds, once the count-in is over.
pub fn Playback.times(self) -> List<Spell> {
  var all = List<Spell>()
  for second in @from / frames_per_second..=@to / frames_per_second {
    frame = second * frames_per_second
    next = frame + frames_per_second
    all.push(Spell {
      from: @elapsed_at(max(frame, @from)),
      until: if next <= @to { @elapsed_at(next) } else { none },
      words: "{second / 60}:{(second % 60).zero_pad(2)}",
    })
  }

  all
}

// A number that's shown from one moment until just before another.
pub data Count { from: Elapsed, until: Elapsed, seconds: Int }

// The seconds that are left before `until`, rounded up.
pub fn countdown(from: Elapsed, until: Elapsed) -> List<Count> {
  require from <= until

  most = (until - from).ceil_div(frames_per_second)
  List.filled_by(most, i => {
    seconds = most - i
    begins = until - seconds * frames_per_second
    Count { from: max(begins, from), until: begins + frames_per_second, seconds }
  })
}

test "a countdown's first number may last less than a second" {
  expect countdown(7, 7) == []
  expect countdown(7, 32) == [Count { from: 7, until: 32, seconds: 1 }]
  expect countdown(7, 33)
    == [Count { from: 7, until: 8, seconds: 2 }, Count { from: 8, until: 33, seconds: 1 }]
}
