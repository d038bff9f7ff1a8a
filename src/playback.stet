// What an animation shows at each moment after its file is opened.
import ./captions
import ./song { CountIn, Song }
import ./timing { Elapsed, Frame, frames_per_second }

// It counts in, plays from the first of these frames to the second, and stays there.
pub data Playback { count_in: CountIn, from: Frame, to: Frame } where from <= to

pub fn performance(song: Song) -> Playback {
  Playback { count_in: song.count_in, from: 0, to: song.length }
}

// When the count-in is over.
pub fn Playback.count_in_end(self) -> Elapsed { @count_in * frames_per_second }

// When a frame of the passage is shown.
pub fn Playback.elapsed_at(self, frame: Frame) -> Elapsed {
  require @from <= frame <= @to

  @count_in_end() + frame - @from
}

// The frame of the song that's in the window. The count-in plays what comes before the passage, and
// holds the first frame for any time before the song.
pub fn Playback.frame_at(self, now: Elapsed) -> Frame {
  spec moment = @from + now - @count_in * 25
  claim result == if moment < 0 { 0 } else if moment > @to { @to } else { moment }

  (@from + now - @count_in_end()).clamp(0, @to)
}

// Whatever moment of the song a rehearsal has reached, the performance shows the same frame then.
pub proof fn windows_agree(song: Song, passage: Playback, moment: Int) {
  require passage.from - passage.count_in * 25 <= moment <= passage.to <= song.length
  claim passage.frame_at(passage.count_in * 25 + moment - passage.from)
    == performance(song).frame_at(max(song.count_in * 25 + moment, 0))
}

// Something that's shown from one moment until just before another, or for good.
pub data Timed<T> { from: Elapsed, until: Elapsed?, value: T }

// The captions that are due in the passage.
pub fn Playback.due(self, song: Song) -> List<captions.Caption> {
  captions.sung(song).filter(it => @from <= it.frame <= @to)
}

// What the caption band shows once the count-in is over.
pub fn Playback.captions(self, song: Song) -> List<Timed<Text>> {
  // There's always just one caption, and the last stays.
  claim result.size > 0 and result[0].from == @count_in * 25
  claim every i, it in result { it.until == result.get(i + 1)?.from }

  var all = @due(song)
  if all.first()?.frame != @from {
    all.insert(0, captions.Caption { frame: @from, words: captions.words_at(song, @from) })
  }

  List.filled_by(all.size, i => Timed {
    from: @elapsed_at(all[i].frame),
    until: all.get(i + 1).map(next => @elapsed_at(next.frame)),
    value: all[i].words,
  })
}

// Each caption's words are prompted until they're due. That starts when the caption before appears,
// or for the first, when the file is opened.
pub fn Playback.prompts(self, song: Song) -> List<Timed<Text>> {
  // One prompt follows another with no gap, and each is seen before its words are due.
  claim every i, it in result {
    if i == 0 { it.from == 0 } else { result[i - 1].until == it.from }
  }

  claim if @count_in > 0 {
    every it in result { it.until is some(end) and it.from < end }
  }

  due = @due(song)
  List.filled_by(due.size, i => Timed {
    from: if i == 0 { 0 } else { @elapsed_at(due[i - 1].frame) },
    until: @elapsed_at(due[i].frame),
    value: due[i].words,
  })
}

// Each caption in the passage is prompted, and its prompt ends as it appears, on its own frame.
pub proof fn prompts_end_on_their_captions(song: Song, passage: Playback) {
  spec due = captions.sung(song).filter(it => passage.from <= it.frame <= passage.to)
  spec prompts = passage.prompts(song)
  spec band = passage.captions(song)
  claim prompts.size == due.size and due.size <= band.size <= due.size + 1
  claim every i, it in due {
    spec caption = band[band.size - due.size + i]
    prompts[i].until == caption.from
      and caption.from == passage.count_in * 25 + it.frame - passage.from
      and prompts[i].value == caption.value == it.words
  }
}

// The song's time in whole seconds, once the count-in is over.
pub fn Playback.times(self) -> List<Timed<Text>> {
  var all = List<Timed<Text>>()
  for second in @from / frames_per_second..=@to / frames_per_second {
    frame = second * frames_per_second
    next = frame + frames_per_second
    all.push(Timed {
      from: @elapsed_at(max(frame, @from)),
      until: if next <= @to { @elapsed_at(next) } else { none },
      value: "{second / 60}:{(second % 60).zero_pad(2)}",
    })
  }

  all
}

// The seconds that are left before `until`, rounded up.
pub fn countdown(from: Elapsed, until: Elapsed) -> List<Timed<Int>> {
  require from <= until

  // Just one number is shown on each frame, and the last runs out at `until`.
  claim if result.is_empty() { from == until } else { result[result.size - 1].until == until }
  claim every i, it in result {
    if i == 0 { it.from == from } else { result[i - 1].until == it.from }
  }

  claim every it in result {
    it.until is some(end)
      and it.from < end
      and every now in it.from..end { (it.value - 1) * 25 < until - now <= it.value * 25 }
  }

  most = (until - from).ceil_div(frames_per_second)
  List.filled_by(most, i => {
    seconds = most - i
    begins = until - seconds * frames_per_second
    Timed { from: max(begins, from), until: begins + frames_per_second, value: seconds }
  })
}

test "a countdown's first number may last less than a second" {
  expect countdown(7, 7) == []
  expect countdown(7, 32) == [Timed { from: 7, until: 32, value: 1 }]
  expect countdown(7, 33)
    == [Timed { from: 7, until: 8, value: 2 }, Timed { from: 8, until: 33, value: 1 }]
}
