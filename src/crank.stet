// Where the crank stands on each frame of a song.
import ./layers { Paces, Ticks, ticks_per_pace }
import ./legs { Limits, speed_at }
import ./planner { Goal, Miss }
import ./song { Song }
import ./timing { Frame, frames_per_second }

// A speed of one pace a second, in ticks a frame.
pub const unit_speed = ticks_per_pace / frames_per_second

const stroll = 2 * unit_speed
const frames_to_top_speed = 2 * frames_per_second

pub type Crank { pub readonly positions: List<Ticks> } where positions.size > 0
  claim every position in @positions { position <= @positions[@positions.size - 1] }
  claim @positions.is_sorted()

pub fn Crank.end(self) -> Ticks { @positions[@positions.size - 1] }

// The first frame on which the crank has reached this distance.
pub fn Crank.arrival(self, paces: Paces) -> Frame {
  require paces * ticks_per_pace <= @end()
  claim result < @positions.size and @positions[result] >= paces * 10_000
  claim every frame in 0..result { @positions[frame] < paces * 10_000 }

  @positions.partition_point(position => position < paces * ticks_per_pace)
}

// How far the crank has turned since the frame before.
pub fn Crank.speed(self, frame: Frame) -> Int {
  if frame == 0 { 0 } else { @positions[frame] - @positions[frame - 1] }
}

// The speed to show on a frame, which lies between two steps. It's the slower of them, so that the
// crank is seen at rest on the frame where it stops, and on the one where it starts again.
pub fn Crank.shown_speed(self, frame: Frame) -> Int {
  min(@speed(frame), @speed(min(frame + 1, @positions.size - 1)))
}

// The cues that no cranking could meet, with a message for each.
pub data Unplayable { messages: List<Text> }

fn explain(song: Song, miss: Miss) -> Text {
  previous = if miss.after is some(at) { song.landmarks[at].label() } else { "the start" }
  reason = match miss.trouble {
    :behind => "needs backward travel from {previous}"
    :too_far(most) => "needs too much speed: from {previous}, at up to {song.top_speed.with_noun("pace")} a second, "
      + "the scroll only reaches pace {most / ticks_per_pace} by then"
    :too_close(least) =>
      "needs backward travel: from {previous}, the scroll can't slow down in time, "
        + "and runs on to pace {least.ceil_div(ticks_per_pace)}"
  }

  "{song.landmarks[miss.goal].label()} {reason}"
}

// All the rules for cranking a song, given the position on each frame. The numbers are README.md's:
// a pace is 10,000 ticks, a second is 25 frames, and it takes 50 to reach the top speed.
pub spec fn plays(song: Song, positions: [Ticks]) -> Bool {
  positions.size == song.length + 1
    and positions[0] == 0
    and speed_at(positions, song.length) == 0
    and every frame in 1..=song.length {
      0 <= speed_at(positions, frame) * 25 <= song.top_speed * 10_000
        and (speed_at(positions, frame) - speed_at(positions, frame - 1)).abs() * 25 * 50
          <= song.top_speed * 10_000
    }
    and every it in song.pauses {
      it.to <= song.length
        and every frame in it.from..=it.to { positions[frame] == positions[it.from] }
    }
    and every it in song.landmarks {
      it.frame <= song.length and positions[it.frame] == it.paces * 10_000
    }
}

// The planner only proposes. This check, which shares none of its limits, decides.
fn can_play(song: Song, positions: [Ticks]) -> Bool {
  if positions.size != song.length + 1 or positions[0] != 0 { return false }
  if positions[song.length] != positions[max(song.length - 1, 0)] { return false }
  top = song.top_speed * unit_speed
  is_smooth = positions.size.all_below(frame => {
    before = positions[frame] - positions[max(frame - 1, 0)]
    after = positions[min(frame + 1, song.length)] - positions[frame]
    0 <= after <= top and (after - before).abs() * frames_to_top_speed <= top
  })

  is_smooth
    and song.pauses.all(it => it.to <= song.length and positions[it.from] == positions[it.to])
    and song.landmarks.all(it => {
      it.frame <= song.length and positions[it.frame] == it.paces * ticks_per_pace
    })
}

pub fn plan(song: Song) -> Crank {
  proved require song.is_in_order()

  // A song is only refused if there's no way to crank it.
  claim if fails {
    every way: List<Ticks> { not plays(song, way) }
  }

  // This holds because the answer is checked on every call.
  claim if succeeds { plays(song, result.positions) }

  top = song.top_speed * unit_speed
  limits = Limits(song.length, song.pauses, top, top / frames_to_top_speed)
  goals = song.landmarks.map(it => Goal { frame: it.frame, ticks: it.paces * ticks_per_pace })
  speeds = planner.plan(limits, goals, stroll) catch missed {
    fail Unplayable { messages: missed.misses.map(miss => explain(song, miss)) }
  }

  var positions = List<Ticks>(), position = 0
  for speed in speeds {
    position += speed
    positions.push(position)
  }

  if not can_play(song, positions) { panic("the planned cranking breaks a rule") }
  Crank { positions }
}

// The cranking, or else the messages that refuse it.
type Outcome = cranked(Crank) | refused(List<Text>)

fn outcome(song: Song) -> Outcome {
  proved require song.is_in_order()

  :cranked(plan(song) catch e { return :refused(e.messages) })
}

// Lines, verses, signs and the count-in change neither the cranking nor the cues that it can't
// meet.
pub proof fn words_change_nothing(song: Song, other: Song) {
  require song.is_in_order()
  require other == Song {
    ..song,
    count_in: other.count_in,
    lines: other.lines,
    verses: other.verses,
    signs: other.signs,
  }

  claim outcome(song) == outcome(other)
}
