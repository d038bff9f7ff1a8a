import random
import ./sheet
import ./song { Pause }

fn refusals(text: Str) -> List<Text> {
  _ = plan(sheet.read(text)) catch Unplayable(e) { return e.messages }
  []
}

test "the crank meets each cue, and waits through a pause" {
  text = "length 0:30\ncue 0:10 20 far oak A\npause 0:12 to 0:15\ncue 0:25 50 near inn B"
  crank = plan(sheet.read(text))
  expect crank.positions[250] == 200_000 and crank.positions[625] == 500_000
  expect crank.positions[299] < crank.positions[300]
  expect crank.positions[300] == crank.positions[375]
  expect crank.positions[375] < crank.positions[376]
  expect crank.end() > 500_000 and crank.speed(750) == 0
}

test "cues that can't be met are named" {
  text = """
    length 1:00
    cue 0:02 30 far oak Hasty Oak
    cue 0:10 54 far mill Mill
    cue 0:10.4 55 far well Well
    cue 0:20 40 near inn Inn
    cue 0:30 80 near ship Ship
    """

  expect refusals(text) == [
    "\"Hasty Oak\" (0:02.00, pace 30) needs too much speed: from the start, "
      + "at up to 6 paces a second, the scroll only reaches pace 6 by then",
    "\"Well\" (0:10.40, pace 55) needs backward travel: from \"Mill\" (0:10.00, pace 54), "
      + "the scroll can't slow down in time, and runs on to pace 56",
    "\"Inn\" (0:20.00, pace 40) needs backward travel from \"Mill\" (0:10.00, pace 54)",
  ]
}

test "cues on the first and last frames, in a pause and at the same time" {
  expect refusals("length 0:10\ncue 0:00 0 far oak A\ncue 0:10 9 far oak B").is_empty()
  expect refusals("length 0:10\npause 0:04 to 0:06\ncue 0:05 7 far oak A").is_empty()
  expect refusals("length 0:10\ncue 0:05 7 far oak A\ncue 0:05 7 near well B").is_empty()
  expect refusals("length 0:10\ncue 0:05 8 far oak A\ncue 0:05 7 near well B").size == 1
  expect refusals("length 0:10\ncue 0:00 1 far oak A").size == 1
  expect refusals("length 0:10\npause 0:00 to 0:10\ncue 0:10 1 far oak A").size == 1
  expect refusals("length 0:00.04").is_empty()
}

test "the check refuses cranking that's backward, jerky, too fast, restless or off its cue" {
  song = Song { length: 4, top_speed: 1 }
  expect can_play(song, [0, 8, 24, 32, 32])
  expect not can_play(song, [0, 8, 24, 32])
  expect not can_play(song, [0, 1, 0, 0, 0])
  expect not can_play(song, [0, 8, 25, 34, 35])
  expect not can_play(song, [0, 8, 25, 34, 34])
  expect not can_play(song, [0, 8, 24, 32, 40])  // It's still turning on the last frame.
  expect not can_play(Song { ..song, pauses: [Pause { from: 2, to: 4 }] }, [0, 8, 24, 32, 32])
  expect not can_play(sheet.read("length 0:00.08\ncue 0:00.04 1 far oak A"), [0, 8, 8])

  var positions: List<Ticks> = [0]
  for frame in 1..=102 {
    positions.push(positions[frame - 1] + 8 * min(frame, 102 - frame))
  }

  expect not can_play(Song { length: 102, top_speed: 1 }, positions)
  expect can_play(Song { length: 102, top_speed: 2 }, positions)
}

test "after the last cue the crank keeps its pace, and with none it strolls at two paces a second" {
  expect plan(sheet.read("length 0:30\ncue 0:10 40 far oak A")).speed(500) == 4 * 400
  expect plan(sheet.read("length 0:30\ncue 0:10 0 far oak A")).speed(500) == 2 * 400
  expect plan(sheet.read("length 0:30")).speed(500) == 2 * 400
}

test "the crank keeps its pace past two landmarks that share a frame or a pause" {
  mill = "length 1:00\ncue 0:20 10 far mill A\n"
  together = plan(sheet.read(mill + "cue 0:20 10 near well B"))
  expect [500, 1000].map(frame => together.speed(frame)) == [200, 200]

  resting = plan(sheet.read(mill + "pause 0:20 to 0:25\ncue 0:23 10 near well B"))
  expect resting.speed(1000) == 200
}

// The limits allow many ways to crank a song, so they can't show that the planner was thrown off.
test "cues that ask nothing new of the crank don't change how it turns" (seed: Int) {
  var rng = random.new(seed), paces = 0
  var text = "length 0:24\npause 0:08 to 0:10\n"
  var moments: List<(Int, Int)> = [(0, 0)]
  for frame in [100, 225, 375, 475, 600][..rng.between(0, 5)] {
    paces += rng.between(0, 11)
    text.add("cue {timing.clock(frame)} {paces} far mill A\n")
    moments.push((frame, paces))
  }

  before = plan(sheet.read(text))
  for _ in 0..3 {
    // The scroll is in one place for the whole pause.
    (frame, place) = moments[rng.below(moments.size)]
    due = if frame == 225 { rng.between(200, 250) } else { frame }
    text.add("cue {timing.clock(due)} {place} near well B\n")
    expect plan(sheet.read(text)) == before
  }
}

test "of two cues on one frame at different distances, the farther is refused" {
  cues = ["cue 0:05 8 far oak Farther", "cue 0:05 7 near well Nearer"]
  first = each(0, 1)
  messages = refusals("length 0:10\n{cues[first]}\n{cues[1 - first]}")
  expect messages.size == 1 and messages[0].starts_with("\"Farther\"")
}

// The exhaustive search only reaches small numbers. Here each cue is put at the very edge of what's
// accepted, with real ones, where the planner has the least room and its check would panic.
test "cues that are as near or as far as can be are still played" (seed: Int) {
  var rng = random.new(seed), frame = 0, paces = 0
  var text = "length 0:12\ntop-speed {rng.between(1, 20)}\n"
  for _ in 0..rng.below(3) {
    from = rng.below(280)
    text.add("pause {timing.clock(from)} to {timing.clock(from + rng.between(1, 20))}\n")
  }

  for cue in 0..5 {
    // Even at the highest speed, that's less than 49 paces after the last cue.
    due = frame + rng.between(0, 60)
    lines = List.filled_by(50, more => "cue {timing.clock(due)} {paces + more} far oak {cue}\n")
    reports = lines.map(line => refusals(text + line))
    expect reports.all(it => it.size <= 1 and it.all(message => message.starts_with("\"{cue}\"")))

    accepted = List.filled_by(50, more => more).filter(more => reports[more].is_empty())
    edge = if rng.below(2) == 0 { accepted.first() } else { accepted.last() }
    if edge is some(more) {
      expect accepted.size == accepted[accepted.size - 1] - accepted[0] + 1
      expect reports[accepted[accepted.size - 1] + 1][0].contains("needs too much speed")
      text.add(lines[more])
      frame = due
      paces += more
    }
  }
}
