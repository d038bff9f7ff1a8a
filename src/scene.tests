import random
import ./samples { odd_sheet, scene_of }
import ./sheet
import ./timing

test "a scene has a strip for each layer, long enough for the whole song" {
  scene = scene_of("length 0:20\ncue 0:10 20 far mill Mill\npause 0:10 to 0:20")
  expect scene.grounds.map(it => it.layer) == Layer.all
  expect scene.grounds.map(it => it.width()) == [1020, 1120, 1240, 1400, 1560, 1800]
}

test "the seed chooses the landscape" {
  first = scene_of("length 0:20\nseed 1")
  second = scene_of("length 0:20\nseed 2")
  expect first == scene_of("length 0:20\nseed 1")
  expect first.grounds != second.grounds and first.scenery != second.scenery
}

test "no layer's hills copy those of the one behind" {
  scene = scene_of("length 10:00\nseed {each(0..3)}")

  // Whether each hilltop is higher than the one before. There's one in every 22 heights.
  ranges = scene.grounds[1..].map(ground => {
    List.filled_by(20, i => ground.heights[22 * i + 33] < ground.heights[22 * i + 11])
  })

  for i in 1..ranges.size {
    expect List.filled_by(20, j => ranges[i][j] != ranges[i - 1][j]).count(it => it) >= 3
  }
}

// All that a sheet leads to but its words: the scene's parts, or else the refusals.
data Outcome {
  crank: Crank? = none,
  grounds: List<Ground> = [],
  marks: List<Mark> = [],
  scenery: List<Piece> = [],
  refusals: List<Text> = [],
}

fn outcome(text: Str) -> Outcome {
  scene = scene_of(text) catch failure {
    refusals = match failure {
      sheet.Mistakes(e) => panic("{e.messages}")
      crank.Unplayable(e) => e.messages
      signs.Unreached(e) => e.messages
      cover.Covered(e) => e.messages
    }

    return Outcome { refusals }
  }

  Outcome { crank: scene.crank, grounds: scene.grounds, marks: scene.marks, scenery: scene.scenery }
}

test "lines, verses and a count-in change neither the cranking, the landscape nor the refusals" (
  seed: Int,
) {
  var rng = random.new(seed)
  text = odd_sheet(edit rng)
  length = sheet.read(text).length
  var words = "count-in {rng.between(1, 30)}\n"
  for frame in Set.of(List.filled_by(4, _ => length * rng.below(7) / 6)) {
    words.add("line {timing.clock(frame)} | La\nverse {timing.clock(frame)} V{frame}\n")
  }

  expect outcome(words + text) == outcome(text)
}

test "each sign beyond the end is named, but only once the cranking is known" {
  text = "length 0:10\nsign 30 | B\nsign 19 | A\nsign 10 | Reached"
  expect outcome(text).refusals == [
    "the sign \"A\" (pace 19) is beyond the end: the scroll only reaches pace 18",
    "the sign \"B\" (pace 30) is beyond the end: the scroll only reaches pace 18",
  ]

  expect outcome("length 0:10\nsign 18 | Reached").refusals == []

  rush = "cue 0:01 99 far oak Oak"
  expect outcome("{text}\n{rush}") == outcome("length 0:10\n{rush}")
}

test "every sign that would cover a landmark is named, along with the landmarks that would" {
  cues = "length 0:20\ncue 0:10 20 far mill A\ncue 0:11 22 near oak B"
  advice = "move them further apart"
  expect outcome("{cues}\nsign 25 | Y\nsign 18 | X\nsign 32 | Z").refusals == [
    "\"A\" (0:10.00, pace 20) would be covered by \"B\" (0:11.00, pace 22): {advice}",
    "\"B\" (0:11.00, pace 22) would be covered by the sign \"X\" (pace 18): {advice}",
    "\"B\" (0:11.00, pace 22) would be covered by the sign \"Y\" (pace 25): {advice}",
  ]

  expect outcome("{cues}\nsign 99 | Z").refusals.map(it => it.contains("beyond the end")) == [true]
}

test "signs change neither the cranking, its refusals nor the landscape behind the verge" (
  seed: Int,
) {
  var rng = random.new(seed)
  text = odd_sheet(edit rng)
  plain = outcome(text)
  first = rng.below(3) * 3
  signed = outcome(
    "sign {first} | S\n{if rng.below(2) == 0 { "sign {first + 7} | T" } else { "" }}\n{text}"
  )
  if signed.refusals.any(it => it.contains("the sign ")) {
    expect plain.refusals.all(it => it.contains("would be covered"))
  } else {
    // A sign may clear a tree from the verge, and cover.tests says which.
    kept = plain.scenery.filter(it => it.layer is not :verge or signed.scenery.has(it))
    expect signed == Outcome { ..plain, scenery: kept }
  }
}
