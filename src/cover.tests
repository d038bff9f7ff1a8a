import ./figure { Figure }
import ./samples { scene_of }
import ./song { Landmark }

fn refusals(cues: Str) -> List<Text> {
  _ = scene_of("length 1:00\n{cues}") catch Covered(e) { return e.messages }
  []
}

test "only the farther of two landmarks is covered" {
  expect refusals("cue 0:10 20 far mill Mill\ncue 0:11 22 near oak Oak") == [
    "\"Mill\" (0:10.00, pace 20) would be covered by \"Oak\" (0:11.00, pace 22): "
      + "move them further apart",
  ]
}

// The mill reaches 35 pixels and the oak 78, and five paces move the oak by 110.
test "a nearer landmark has to be clear by the cue" {
  expect refusals("cue 0:10 20 far mill Mill\ncue 0:13 25 near oak Oak").size == 1
  expect refusals("cue 0:10 20 far mill Mill\ncue 0:13 26 near oak Oak").is_empty()
  expect refusals("cue 0:10 20 far mill Mill\ncue 0:07 15 near oak Oak").size == 1
  expect refusals("cue 0:10 20 far mill Mill\ncue 0:07 14 near oak Oak").is_empty()
}

test "a low landmark may pass below a distant one" {
  expect refusals("cue 0:10 20 far mill Mill\ncue 0:10 20 near well Well").is_empty()
}

test "two landmarks can't share a place on one strip" {
  expect refusals("cue 0:10 20 far mill A\ncue 0:14 28 far mill B").size == 2
  expect refusals("cue 0:10 20 far mill A\ncue 0:14 29 far mill B").is_empty()
}

test "when two landmarks would cover a third, the first refusal names both" {
  cues = "cue 0:18 26 near church Church\ncue 0:20 30 far castle Keep\ncue 0:22 34 near mill Mill"
  keep = "\"Keep\" (0:20.00, pace 30) would be covered by"
  expect refusals(cues) == [
    "{keep} \"Church\" (0:18.00, pace 26): move them further apart",
    "{keep} \"Mill\" (0:22.00, pace 34): move them further apart",
  ]
}

fn post(layer: Layer, x: Int, y: Int) -> Piece {
  var figure = Figure()
  figure.block(:wood, 0, 0, 10, 100)
  Piece { layer, figure, x, y, scale: 100 }
}

// On its cue, the mill's box runs from 445 to 515 in the window, and down to 282. By then the near
// layer has slid 2,200 pixels, and the far one 800.
test "only what would cover a landmark is cleared away" {
  mill = marks.place(Landmark { name: "A", sight: :mill, layer: :far, frame: 9, paces: 100 })
  in_the_way = [post(:near, 2641, 380), post(:near, 2719, 380), post(:far, 1280, 290)]
  harmless = [
    post(:near, 2640, 380),
    post(:near, 2720, 380),
    post(:near, 2680, 382),
    post(:peaks, 780, 250),
  ]

  expect clear_scenery(in_the_way[..] + harmless, [mill], Song { length: 0 }, [0]) == harmless
}
