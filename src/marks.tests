import ./sheet
import ./song { Sight }

fn complaints(cues: Str) -> List<Text> {
  marks = sheet.read("length 1:00\n{cues}").landmarks.map(landmark => place(landmark))
  check_views(marks, []) catch e { return e.messages }
  []
}

test "a landmark's place depends on its layer's gear" {
  landmark = Landmark { name: "A", sight: :oak, layer: :far, frame: 9, paces: 100 }
  expect place(landmark).piece.x == 480 + 800
  expect place(Landmark { ..landmark, layer: :near }).piece.x == 480 + 2200
}

test "a landmark has the picture that its cue names" {
  (sight, layer) = (each(Sight.all), each("far", "middle", "near"))
  landmark = sheet.read("length 0:01\ncue 0:00 0 {layer} {sight.name} A").landmarks[0]
  expect place(landmark).piece.figure == sights.draw(sight)
}

test "only the farther of two landmarks is covered" {
  expect complaints("cue 0:10 20 far mill Mill\ncue 0:11 22 near oak Oak") == [
    "\"Mill\" (0:10.00, pace 20) would be covered by \"Oak\" (0:11.00, pace 22): "
      + "move them further apart",
  ]
}

// The mill reaches 35 pixels and the oak 78, and five paces move the oak by 110.
test "a nearer landmark has to be clear by the cue" {
  expect complaints("cue 0:10 20 far mill Mill\ncue 0:13 25 near oak Oak").size == 1
  expect complaints("cue 0:10 20 far mill Mill\ncue 0:13 26 near oak Oak").is_empty()
  expect complaints("cue 0:10 20 far mill Mill\ncue 0:07 15 near oak Oak").size == 1
  expect complaints("cue 0:10 20 far mill Mill\ncue 0:07 14 near oak Oak").is_empty()
}

test "a low landmark may pass below a distant one" {
  expect complaints("cue 0:10 20 far mill Mill\ncue 0:10 20 near well Well").is_empty()
}

test "two landmarks can't share a place on one strip" {
  expect complaints("cue 0:10 20 far mill A\ncue 0:14 28 far mill B").size == 2
  expect complaints("cue 0:10 20 far mill A\ncue 0:14 29 far mill B").is_empty()
}
