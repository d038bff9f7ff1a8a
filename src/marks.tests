import ./samples { landmark_layers }
import ./sheet
import ./song { Sight }

test "a landmark's place depends on its layer's gear" {
  landmark = Landmark { name: "A", sight: :oak, layer: :far, frame: 9, paces: 100 }
  expect place(landmark).piece.x == 480 + 800
  expect place(Landmark { ..landmark, layer: :near }).piece.x == 480 + 2200
}

test "a landmark has the picture that its cue names" {
  (sight, layer) = (each(Sight.all), each(landmark_layers))
  landmark = sheet.read("length 0:01\ncue 0:00 0 {layer} {sight.name} A").landmarks[0]
  expect place(landmark).piece.figure == sights.draw(sight)
}
