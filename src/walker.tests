import ./marks
import ./sheet
import ./song { Landmark, Sight }

test "the walker is too short to cover any landmark" {
  layer = each(layers.Layer.all.filter(it => it.takes_landmarks()))
  mark = marks.place(Landmark { name: "A", sight: each(Sight.all), layer, frame: 0, paces: 0 })
  expect ground_y - max(body().height, leg().height) > mark.piece.box().bottom
}

test "she strides while the scroll turns, and stands in a pause" {
  turning = crank.plan(sheet.read("length 0:10\npause 0:04 to 0:06"))
  angles = List.filled_by(251, frame => swing(turning, frame))
  expect angles[100..151].all(angle => angle == 0)
  expect angles.max() == 26 and angles.min() == -26
}
