import ./sheet

test "a scene has a strip for each layer, long enough for the whole song" {
  scene = compose(sheet.read("length 0:20\ncue 0:10 20 far mill Mill\npause 0:10 to 0:20"))
  expect scene.grounds.map(it => it.layer) == Layer.all
  expect scene.grounds.map(it => it.width()) == [1020, 1120, 1240, 1400, 1560, 1800]
}

test "the seed chooses the landscape" {
  first = compose(sheet.read("length 0:20\nseed 1"))
  second = compose(sheet.read("length 0:20\nseed 2"))
  expect first == compose(sheet.read("length 0:20\nseed 1"))
  expect first.grounds != second.grounds and first.scenery != second.scenery
}
