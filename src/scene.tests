import ./sheet

test "a scene has a strip for each layer, long enough for the whole song" {
  scene = compose(sheet.read("length 0:20\ncue 0:10 20 far mill Mill\npause 0:10 to 0:20"))
  expect scene.grounds.map(it => it.layer) == Layer.all
  expect scene.grounds.map(it => it.width()) == [1020, 1120, 1240, 1400, 1560, 1800]
}

test "the seed chooses the landscape" {
  first = compose(sheet.read("length 0:20\nseed 1"))
  second = compose(sheet.read("length 0:20\nseed 2"))
  expect first == compose(sheet.read("length 0:20\nseed 1"))
  expect first.grounds != second.grounds and first.scenery != second.scenery
}

test "no layer's hills copy those of the one behind" {
  scene = compose(sheet.read("length 10:00\nseed {each(0..3)}"))

  // Whether each hilltop is higher than the one before. There's one in every 22 heights.
  ranges = scene.grounds[1..].map(ground => {
    List.filled_by(20, i => ground.heights[22 * i + 33] < ground.heights[22 * i + 11])
  })

  for i in 1..ranges.size {
    expect List.filled_by(20, j => ranges[i][j] != ranges[i - 1][j]).count(it => it) >= 3
  }
}
