import ./sheet
import ./zones

fn far_ground(lines: Str, seed: Int) -> (Ground, List<Mark>) {
  song = sheet.read("length 1:00\n{lines}")
  residents = song.landmarks.map(it => marks.place(it))
  var rng = random.new(seed)
  (Ground(:far, zones.lay_out(:far, song.stretches, 2_000_000), residents, edit rng), residents)
}

test "a meadow rolls, and stays above the water" (seed: Int) {
  (ground, _) = far_ground("", seed)
  expect ground.waters.is_empty() and ground.heights.size * step > ground.width()
  expect ground.heights.all(y => 258 <= y <= 298)
  expect ground.heights.any(y => y < 278) and ground.heights.any(y => y > 278)
}

test "the shore sinks, but for an island under a landmark" (seed: Int) {
  (ground, residents) = far_ground("shore 50 to 150\ncue 0:30 100 far castle A", seed)
  expect ground.waters == [Span { left: 880, right: 1680 }]
  expect ground.lowest(900, 900) > Layer.far.waterline
  box = residents[0].piece.box()
  expect ground.lowest(box.left, box.right) < box.bottom
}

test "a ship on dry land gets a pond, and ponds that meet become one" {
  (ground, _) = far_ground("cue 0:30 100 far ship A\ncue 0:35 112 far ship B", 1)
  expect ground.waters == [Span { left: 1280 - 41 - 20, right: 1376 + 41 + 20 }]
  expect ground.heights[1280 / step] > Layer.far.waterline
}
