// The pictures of the landmarks. Each reaches equally far to the left and to the right, so that its
// foot is also its middle.
import ./figure { Figure }
import ./song { Sight }

// These stand in the water, and the rest on land.
pub fn is_afloat(sight: Sight) -> Bool { sight is :ship | :bridge }

pub fn draw(sight: Sight) -> Figure {
  var it = Figure()
  match sight {
    :oak => oak(edit it)
    :stones => stones(edit it)
    :well => well(edit it)
    :gallows => gallows(edit it)
    :cottage => cottage(edit it)
    :inn => inn(edit it)
    :mill => mill(edit it)
    :church => church(edit it)
    :castle => castle(edit it)
    :lighthouse => lighthouse(edit it)
    :bridge => bridge(edit it)
    :ship => ship(edit it)
  }

  it
}

fn oak(edit it: Figure) {
  for (x, y, r) in [(-40, 68, 22), (40, 70, 22), (-22, 96, 26), (20, 100, 27), (0, 74, 26)] {
    it.disc(:rust, x, y, r)
  }

  it.polygon(:bark, [(-18, 0), (-9, 10), (-8, 46), (9, 46), (10, 10), (20, 0)])
  it.polygon(:bark, [(-8, 38), (-34, 62), (-6, 48), (-1, 84), (5, 50), (34, 66), (9, 36)])
  for (x, y, r) in [(-43, 74, 14), (-24, 102, 17), (16, 107, 18), (40, 77, 13), (-2, 86, 12)] {
    it.disc(:straw, x, y, r)
  }

  it.oval(:ink, 1, 24, 3, 6)
}

fn stones(edit it: Figure) {
  for (x, height) in [(-33, 40), (34, 44), (0, 36)] { it.taper(:shade, x, 0, 16, 10, height) }
  for x in [-17, 17] { it.taper(:stone, x, 0, 20, 16, 62) }
  it.polygon(:stone, [(-58, 0), (-56, 42), (-48, 52), (-42, 40), (-40, 0)])
  it.polygon(:stone, [(40, 0), (44, 36), (54, 42), (58, 0)])
  it.polygon(:cream, [(-32, 61), (33, 61), (31, 76), (-29, 78)])
  for x in [-22, 48] { it.oval(:moss, x, 4, 9, 4) }
}

fn well(edit it: Figure) {
  for x in [-22, 22] { it.block(:bark, x, 20, 4, 42) }
  it.block(:wood, 0, 50, 56, 4)
  it.block(:ink, 0, 40, 2, 10)
  it.taper(:slate, 0, 31, 8, 12, 10)
  it.taper(:red, 0, 60, 68, 36, 20)
  it.block(:stone, 0, 0, 52, 22)
  it.block(:cream, 0, 22, 58, 5)
  for (x, y) in [(-16, 3), (6, 4), (-5, 12), (17, 13)] { it.block(:shade, x, y, 10, 5) }
}

fn gallows(edit it: Figure) {
  it.taper(:shade, 0, 0, 80, 64, 10)
  it.block(:bark, -22, 10, 8, 92)
  it.block(:bark, 2, 98, 64, 7)
  it.polygon(:bark, [(-20, 72), (6, 98), (-1, 98), (-20, 79)])
  it.block(:straw, 24, 72, 2, 26)
  for side in [-1, 1] {
    it.polygon(:straw, [(24, 76), (24 + 6 * side, 64), (24, 57), (24, 60), (24 + 4 * side, 64)])
  }

  it.polygon(:ink, [(-18, 107), (-4, 105), (3, 112), (8, 114), (2, 118), (-5, 113)])
}

fn cottage(edit it: Figure) {
  it.block(:red, 22, 56, 10, 24)
  for (x, y, r) in [(24, 87, 4), (30, 96, 5), (39, 104, 6)] { it.disc(:white, x, y, r) }
  it.block(:white, 0, 0, 84, 38)
  it.polygon(:straw, [(-50, 33), (50, 33), (44, 52), (32, 70), (-32, 70), (-44, 52)])
  it.block(:wood, 0, 66, 66, 5)
  it.arch(:red, 0, 0, 16, 28)
  for x in [-26, 26] {
    it.block(:slate, x, 13, 22, 13)
    it.block(:lamp, x, 13, 12, 13)
    it.oval(:moss, x, 5, 12, 5)
    for petal in [-6, 0, 6] { it.disc(:rose, x + petal, 7, 2) }
  }
}

fn inn(edit it: Figure) {
  it.block(:shade, -34, 84, 12, 30)
  it.block(:stone, -12, 0, 80, 36)
  it.block(:white, -12, 36, 88, 36)
  for x in [-54, -26, 2, 30] { it.block(:bark, x, 36, 4, 36) }
  it.block(:bark, -12, 34, 90, 4)
  it.taper(:red, -12, 71, 100, 64, 32)
  for x in [-40, -12, 16] { it.block(:lamp, x, 46, 14, 16) }
  for x in [-38, 14] { it.block(:lamp, x, 12, 16, 14) }
  it.arch(:bark, -12, 0, 18, 30)
  it.block(:ink, 47, 62, 30, 2)
  it.block(:slate, 49, 42, 20, 20)
  it.disc(:lamp, 49, 52, 5)
  it.taper(:wood, 40, 0, 14, 12, 17)
}

fn mill(edit it: Figure) {
  it.taper(:white, 0, 0, 52, 28, 88)
  it.disc(:red, 0, 88, 16)
  it.block(:wood, 0, 30, 56, 3)
  it.arch(:bark, 0, 0, 14, 22)
  it.arch(:slate, 0, 46, 8, 12)
  for (x, y) in [(1, 1), (-1, 1), (-1, -1), (1, -1)] {
    // Each corner is so far along the sail, and so far across it.
    cloth = [(10, 0), (44, 0), (44, 11), (10, 8)]
    spar = [(0, -1), (46, -1), (46, 1), (0, 1)]
    it.polygon(:straw, cloth.map(((a, b)) => (a * x - b * y, 90 + a * y + b * x)))
    it.polygon(:bark, spar.map(((a, b)) => (a * x - b * y, 90 + a * y + b * x)))
  }

  it.disc(:ink, 0, 90, 4)
}

fn church(edit it: Figure) {
  it.block(:cream, 14, 0, 76, 40)
  it.polygon(:slate, [(-24, 39), (56, 39), (46, 64), (-24, 64)])
  it.block(:white, -36, 0, 34, 86)
  it.gable(:slate, -36, 85, 40, 52)
  it.block(:straw, -36, 134, 2, 16)
  it.block(:straw, -36, 143, 10, 2)
  it.arch(:red, -36, 0, 16, 26)
  it.arch(:ink, -36, 62, 10, 18)
  it.disc(:straw, -36, 46, 6)
  for x in [-4, 16, 36] { it.arch(:sea, x, 12, 10, 20) }
}

fn battlements(edit it: Figure, x: Int, width: Int, height: Int) {
  it.block(:stone, x, 0, width, height)
  it.block(:shade, x, height - 6, width, 2)
  for step in 0..=width / 12 {
    it.block(:stone, x - width / 2 + 3 + step * 12, height, 6, 7)
  }
}

fn castle(edit it: Figure) {
  it.block(:bark, 0, 100, 2, 40)
  it.polygon(:red, [(1, 140), (28, 134), (1, 126)])
  battlements(edit it, 0, 42, 104)
  it.block(:shade, 0, 0, 90, 52)
  for x in [-24, -12, 0, 12, 24] { it.block(:shade, x, 52, 6, 6) }
  for x in [-48, 48] {
    it.block(:stone, x, 0, 26, 76)
    it.gable(:red, x, 75, 34, 34)
    for y in [26, 54] { it.arch(:ink, x, y, 6, 12) }
  }

  it.arch(:lamp, 0, 72, 10, 18)
  it.arch(:stone, 0, 0, 32, 40)
  it.arch(:ink, 0, 0, 24, 35)
}

fn lighthouse(edit it: Figure) {
  for side in [-1, 1] {
    it.polygon(:lamp, [(0, 121), (58 * side, 134), (58 * side, 108)])
  }

  for band in 0..5 {
    paint: figure.Paint = if band % 2 == 0 { :white } else { :red }
    it.taper(paint, 0, 8 + band * 20, 42 - band * 4, 38 - band * 4, 20)
  }

  it.block(:ink, 0, 108, 32, 4)
  it.block(:ink, 0, 112, 20, 18)
  it.block(:white, 0, 114, 14, 14)
  it.gable(:red, 0, 130, 28, 14)
  it.arch(:bark, 0, 8, 10, 17)
  it.polygon(:shade, [(-44, 0), (-32, 15), (-16, 9), (14, 8), (28, 17), (46, 0)])
}

fn bridge(edit it: Figure) {
  deck = [(-76, 0), (-76, 24), (-38, 46), (0, 52), (38, 46), (76, 24), (76, 0)]
  it.polygon(:cream, deck.map(((x, y)) => (x, if y > 0 { y + 5 } else { 0 })))
  it.polygon(:stone, deck)
  for (x, width, height) in [(-44, 22, 26), (0, 36, 40), (44, 22, 26)] {
    it.arch(:shade, x, 0, width + 6, height + 3)
    it.arch(:slate, x, 0, width, height)
    it.block(:sea, x, 0, width, 7)
  }

  it.block(:ink, 0, 57, 2, 18)
  it.taper(:lamp, 0, 74, 6, 10, 9)
  it.gable(:ink, 0, 83, 12, 5)
}

fn ship(edit it: Figure) {
  for (x, height) in [(-24, 112), (18, 132)] {
    it.block(:bark, x, 14, 2, height - 10)
    it.polygon(:red, [(x, height + 4), (x + 18, height), (x, height - 4)])
    for (y, width) in [(32, 40), (height / 2 + 12, 32)] {
      top = y + height / 2 - 23
      it.polygon(:white, [
        (x - width / 2, y),
        (x + width / 2, y),
        (x + width / 2 + 3, (y + top) / 2),
        (x + width / 2 - 3, top),
        (x - width / 2 + 3, top),
        (x - width / 2 + 4, (y + top) / 2),
      ])
    }
  }

  it.polygon(:cream, [(42, 32), (66, 34), (38, 92)])
  it.polygon(:bark, [(-46, 0), (42, 0), (66, 31), (38, 22), (-36, 22), (-38, 30), (-66, 32)])
  it.block(:straw, -2, 12, 96, 3)
}
