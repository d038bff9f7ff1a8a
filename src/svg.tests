// The claims are about the scene. These tests show that a layer's SVG has just what's in it.
import ./samples { countries, landmark_layers, parade, random_scene, scene_of }
import ./viewer { Point, are_equal }

fn view(scene: Scene, ground: Ground) -> List<viewer.Shape> {
  viewer.open(document("", ground.width(), 540, layer(scene, ground))).shapes()
}

// A polygon's corners or an oval's four ends, where the piece puts them on its strip.
fn corners(shape: Shape, owner: Piece) -> List<Point> {
  offsets: List<(Int, Int)> = match shape {
    :polygon(_, points) => points.map(it => (it.x, Int(it.y)))
    :oval(_, it) => [
      (it.x + it.half_width, it.y),
      (it.x, it.y + it.half_height),
      (it.x - it.half_width, it.y),
      (it.x, it.y - it.half_height),
    ]
  }

  offsets.map(((x, y)) => Point {
    x: F64(owner.x) + F64(x * owner.scale) / 100.0,
    y: F64(owner.y) - F64(y * owner.scale) / 100.0,
  })
}

test "a layer shows its props and then its landmarks, each upright in its place and at its size" {
  scene = random_scene(each(0..3))
  for ground in scene.grounds {
    pieces =
      (scene.scenery + scene.marks.map(it => it.piece)).filter(it => it.layer == ground.layer)
    expected = pieces.flat_map(it => it.figure.shapes.map(shape => corners(shape, it)))
    shapes = view(scene, ground)
    figures = shapes.last_items(expected.size)
    expect shapes.count(it => it.is_flipped()) == expected.size > 20
    for index, shape in figures {
      points = shape.points()
      expect expected[index].all(
        it => points.any(p => are_equal(p.x, it.x) and are_equal(p.y, it.y))
      )
      box = viewer.box_around(expected[index])
      expect points.all(p => box.left - 1e-9 < p.x < box.right + 1e-9)
      expect points.all(p => box.top - 1e-9 < p.y < box.bottom + 1e-9)
    }
  }
}

test "land, water and track keep below the layer's crest, and the land follows the ground" {
  scene = random_scene(each(0..3))
  for ground in scene.grounds {
    terrain = view(scene, ground).filter(it => not it.is_flipped())
    expect terrain.all(it => it.box().top >= F64(ground.layer.crest))

    // The skyline rounds off each corner, by at most an eighth of the bend.
    for i in 1..ground.width() / step {
      x = F64(i * step)
      y = F64(ground.heights[i])
      slack = (F64(ground.heights[i - 1] + ground.heights[i + 1]) - 2.0 * y).abs() / 8.0 + 0.5
      expect terrain[0].contains(x, y + slack) and not terrain[0].contains(x, y - slack)
    }
  }
}

type Footing = air | land | water

// What's painted at a place on the strip, behind the props and landmarks. Only water is blue.
fn footing_at(shapes: [viewer.Shape], x: Int, y: Int) -> Footing {
  top = shapes.last_where(it => not it.is_flipped() and it.contains(F64(x), F64(y) + 0.5))
  color = top?.fill else return :air
  if color.starts_with("#") and color[5..7] > color[3..5] > color[1..3] { :water } else { :land }
}

test "a ship or a bridge is in the water and the rest are on land, in a meadow or at sea" {
  scene = parade(each(landmark_layers), each("meadow", "shore"))
  shapes = view(scene, scene.grounds[Int(scene.marks[0].piece.layer)])
  for mark in scene.marks {
    wanted: Footing = if mark.landmark.sight is :ship | :bridge { :water } else { :land }
    box = mark.piece.box()
    expect [box.left, mark.piece.x, box.right].all(x => footing_at(shapes, x, box.bottom) == wanted)
  }
}

test "the sea lies along the shore on each layer behind the road, and the track runs on past it" {
  scene = scene_of("length 1:00\nshore 60 to 160\ncue 0:55 250 near well A")
  for ground in scene.grounds {
    shapes = view(scene, ground)
    footings = [0, 61, 159, 250].map(paces => {
      footing_at(shapes, 480 + paces * ground.layer.gear, min(ground.layer.waterline + 1, 538))
    })

    sea: Footing = if ground.layer is :road | :verge { :land } else { :water }
    expect footings == [:land, sea, sea, :land]
  }

  road = scene.grounds[Int(Layer.road)]
  track = view(scene, road)[1].box()
  expect track == viewer.Box { left: 0.0, right: F64(road.width()), top: 480.0, bottom: 510.0 }
}

test "a beach lines each side of a bay, from just below the waterline" {
  scene = scene_of("length 1:00\nshore 20 to 60")
  ground = scene.grounds[Int(each(Layer.far, Layer.middle, Layer.near))]
  [_, beach, sea, ..] = view(scene, ground).map(it => it.box())[..] else panic("there's no bay")
  expect sea.top == F64(ground.layer.waterline) and beach.top == sea.top + 1.0
  expect beach.left < sea.left and sea.right < beach.right
}

// The far layer is the haziest, and its landmarks keep 86% of their color.
test "the haze never washes a landmark out" {
  scene = parade(each(landmark_layers), "meadow")
  shapes = view(scene, scene.grounds[Int(scene.marks[0].piece.layer)]).filter(it => it.title != "")
  for index, shape in scene.marks.flat_map(it => it.piece.figure.shapes) {
    rgb = match shape {
      :polygon(paint, _) | :oval(paint, _) => paint.rgb
    }

    for channel, level in viewer.channels(shapes[index].fill) {
      expect (level - ((rgb >> (16 - 8 * channel)) & 255)).abs() <= 256 * 14 / 100
    }
  }
}

fn roadside_color(stretches: Str, paces: Int) -> Text {
  scene = scene_of("length 1:00\n{stretches}")
  road = scene.grounds[Int(Layer.road)]
  picture = viewer.open(document("", road.width(), 540, layer(scene, road)))
  picture.gradient_at("road-land", F64(480 + 30 * paces))
}

test "each country has its own color by the road, from the start of its stretch to the end" {
  colors = countries.map(country => roadside_color("{country} 0 to 999", 0))
  expect Set.of(colors).size == 4

  journey = "forest 20 to 40\ntown 40 to 60\nshore 60 to 80"
  for paces in [2, 18, 22, 38, 42, 58, 62, 78, 82, 98] {
    expect roadside_color(journey, paces) == colors[paces / 20 % 4]
  }
}
