import ./figure
import ./samples { random_scene, scene_of }

fn middle_props(country: Str, seed: Int) -> List<Piece> {
  landscape = scene_of("length 0:10\nseed {seed}\n{country} 0 to 500")
  landscape.scenery.filter(piece => piece.layer is :middle)
}

test "a forest is thicker than a meadow, and a shore has only what floats" {
  seed = each(0..5)
  expect middle_props("forest", seed).size > 3 * middle_props("meadow", seed).size > 0
  expect middle_props("town", seed).all(piece => piece.y <= Layer.middle.waterline)
  afloat = middle_props("shore", seed)
  expect afloat.size > 20 and afloat.all(piece => piece.y > Layer.middle.waterline)
}

// A house is drawn from its chimney, and a pine or a tree from its trunk.
fn starts_with(piece: Piece, paint: figure.Paint) -> Bool {
  piece.figure.shapes[0] is :polygon(first, _) and first == paint
}

test "trees fill the forest and houses the town, and no house stands anywhere else" {
  stretches = "forest 20 to 60\ntown 60 to 100\nshore 140 to 180"
  landscape = scene_of("length 1:40\nseed {each(0..4)}\n{stretches}")
  for layer in [Layer.far, :middle, :near] {
    own = landscape.scenery.filter(it => it.layer == layer)
    forest = own.filter(it => 20 * layer.gear <= it.x - 480 < 60 * layer.gear)
    town = own.filter(it => 60 * layer.gear <= it.x - 480 < 100 * layer.gear)
    expect forest.size >= 30 and forest.all(it => starts_with(it, :bark))
    expect town.count(it => starts_with(it, :shade))
      == own.count(it => starts_with(it, :shade))
      >= 8
  }
}

test "props are painted from the back to the front, and only the sky's are in the air" {
  landscape = random_scene(each(0..4))
  for ground in landscape.grounds[1..] {
    own = landscape.scenery.filter(it => it.layer == ground.layer)
    expect own.map(it => it.y).is_sorted()
    expect own.all(it => it.y >= ground.heights[it.x / 20])
  }
}
