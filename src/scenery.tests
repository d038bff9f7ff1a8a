import ./figure { Figure }
import ./scene
import ./sheet
import ./song { Landmark }

fn post(layer: Layer, x: Int, y: Int) -> Piece {
  var figure = Figure()
  figure.block(:wood, 0, 0, 10, 100)
  Piece { layer, figure, x, y, scale: 100 }
}

// On its cue, the mill's box runs from 445 to 515 in the window, and down to 282. By then the near
// layer has slid 2,200 pixels, and the far one 800.
test "only what would hide a landmark is cleared away" {
  mill = marks.place(Landmark { name: "A", sight: :mill, layer: :far, frame: 9, paces: 100 })
  in_the_way = [post(:near, 2641, 380), post(:near, 2719, 380), post(:far, 1280, 290)]
  harmless = [
    post(:near, 2640, 380),
    post(:near, 2720, 380),
    post(:near, 2680, 382),
    post(:peaks, 780, 250),
  ]

  expect clear_views(in_the_way[..] + harmless, [mill]) == harmless
}

fn middle_props(country: Str, seed: Int) -> List<Piece> {
  landscape = scene.compose(sheet.read("length 0:10\nseed {seed}\n{country} 0 to 500"))
  landscape.scenery.filter(piece => piece.layer is :middle)
}

test "a forest is thicker than a meadow, and a shore has only what floats" {
  seed = each(0..5)
  expect middle_props("forest", seed).size > 3 * middle_props("meadow", seed).size > 0
  expect middle_props("town", seed).all(piece => piece.y <= Layer.middle.waterline)
  afloat = middle_props("shore", seed)
  expect afloat.size > 20 and afloat.all(piece => piece.y > Layer.middle.waterline)
}
