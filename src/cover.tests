import random
import ./figure { Figure }
import ./pictures { expect_in_full_view, find_sign, frame_millis, open_animation, still_shapes }
import ./samples { landmark_layers, scene_of }
import ./song { Landmark, Sight }
import ./timing
import ./viewer { Shape, box_of }

// What's refused.

fn refusals(cues: Str) -> List<Text> {
  _ = scene_of("length 1:00\n{cues}") catch Covered(e) { return e.messages }
  []
}

test "only the farther of two landmarks is covered" {
  expect refusals("cue 0:10 20 far mill Mill\ncue 0:11 22 near oak Oak") == [
    "\"Mill\" (0:10.00, pace 20) would be covered by \"Oak\" (0:11.00, pace 22): "
      + "move them further apart",
  ]
}

// The mill reaches 35 pixels and the oak 78, and five paces move the oak by 110.
test "a nearer landmark has to be clear by the cue" {
  expect refusals("cue 0:10 20 far mill Mill\ncue 0:13 25 near oak Oak").size == 1
  expect refusals("cue 0:10 20 far mill Mill\ncue 0:13 26 near oak Oak").is_empty()
  expect refusals("cue 0:10 20 far mill Mill\ncue 0:07 15 near oak Oak").size == 1
  expect refusals("cue 0:10 20 far mill Mill\ncue 0:07 14 near oak Oak").is_empty()
}

test "a low landmark may pass below a distant one" {
  expect refusals("cue 0:10 20 far mill Mill\ncue 0:10 20 near well Well").is_empty()
}

test "two landmarks can't share a place on one strip" {
  expect refusals("cue 0:10 20 far mill A\ncue 0:14 28 far mill B").size == 2
  expect refusals("cue 0:10 20 far mill A\ncue 0:14 29 far mill B").is_empty()
}

test "when two landmarks would cover a third, the first refusal names both" {
  cues = "cue 0:18 26 near church Church\ncue 0:20 30 far castle Keep\ncue 0:22 34 near mill Mill"
  keep = "\"Keep\" (0:20.00, pace 30) would be covered by"
  expect refusals(cues) == [
    "{keep} \"Church\" (0:18.00, pace 26): move them further apart",
    "{keep} \"Mill\" (0:22.00, pace 34): move them further apart",
  ]
}

// A sign's board is 180 pixels wide, and fills the rows from 328 to 372. The road's gear is 30.
test "a sign is refused just where its board would meet a landmark on its cue" {
  cue = "cue 0:02 10 {each(landmark_layers)} {each(Sight.all).name} A"
  text = "length 0:05\ntop-speed 20\n{cue}"
  shapes = still_shapes(scene_of(text), 50)
  box = box_of(shapes.filter(it => it.title == "A"))
  for paces in 2..=18 {
    middle = F64(480 + 30 * (paces - 10))
    board = viewer.Box { left: middle - 90.0, right: middle + 90.0, top: 328.0, bottom: 372.0 }
    is_clear = board.within(box).is_empty()
    landscape = scene_of("{text}\nsign {paces} | S") catch _ {
      expect not is_clear

      // README.md promises that seven paces is enough, and that a far landmark needs no room.
      expect (paces - 10).abs() < 7 and not cue.contains(" far ")
      continue
    }

    expect is_clear
    if paces is 5 | 10 | 16 {
      expect_in_full_view(still_shapes(landscape, 50), landscape.song.landmarks[0])
    }
  }
}

// What's cleared away.

fn post(layer: Layer, x: Int, y: Int) -> Piece {
  var figure = Figure()
  figure.block(:wood, 0, 0, 10, 100)
  Piece { layer, figure, x, y, scale: 100 }
}

// On its cue, the mill's box runs from 445 to 515 in the window, and down to 282. By then the near
// layer has slid 2,200 pixels, and the far one 800.
test "only what would cover a landmark is cleared away" {
  mill = marks.place(Landmark { name: "A", sight: :mill, layer: :far, frame: 9, paces: 100 })
  in_the_way = [post(:near, 2641, 380), post(:near, 2719, 380), post(:far, 1280, 290)]
  harmless = [
    post(:near, 2640, 380),
    post(:near, 2720, 380),
    post(:near, 2680, 382),
    post(:peaks, 780, 250),
  ]

  expect clear_scenery(in_the_way[..] + harmless, [mill], Song { length: 0 }, [0]) == harmless
}

// Nothing that's painted after a sign meets the part of its board that's in the window.
fn expect_uncovered(shapes: [Shape], words: Str) {
  sign = find_sign(shapes, words)
  in_view = sign.board.box().within(sign.board.clip)
  expect sign.in_front.filter(it => not it.box().within(in_view).is_empty()).map(it => it.group)
    == []
}

test "a song that ends at rest by a sign doesn't end on a tree in front of it" {
  text = "length 0:30\nseed 13\nforest 0 to 60\nsign 40 | Carlisle\npause 0:20.68 to 0:30"
  expect_uncovered(open_animation(scene_of(text)).shapes(25_000), "Carlisle")
}

// Twelve seconds of forest, with two pauses. The cues hold the crank at the first and last signs.
fn forest_walk(edit rng: random.Rng) -> Text {
  (first, last) = (rng.between(4, 14), rng.between(36, 50))
  var text = "length 0:12\ntop-speed 20\nseed {rng.below(9999)}\nforest 0 to 999\n"
  text.add("cue 0:02 {first} far oak Oak\ncue 0:10 {last} far mill Mill\n")
  for start in [90, 150] {
    from = start + rng.below(20)
    text.add("pause {timing.clock(from)} to {timing.clock(from + rng.between(1, 20))}\n")
  }

  text + "sign {first} | A\nsign {rng.between(21, 29)} | B\nsign {last} | C"
}

test "no sign is covered at its distance, in a pause, or on the first frame or the last" {
  var rng = random.new(each(0..30))
  landscape = scene_of(forest_walk(edit rng))
  player = open_animation(landscape)
  expect_uncovered(player.shapes(2000), "A")
  expect_uncovered(player.shapes(10_000), "C")
  for frame in landscape.song.pauses.flat_map(it => [it.from, it.to]) + [0, 300] {
    shapes = player.shapes(frame * frame_millis)
    for words in ["A", "B", "C"] { expect_uncovered(shapes, words) }
  }
}

// Whether a piece of the verge meets a sign's board in the window. The gears are README.md's.
fn meets(piece: Piece, paces: Int, crank: Int) -> Bool {
  turned = F64(crank) / 10_000.0
  middle = 480.0 + 30.0 * (F64(paces) - turned)
  board = viewer.Box { left: middle - 90.0, right: middle + 90.0, top: 328.0, bottom: 372.0 }
  window = viewer.Box { left: 0.0, right: 960.0, top: 0.0, bottom: 540.0 }
  own = piece.box()
  seen = viewer.Box {
    left: F64(own.left) - 42.0 * turned,
    right: F64(own.right) - 42.0 * turned,
    top: F64(own.top),
    bottom: F64(own.bottom),
  }

  piece.layer is :verge and not seen.within(board).within(window).is_empty()
}

test "signs clear just what would meet a board in the window at those moments, and move nothing" (
  seed: Int,
) {
  var rng = random.new(seed)
  text = forest_walk(edit rng)
  signed = scene_of(text)
  frames = signed.song.pauses.map(it => Int(it.to)) + [0, 300]
  expected = scene_of(text.replace("sign ", "# ")).scenery.filter(piece => {
    not signed.song.signs.any(sign => {
      meets(piece, sign.paces, sign.paces * 10_000)
        or frames.any(frame => meets(piece, sign.paces, signed.crank.positions[frame]))
    })
  })

  expect signed.scenery == expected
}
