// These tests look at the signs in the viewer. What a sign covers, or is covered by, is tested in
// cover.tests.
import random
import ./pictures {
  PaintedSign, find_sign, frame_millis, open_animation, open_rehearsal, open_strip, still_shapes,
}
import ./playback { Playback }
import ./samples { carlisle, countries, random_words, scene_of }
import ./sheet
import ./show
import ./strips
import ./viewer { Box, Shape, are_alike, are_equal, box_of }

fn expect_sign_at(shapes: [Shape], words: Str, x: F64) {
  sign = find_sign(shapes, words)
  box = box_of(sign.shapes)
  expect are_equal(box.left, x - 90.0) and are_equal(box.right, x + 90.0)
  expect box.top == 328.0 and box.bottom == 478.0
  expect sign.rows[..] is [row] and are_equal(row.box().left, x) and row.anchor == "middle"
  expect sign.shapes.all(it => it.opacity == 1.0 and it.clip.within(box) == box)
}

// The cues hold the crank at the signs: at the start, in mid-roll and at the end.
const journey = """
  length 0:06
  top-speed 20
  count-in 1
  sign 0 | Home
  sign 17 | Ale & <beds>
  cue 0:03 17 far mill A
  sign 30 | Land's End
  cue 0:06 30 far oak B
  """

test "at its distance a sign is in the middle of every picture, and at that place on the strip" {
  (words, frame) = each(("Home", 0), ("Ale & <beds>", 75), ("Land's End", 150))
  landscape = scene_of(journey)
  picture = still_shapes(landscape, frame)
  expect_sign_at(picture, words, 480.0)
  expect_sign_at(open_animation(landscape).shapes(1000 + frame * frame_millis), words, 480.0)

  passage = Playback { count_in: 2, from: frame, to: 150 }
  expect_sign_at(open_rehearsal(landscape, passage).shapes(2000), words, 480.0)

  land = picture.first_where(it => it.group == "road") else panic("there's no road")
  paper = open_strip(landscape, :road)
  expect_sign_at(paper.shapes(), words, 480.0 - land.matrix.e)
}

test "a sign that falls between two frames passes the middle as the timetable lists it" {
  player = open_animation(scene_of(carlisle))
  for (words, millis) in [("Gretna Green", 17_200), ("Carlisle 2 miles", 47_880)] {
    places = [millis - frame_millis, millis].map(now => {
      find_sign(player.shapes(3000 + now), words).rows[0].box().left
    })

    expect places[0] > 480.0 >= places[1]
  }
}

test "a sign is over the road's scenery and behind the walker, who doesn't cover its words" {
  country = each(countries)
  landscape = scene_of("length 0:01\n{country} 0 to 99\nsign 0 | Home")
  shapes = still_shapes(landscape, 0)
  sign = find_sign(shapes, "Home")
  expect are_alike(shapes.filter(it => it.group == "road").last_items(5), sign.shapes)

  order = shapes.chunks_by(it => it.group).map(run => run[0].group)
  expect order.join(" ").trim() == "peaks far middle near road walker verge"
  expect sign.ground.box().bottom < box_of(shapes.filter(it => it.group == "walker")).top
}

// A sheet's only sign, which is the last thing on the road and has its only words.
fn lone_sign(words: Str) -> PaintedSign {
  shapes = still_shapes(scene_of("length 0:01\nsign 0 | {words}"), 0)
  sign = find_sign(shapes, words)
  road = shapes.filter(it => it.group == "road")
  expect are_alike(road.last_items(sign.shapes.size), sign.shapes)
  expect viewer.words_in(road) == viewer.words_in(sign.rows)
  sign
}

test "a long sign is set on two rows, in letters of at least 14 pixels" {
  rows = lone_sign("Newcastle upon Tyne 58 miles").rows
  expect rows.all(it => it.font_size >= 14.0)
  expect viewer.words_in(rows) == ["Newcastle upon", "Tyne 58 miles"]
}

// The largest letters that one row allows, and that any two do, by trying each space in turn. The
// numbers are README.md's.
fn largest_sizes(words: Str) -> (F64, F64) {
  parts = words.words().list()
  var on_two = 0.0
  for at in 1..parts.size {
    sizes = [parts[..at], parts[at..]].map(row => lettering.size_to_fit(row.join(" "), 164.0, 15.0))
    on_two = max(on_two, min(sizes[0], sizes[1]))
  }

  (lettering.size_to_fit(words, 164.0, 24.0), on_two)
}

test "any words are dark on the pale board and as large as it allows, or else are refused" (
  seed: Int,
) {
  var rng = random.new(seed)
  words = random_words(edit rng, [2, 8, 24][rng.below(3)])
  (on_one, on_two) = largest_sizes(words)
  if max(on_one, on_two) < 10.0 {
    expect lone_sign(words) fails sheet.Mistakes { .. }
    return
  }

  PaintedSign { board, ground, rows, .. } = lone_sign(words)
  expect board.box() == Box { left: 390.0, right: 570.0, top: 328.0, bottom: 372.0 }
  expect rows.size == if on_two > on_one { 2 } else { 1 }
  expect viewer.words_in(rows).join(" ") == words
  for row in rows {
    box = row.words_box()
    expect row.font_size == max(on_one, on_two)
    expect box.within(ground.box()) == box and not row.is_flipped()
    expect are_equal(box.left + box.right, 960.0)
    expect viewer.have_contrast(row.fill, ground.fill)
    expect viewer.channels(row.fill).sum() < viewer.channels(ground.fill).sum()
  }

  boxes = rows.map(it => it.words_box())
  if boxes[..] is [upper, lower] { expect upper.bottom <= lower.top }

  // They're only shrunk if they take much of the board.
  expect rows[0].font_size == (if rows.size == 1 { 24.0 } else { 15.0 })
    or boxes.any(it => it.right - it.left > 80.0)
}

// Takes the signs out of a document. Each is a group that ends with its words.
fn without_signs(document: Str) -> Text {
  var rest = ""
  for index, part in document.split_text("<g class='sign'") {
    rest.add(if index == 0 { part } else { part.cut_text("</text></g>\n").1 else "" })
  }

  rest
}

test "signs add nothing to a picture but themselves: no caption, no prompt and no timing mark" {
  signed = scene_of(carlisle)
  plain = scene_of(carlisle.replace("sign ", "# "))
  passage = Playback { count_in: 3, from: 0, to: 1500 }
  expect without_signs(show.animation(signed)) == show.animation(plain)
  expect without_signs(show.still(signed, 430)) == show.still(plain, 430)
  expect without_signs(show.rehearsal(signed, passage)) == show.rehearsal(plain, passage)
  for index, ground in signed.grounds {
    paper = strips.strip(signed, ground)
    expect paper.count("<g class='sign'") == if ground.layer is :road { 4 } else { 0 }
    expect without_signs(paper) == strips.strip(plain, plain.grounds[index])
  }
}
