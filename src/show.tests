// These tests play the SVG in a viewer, and check the rules on what it shows.
import random
import ./pictures { expect_in_full_view, frame_millis, open_animation, open_strip, still_shapes }
import ./samples {
  countries, landmark_layers, odd_sheet, parade, random_scene, random_words, scene_of,
}
import ./scene
import ./sheet
import ./viewer { Shape, are_alike, are_equal, box_of }

test "the still of a cue has its landmark in full view, in any country" {
  country = each(countries)
  cue = "cue 0:05 10 {each(landmark_layers)} {each("church", "ship")} A"
  landscape = scene_of("length 0:06\n{country} 0 to 99\n{cue}")
  expect_in_full_view(still_shapes(landscape, 125), landscape.song.landmarks[0])
}

fn expect_each_cue_in_full_view(landscape: Scene) {
  player = open_animation(landscape)
  for landmark in landscape.song.landmarks {
    expect_in_full_view(player.shapes(landmark.frame * frame_millis), landmark)
  }
}

test "on its cue, each landmark is centered with nothing in front of it" {
  landscape = random_scene(each(0..12))
  expect_each_cue_in_full_view(landscape)
  props = open_animation(landscape).shapes().filter(it => it.is_flipped())
  expect Layer.all.all(layer => props.count(it => it.group == layer.name) > 20)
}

test "that holds for every picture, on every layer and in every country" {
  country = each(countries)
  expect_each_cue_in_full_view(parade(each(landmark_layers), country))
}

// How far each layer's land has slid on each frame, until a second after the song has ended.
fn watch_layers(landscape: Scene) -> List<List<F64>> {
  var player = open_animation(landscape)
  player.remove_all_but_land()
  expect player.shapes().map(it => it.group).join(" ") == "peaks far middle near road verge"
  List.filled_by(landscape.song.length + 26, frame => {
    player.shapes(frame * frame_millis).map(it => -it.matrix.e)
  })
}

test "from each frame to the next, all the layers rest or each outruns the one behind" {
  slides = watch_layers(random_scene(each(0..3)))
  for frame in 0..775 {
    moves = List.filled_by(6, i => slides[frame + 1][i] - slides[frame][i])
    if 275 <= frame < 300 or frame >= 749 {
      expect moves.all(it => it == 0.0)
    } else {
      expect moves[0] > 0.0 and 5.all_below(i => moves[i] < moves[i + 1])
    }
  }
}

// This carries the crank's limits over to what's seen. The gears are README.md's.
fn expect_layers_follow_crank(landscape: Scene) {
  for frame, slides in watch_layers(landscape) {
    paces = F64(landscape.crank.positions[min(frame, landscape.song.length)]) / 10_000.0
    for i, gear in [3.0, 8.0, 14.0, 22.0, 30.0, 42.0] { expect are_equal(slides[i], paces * gear) }
  }
}

test "on every frame, each layer is where its gear and the crank put it" {
  expect_layers_follow_crank(random_scene(each(0..3)))
}

test "the animation shows each frame's still at its time, and stays on the last" {
  landscape = random_scene(2)
  player = open_animation(landscape)
  for frame in [0, 7, 290, landscape.song.landmarks[2].frame, 748, 750, 751, 9000] {
    expect are_alike(player.shapes(frame * frame_millis), still_shapes(landscape, min(frame, 750)))
  }
}

test "a viewer that can't animate shows the first frame's landscape" {
  landscape = random_scene(3)
  var lifeless = ""
  for index, part in animation(landscape).split_text("<animateTransform") {
    lifeless.add(if index == 0 { part } else { part.cut('>').1 else "" })
  }

  expect are_alike(viewer.open(lifeless).shapes(), still_shapes(landscape, 0))
}

test "the walker keeps to the middle of the track, below every landmark, and swings her legs" {
  player = open_animation(random_scene(0))
  var strides = List<F64>()
  for frame in 250..=290 {
    shapes = player.shapes(frame * frame_millis)
    figure = shapes.filter(it => it.group == "walker" and it.opacity == 1.0)
    box = box_of(figure)
    expect 445.0 < box.left < 480.0 < box.right < 515.0 and box.top == 427.0
    expect F64(layers.track_top) < box.bottom < F64(layers.track_bottom)
    expect shapes.filter(it => it.title != "").all(it => it.box().bottom < box.top)

    // Her two shins come first, each followed by its foot, and they mirror each other.
    expect are_equal(figure[0].box().left + figure[2].box().right, 960.0)
    strides.push(box_of(figure[..4]).right)

    order = shapes.chunks_by(it => it.group).map(run => run[0].group)
    expect order.join(" ").trim() == "peaks far middle near road walker verge"
  }

  // The pause starts on frame 275.
  expect strides[..25].any(it => it > 495.0) and strides[25..].all(it => are_equal(it, 488.0))
}

test "the sky and the land fill the window from the first frame to the last, and keep inside it" {
  shapes = open_animation(random_scene(4)).shapes(each(0, 30_000))
  window = viewer.Box { left: 0.0, right: 960.0, top: 0.0, bottom: 540.0 }
  expect shapes[0].fill == "url(#sky)" and shapes[0].box() == window
  expect shapes.all(it => it.group == "" or it.clip == window)
  lands = shapes.filter(it => it.fill == "url(#{it.group}-land)")
  expect lands.size == 6 and lands.all(it => it.contains(0.5, 539.5) and it.contains(959.5, 539.5))
}

test "each caption lasts until the next, and cues on one frame share theirs" {
  cues = "cue 0:05 9 far mill A | Hey\ncue 0:05 9 near well B\ncue 0:12.4 25 far oak C"
  player = open_animation(scene_of("title T\nlength 0:20\n{cues}"))
  captions = [0, 4999, 5000, 12_399, 12_400, 999_999].map(now => {
    // Nothing is painted over a caption, and it's in the band below the window.
    shapes = player.shapes(now)
    last = shapes[shapes.size - 1]
    expect last.box().left == 480.0 and 564.0 < last.box().bottom < last.clip.bottom
    shapes.filter(it => not it.words.is_empty()).map(it => it.words).join(" and ")
  })

  expect captions == ["T", "T", "Hey / B", "Hey / B", "C", "C"]
}

test "a line is a caption, and on a cue's frame it follows the cue, in the sheet's order" {
  lines = "line 0:05 | Z\nline 0:09 | Last\nline 0:05 | Y\nline 0:02 | First"
  landscape = scene_of("title T\nlength 0:09\n{lines}\ncue 0:05 9 far mill A")
  player = open_animation(landscape)
  for (frame, words) in [
    (49, "T"),
    (50, "First"),
    (124, "First"),
    (125, "A / Z / Y"),
    (224, "A / Z / Y"),
    (225, "Last"),
  ] {
    expect viewer.words_in(player.shapes(frame * frame_millis)) == [words]
    expect viewer.words_in(still_shapes(landscape, frame)) == [words]
  }
}

test "a cue on the first frame takes the title's place" {
  landscape = scene_of("title T\nlength 0:01\ncue 0:00 0 far oak A")
  expect animation(landscape).count("<text") == 1
  expect open_animation(landscape).shapes().last()?.words == "A"
}

test "a count-in holds the first frame under the title and the seconds left, and then plays" {
  text = "title T\nlength 0:02\ncue 0:00 0 far oak A\nline 0:01 | B"
  plain = scene_of(text)
  counted = scene_of("{text}\ncount-in 2")
  player = open_animation(counted)
  opening = still_shapes(plain, 0).filter(it => it.words.is_empty())
  for (now, count) in [(0, "2"), (999, "2"), (1000, "1"), (1999, "1")] {
    shapes = player.shapes(now)
    expect viewer.words_in(shapes) == ["T", count]
    expect are_alike(shapes.filter(it => it.words.is_empty()), opening)
  }

  for frame in [0, 1, 24, 25, 49, 50, 999] {
    picture = still(counted, min(frame, 50))
    expect picture == still(plain, min(frame, 50))
    expect are_alike(player.shapes(2000 + frame * frame_millis), viewer.open(picture).shapes())
  }
}

test "any title and its count are inside the band, and clear of each other" (seed: Int) {
  var rng = random.new(seed)
  landscape = scene_of("title {random_words(edit rng, 24)}\nlength 0:01\ncount-in 30")
  [band, title, count] =
    open_animation(landscape).shapes().last_items(3) else panic("a picture has shapes")
  expect count.words == "30" and count.font_size >= 24.0
  expect title.words_box().within(count.words_box()).is_empty()
  for it in [title, count] {
    expect it.words_box().within(band.box()) == it.words_box()
    expect viewer.have_contrast(it.fill, band.fill)
  }
}

test "a caption can be read: it's centered on a band of its own, and shrinks if it's long" {
  (letters, size) = each((5, 24.0), (66, 24.0), (132, 12.0))
  words = "é".repeat(letters)
  picture = viewer.open(still(scene_of("title T\nlength 0:01\ncue 0:00 0 far oak A | {words}"), 0))
  [band, caption] = picture.shapes().last_items(2) else panic("a picture has shapes")
  expect picture.page() == viewer.Box { left: 0.0, right: 960.0, top: 0.0, bottom: 596.0 }
  expect band.box() == viewer.Box { ..picture.page(), top: 540.0 }
  expect (caption.words, caption.font_size, caption.anchor) == (words, size, "middle")
  expect viewer.have_contrast(caption.fill, band.fill)
}

test "a line in Japanese, whose letters are as wide as they're high, fits in the window" {
  words =
    "夕焼け小焼けで日が暮れて山のお寺の鐘が鳴るお手々つないでみな帰ろうからすと一緒に帰りましょう"
  shapes = still_shapes(scene_of("length 0:01\ncue 0:00 0 far oak A | {words}"), 0)
  expect shapes[shapes.size - 1].font_size * F64(words.char_count()) <= 960.0
}

test "any caption is inside its band, and is only shrunk if it takes much of it" (seed: Int) {
  var rng = random.new(seed)
  lines = List.filled_by(3, _ => random_words(edit rng, 24))
  cues = "cue 0:01 0 far mill A | {lines[1]}\ncue 0:01 0 near well {lines[2]}"
  player = open_animation(scene_of("title {lines[0]}\nlength 0:01\n{cues}"))
  for now in [0, 1000] {
    [band, caption] = player.shapes(now).last_items(2) else panic("a picture has shapes")
    box = caption.words_box()
    expect box.within(band.box()) == box
    expect caption.font_size == 24.0 or box.right - box.left > 480.0
  }
}

test "an odd song is painted or refused, with no panic" {
  var rng = random.new(each(0..8)), painted = 0
  for _ in 0..25 {
    song = sheet.read(odd_sheet(edit rng))  // It may be refused, but never for a mistake.
    landscape = scene.compose(song) catch _ { continue }
    expect_each_cue_in_full_view(landscape)
    expect_layers_follow_crank(landscape)
    ending = open_animation(landscape).shapes(song.length * frame_millis)
    expect are_alike(ending, still_shapes(landscape, song.length))
    for ground in landscape.grounds {
      expect open_strip(landscape, ground.layer).page().right >= 960.0
    }

    painted += 1
  }

  expect painted >= 5
}
