// These tests hold each strip against the animation, as someone who builds the real scroll would.
import random
import ./pictures { frame_millis, open_animation, open_strip, still_shapes }
import ./samples { random_scene, random_words, scene_of }
import ./show
import ./viewer { Box, Matrix, Shape, are_alike, are_equal, have_contrast }

fn between(text: Str, open: Str, close: Str) -> Str {
  (_, some(rest)) = text.cut_text(open) else panic("there's no {open}")
  rest.cut_text(close).0
}

test "each strip has the same picture as its layer of the animation" {
  landscape = random_scene(1)
  document = show.animation(landscape)
  for ground in landscape.grounds {
    picture = between(strip(landscape, ground), "</title>\n", "<rect y='540'")
    expect picture.size > 1000 and document.contains(picture)
  }
}

test "the sky is the animation's" {
  landscape = random_scene(1)
  picture = between(backdrop(landscape), "</title>\n", "</svg>")
  expect picture.size > 300 and show.animation(landscape).contains(picture)

  sky = viewer.open(backdrop(landscape))
  expect sky.page() == Box { left: 0.0, right: 960.0, top: 0.0, bottom: 540.0 }
  expect are_alike(sky.shapes(), still_shapes(landscape, 0)[..3])
}

test "a strip that's wound past the window shows its layer, and is just long enough" {
  landscape = random_scene(each(0..3))
  ending = open_animation(landscape).shapes(30_000)
  for ground in landscape.grounds {
    seen = ending.filter(it => it.group == ground.layer.name)
    slide = -seen[0].matrix.e
    paper = open_strip(landscape, ground.layer)
    expect paper.page().right == (slide + 960.0).ceil() and paper.page().bottom == 596.0

    shapes = paper.shapes()
    wound = shapes[..seen.size].map(it => {
      Shape { ..it, matrix: Matrix { ..it.matrix, e: it.matrix.e - slide } }
    })

    expect are_alike(wound, seen) and shapes.all(it => it.clip == paper.page())

    // The rest is the margin, which covers nothing and runs the whole length.
    expect shapes[seen.size].box() == Box { ..paper.page(), top: 540.0 }
    expect shapes[seen.size..].all(it => 540.0 <= it.box().top <= it.box().bottom <= 596.0)
  }
}

const ballad = """
  length 0:30
  cue 0:05 10 near oak Oak
  pause 0:08 to 0:10.4
  cue 0:14.52 28 far mill Mill & Weir
  pause 0:17 to 0:20
  cue 0:18 36 middle well Well
  cue 0:26 50 near inn Inn
  verse 0:26 Two
  line 0:12 | On no strip
  verse 0:02 One
  """

table labels_on(layer: layers.Layer) -> Str {
  :peaks or :verge => ""
  :far             => "0:14.52 Mill & Weir|"
  :middle          => "0:18.00 Well|"
  :near            => "0:05.00 Oak|0:26.00 Inn|"
  :road            => "0:02.00 verse: One|0:05.00 Oak|0:08.00 pause until 0:10.40|0:14.52 Mill & Weir|0:17.00 pause until 0:20.00|0:18.00 Well|0:26.00 verse: Two|0:26.00 Inn|"
}

test "each timing mark is at the place that's in the middle of the window at its time" {
  landscape = scene_of(ballad)
  player = open_animation(landscape)
  for ground in landscape.grounds {
    shapes = open_strip(landscape, ground.layer).shapes()
    labels = shapes.map(it => it.words).filter(it => not it.is_empty())
    expect labels.join("|") == "0:00.00 start|{labels_on(ground.layer)}0:30.00 end"

    for index, label in shapes {
      if label.words.is_empty() { continue }
      frame = timing.parse(label.words.cut(' ').0) else panic("a label starts with its time")
      land = player.shapes(frame * frame_millis).filter(it => it.group == ground.layer.name)[0]
      line = shapes[index - 1].box()
      expect line.left == line.right and are_equal(line.left + land.matrix.e, 480.0)
      expect line.top == 540.0 and line.bottom == label.box().bottom >= 552.0
      expect are_equal(label.box().left, line.left + 4.0) and label.anchor == "start"

      paper = shapes[..index].last_where(it => it.contains(line.left, 541.0))?.fill else "none"
      expect have_contrast(label.fill, paper) and have_contrast(shapes[index - 1].stroke, paper)
    }
  }
}

test "the labels of a cue, a pause and the start or the end don't print over each other" {
  landscape = scene_of("length 0:10\ncue 0:00 0 near oak Oak\npause 0:00 to 0:02")
  shapes = open_strip(landscape, :road).shapes()
  rows = shapes.filter(it => it.words.starts_with("0:00.00")).map(it => it.box().bottom)
  expect rows.sorted_by(it => it) == [556.0, 572.0, 588.0]
}

test "the labels of two far landmarks that are ten paces apart don't print over each other" {
  cues = "cue 0:05 10 far stones The Grey Wives\ncue 0:10 20 far mill The mill"
  landscape = scene_of("length 0:20\n{cues}")
  shapes = open_strip(landscape, :far).shapes()
  [stones, mill] = shapes.filter(it => it.words.contains("The"))[..] else panic("expected two")
  expect stones.words_box().within(mill.words_box()).is_empty()
}

// Cues that are close together or in one place, with names of any length, and pauses that overlap.
// With no cues, the scroll may end where it starts.
fn crowded_sheet(edit rng: random.Rng) -> Text {
  cues = rng.below(5)
  length = 75 * cues + 25
  var text = "length {timing.clock(length)}\ntop-speed 20\n"
  for cue in 0..cues {
    place = "cue {timing.clock(75 * cue)} {10 * cue}"
    text.add("{place} far mill {random_words(edit rng, 20)}\n")
    if rng.below(2) == 0 {
      text.add("verse {timing.clock(75 * cue)} {cue} {random_words(edit rng, 9)}\n")
    }

    if rng.below(2) == 0 { text.add("{place} near well {random_words(edit rng, 3)}\n") }
  }

  for _ in 0..rng.below(5) {
    from = 75 * rng.between(0, cues) + rng.below(10)
    text.add("pause {timing.clock(from)} to {timing.clock(from + 15)}\n")
  }

  text
}

test "however crowded the margin, every label is whole and has room of its own" (seed: Int) {
  var rng = random.new(seed), heights = List<F64>()
  landscape = scene_of(crowded_sheet(edit rng))
  song = landscape.song
  for ground in landscape.grounds {
    paper = open_strip(landscape, ground.layer)
    shapes = paper.shapes()
    margin = Box { ..paper.page(), top: 540.0 }
    expect shapes.any(it => it.fill == "#fff" and it.box() == margin)
    heights.push(margin.bottom)

    labels = shapes.filter(it => not it.words.is_empty())
    marked = song.landmarks.filter(it => ground.layer is :road or it.layer == ground.layer)
    expect labels.size
      == 2
        + marked.size
        + (if ground.layer is :road { song.pauses.size + song.verses.size } else { 0 })
    expect marked.all(
      it => labels.any(label => label.words == "{timing.clock(it.frame)} {it.name}")
    )

    boxes = labels.map(it => it.words_box())
    for index, box in boxes {
      expect box.within(margin) == box
      expect boxes[..index].all(other => other.within(box).is_empty())
    }
  }

  // So strips that are printed to one height are at one scale.
  expect heights.all(it => it == heights[0])
}
