// These tests read the SVG as a viewer would, and check the rules on what they find in it.
import random
import ./scene
import ./sheet
import ./song { Landmark, Sight }
import ./strips
import ./viewer { Shape, are_equal, box_of }

fn between(text: Str, open: Str, close: Str) -> Str {
  (_, some(rest)) = text.cut_text(open) else panic("there's no {open}")
  rest.cut_text(close).0
}

fn number(text: Str) -> F64 { text.to_float() else panic("{text} isn't a number") }

// A box around one shape, on its strip. `owner` is the name of its landmark, if it has one.
type Outline { owner: Text, left: F64, right: F64, top: F64, bottom: F64 }

fn outlines_in(line: Str) -> List<Outline> {
  owner = if line.contains("<title>") { between(line, "<title>", "<") } else { "" }
  foot = between(line, "translate(", ")").words().map(it => number(it))
  scale = number(between(line, "scale(", " "))
  var found = List<Outline>()
  for tag in line.split('<') {
    var xs = List<F64>(), ys = List<F64>()
    if tag.starts_with("path ") {
      for pair in between(tag, "d='M", "z").words() {
        xs.push(number(pair.cut(',').0))
        ys.push(number(pair.cut(',').1 else ""))
      }
    } else if tag.starts_with("ellipse ") {
      for side in [-1.0, 1.0] {
        xs.push(number(between(tag, "cx='", "'")) + side * number(between(tag, "rx='", "'")))
        ys.push(number(between(tag, "cy='", "'")) + side * number(between(tag, "ry='", "'")))
      }
    } else {
      continue
    }

    xs.sort_by(it => it)
    ys.sort_by(it => it)
    found.push(Outline {
      owner,
      left: foot[0] + scale * xs[0],
      right: foot[0] + scale * xs[xs.size - 1],
      top: foot[1] - scale * ys[ys.size - 1],
      bottom: foot[1] - scale * ys[0],
    })
  }

  found
}

// The y of the highest point of a line of hills, which is drawn as curves of two points each.
fn hilltop(line: Str) -> F64 {
  curves = between(line, "Q", "V").split('Q').map(curve => curve.words().map(it => number(it)))
  ys = curves.map(it => min(it[1], it[3])).sorted_by(it => it)
  ys[0]
}

type Seen { name: Text, offsets: List<F64>, outlines: List<Outline>, hilltop: F64 = 0.0 }

// Returns the layers in the order that they're painted.
fn watch(document: Str) -> List<Seen> {
  var seen = List<Seen>()
  for line in document.lines() {
    if line.starts_with("<g id='") and line.contains("type='translate'") {
      offsets = between(line, "values='", "'").split(';').map(it => number(it))
      seen.push(Seen { name: between(line, "id='", "'"), offsets, outlines: [] })
    } else if line.starts_with("<path fill='url(") and line.contains("Q") {
      seen[seen.size - 1].hilltop = hilltop(line)
    } else if line.starts_with("<g transform='translate(") or line.starts_with("<g class=") {
      seen[seen.size - 1].outlines.append(outlines_in(line))
    }
  }

  seen
}

fn random_scene(seed: Int) -> Scene {
  var rng = random.new(seed), paces = 0
  var text = "length 0:30\nseed {seed}\nforest 0 to 30\ntown 30 to 50\npause 0:11 to 0:12\n"
  for cue in 1..=4 {
    paces += rng.between(13, 20)
    layer = ["far", "middle", "near"][rng.below(3)]
    sight = Sight.all[rng.below(Sight.all.size)]
    text.add("cue {timing.clock(cue * 170 + rng.below(9))} {paces} {layer} {sight.name} L{cue}\n")
  }

  scene.compose(sheet.read(text))
}

test "on its cue, each landmark is centered with nothing in front of it" {
  landscape = random_scene(each(0..12))
  seen = watch(animation(landscape))
  for landmark in landscape.song.landmarks {
    depth = seen.find_where(it => it.name == landmark.layer.name) else panic("a layer is missing")
    offset = seen[depth].offsets[landmark.frame]
    own = seen[depth].outlines.filter(it => it.owner == landmark.name)
    left = (own.min_by(it => it.left)?.left else 0.0) + offset
    right = (own.max_by(it => it.right)?.right else 0.0) + offset
    top = own.min_by(it => it.top)?.top else 0.0
    bottom = own.max_by(it => it.bottom)?.bottom else 0.0
    expect (left + right).is_near(960.0, 1e-9) and top > 0.0
    expect seen[depth + 1..].all(front => front.hilltop > bottom)

    for front in seen[depth..] {
      slide = front.offsets[landmark.frame]
      expect front.outlines.size > 20
      expect front.outlines.all(it => {
        it.owner == landmark.name
          or min(it.right + slide - left, right - it.left - slide) < 1e-9
          or min(it.bottom - top, bottom - it.top) < 1e-9
      })
    }
  }
}

// Rules 1 and 2, for the picture on a landmark's cue. Whatever is painted after it counts as cover,
// be it a prop, a hill, the sea, the walker or a caption's band.
fn expect_in_full_view(shapes: [Shape], landmark: Landmark) {
  first = shapes.find_where(it => it.title == landmark.name) else panic("a landmark is missing")
  own = shapes.filter(it => it.title == landmark.name)
  box = box_of(own)
  expect are_equal(box.left + box.right, 960.0) and 0.0 < box.top and not box.is_empty()
  expect own.all(it => it.group == landmark.layer.name and it.clip.within(box) == box)
  expect own.all(it => it.opacity == 1.0 and it.fill.starts_with("#"))

  in_front = shapes[first..].filter(it => it.title != landmark.name)
  expect in_front.filter(it => not it.box().within(box).is_empty()).map(it => it.group) == []
  expect ["road", "walker", "verge"].all(name => in_front.any(it => it.group == name))
}

test "the still of a cue has its landmark in full view, in any country" {
  country = each("meadow", "forest", "town", "shore")
  cue = "cue 0:05 10 {each("far", "middle", "near")} {each("church", "ship")} A"
  landscape = scene.compose(sheet.read("length 0:06\n{country} 0 to 99\n{cue}"))
  expect_in_full_view(viewer.open(still(landscape, 125)).shapes(), landscape.song.landmarks[0])
}

test "from each frame to the next, all the layers rest or each outruns the one behind" {
  document = animation(random_scene(each(0..3)))
  seen = watch(document)
  expect seen.size == 6 and seen.all(it => it.offsets.size == 751)
  expect document.count("dur='30000ms'") == 8
  for frame in 0..750 {
    moves = seen.map(it => it.offsets[frame] - it.offsets[frame + 1])
    if 275 <= frame < 300 or frame == 749 {
      expect moves.all(it => it == 0.0)
    } else {
      expect moves[0] > 0.0 and 5.all_below(i => moves[i] < moves[i + 1])
    }
  }
}

test "each strip has the same picture as its layer of the animation" {
  landscape = random_scene(1)
  document = animation(landscape)
  for ground in landscape.grounds {
    picture = between(strips.strip(landscape, ground), "</title>\n", "<rect y='540'")
    expect picture.size > 1000 and document.contains(picture)
  }
}

test "each caption lasts until the next, and cues on one frame share theirs" {
  cues = "cue 0:05 9 far mill A | Hey\ncue 0:05 9 near well B\ncue 0:12.4 25 far oak C"
  document = animation(scene.compose(sheet.read("title T\nlength 0:20\n{cues}")))
  expect between(between(document, "begin='0ms' end='5000ms'/>", "</g>"), ">", "<") == "T"
  expect between(between(document, "begin='5000ms' end='12400ms'/>", "</g>"), ">", "<") == "Hey / B"
  expect between(between(document, "begin='12400ms'/>", "</g>"), ">", "<") == "C"
}

// Few values, so that cues, pauses and stretches often meet each other and the song's ends.
fn odd_sheet(edit rng: random.Rng) -> Text {
  length = [1, 2, 60, 300][rng.below(4)]
  var text = "length {timing.clock(length)}\nseed {rng.below(99)}\ntop-speed {rng.between(1, 20)}\n"
  for _ in 0..rng.below(3) {
    layer = ["far", "middle", "near"][rng.below(3)]
    sight = Sight.all[rng.below(Sight.all.size)].name
    text.add("cue {timing.clock(length * rng.below(4) / 3)} {rng.below(3) * 6} {layer} {sight} A\n")
  }

  if rng.below(3) == 0 {
    text.add("pause {timing.clock(rng.below(length))} to {timing.clock(length)}\n")
  }

  var paces = rng.below(2)
  for _ in 0..rng.below(5) {
    to = paces + [1, 11, 60, 900][rng.below(4)]
    text.add("{["meadow", "forest", "town", "shore"][rng.below(4)]} {paces} to {to}\n")
    paces = to
  }

  text
}

test "an odd song is painted or refused, with no panic" {
  var rng = random.new(each(0..8)), painted = 0
  for _ in 0..25 {
    song = sheet.read(odd_sheet(edit rng))
    landscape = scene.compose(song) catch _ { continue }
    expect watch(animation(landscape)).all(it => it.offsets.size == song.length + 1)
    expect still(landscape, song.length).ends_with("</svg>\n")
    for ground in landscape.grounds { expect strips.strip(landscape, ground).ends_with("</svg>\n") }
    painted += 1
  }

  expect painted >= 5
}
