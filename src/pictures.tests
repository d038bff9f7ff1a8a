// Opens a scene's pictures in the viewer and finds things in them, for the tests that look at them.
import ./layers { Layer }
import ./playback { Playback }
import ./scene { Scene }
import ./show
import ./song { Landmark }
import ./strips
import ./timing { Frame }
import ./viewer { Element, Shape, are_equal, box_of, words_in }

pub const frame_millis = 40

pub fn still_shapes(landscape: Scene, frame: Frame) -> List<Shape> {
  viewer.open(show.still(landscape, frame)).shapes()
}

pub fn open_animation(landscape: Scene) -> Element { viewer.open(show.animation(landscape)) }

pub fn open_rehearsal(landscape: Scene, passage: Playback) -> Element {
  viewer.open(show.rehearsal(landscape, passage))
}

pub fn open_strip(landscape: Scene, layer: Layer) -> Element {
  viewer.open(strips.strip(landscape, landscape.grounds[Int(layer)]))
}

pub data PaintedSign {
  shapes: List<Shape>,  // all of it
  board: Shape,
  ground: Shape,          // the pale part of the board
  rows: List<Shape>,      // its words
  in_front: List<Shape>,  // all that's painted after it
}

// A sign is painted as two shapes for its post, then its board, its ground and each row of words.
pub fn find_sign(shapes: [Shape], words: Str) -> PaintedSign {
  var found = List<PaintedSign>(), at = 0
  for run in shapes.chunks_by(it => it.words.is_empty()) {
    end = at + run.size
    if words_in(run).join(" ") == words {
      found.push(PaintedSign {
        shapes: shapes[at - 4..end],
        board: shapes[at - 2],
        ground: shapes[at - 1],
        rows: run,
        in_front: shapes[end..],
      })
    }

    at = end
  }

  [only] = found[..] else panic("expected one sign of {words}, but found {found.size}")
  only
}

// In the picture on its cue, the landmark is centered and nothing covers it. Whatever is painted
// after it counts, be it a prop, a hill, the sea, the walker or a caption's band. So does a prop on
// its own strip.
pub fn expect_in_full_view(shapes: [Shape], landmark: Landmark) {
  first = shapes.find_where(it => it.title == landmark.name) else panic("a landmark is missing")
  own = shapes.filter(it => it.title == landmark.name)
  box = box_of(own)
  expect are_equal(box.left + box.right, 960.0) and 0.0 < box.top and not box.is_empty()
  expect own.all(it => it.group == landmark.layer.name and it.clip.within(box) == box)
  expect own.all(it => it.opacity == 1.0 and it.fill.starts_with("#"))

  beside = shapes[..first].filter(it => it.group == landmark.layer.name and it.is_flipped())
  in_front = beside + shapes[first..].filter(it => it.title != landmark.name)
  expect in_front.filter(it => not it.box().within(box).is_empty()).map(it => it.group) == []
  expect ["road", "walker", "verge"].all(name => in_front.any(it => it.group == name))
}
