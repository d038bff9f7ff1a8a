// Puts each landmark on its strip, and says what would stand in front of it.
import ./layers { Layer, in_window }
import ./piece { Box, Piece }
import ./sights
import ./signs { Signpost }
import ./song { Landmark }
import ./walker

// A landmark, with the piece that shows it.
pub data Mark { landmark: Landmark, piece: Piece }

// The ground is leveled to this line under each landmark that's on land.
pub fn terrace(layer: Layer) -> Int { (layer.crest + layer.valley) / 2 }

// Whether the two pieces' boxes are apart in the window, with the crank at this position.
pub spec fn are_apart(a: Piece, b: Piece, crank: Int) -> Bool {
  a.y <= b.top()
    or b.y <= a.top()
    or in_window(a.layer, a.right(), crank) <= in_window(b.layer, b.left(), crank)
    or in_window(b.layer, b.right(), crank) <= in_window(a.layer, a.left(), crank)
}

// Its foot is higher in the window than any nearer water, the track and the top of the walker's
// hat.
pub spec fn Mark.is_above_foreground(self) -> Bool {
  @piece.y < layers.track_top and @piece.y < walker.top_y and every front: Layer {
    if front.is_nearer_than(@piece.layer) { @piece.y < front.waterline }
  }
}

pub fn place(landmark: Landmark) -> Mark {
  claim result.landmark == landmark and result.piece.layer == landmark.layer
  claim result.piece.is_centered(landmark.paces * 10_000)
  claim every front: Layer {
    if front.is_nearer_than(landmark.layer) { result.piece.y < front.crest }
  }

  claim result.is_above_foreground()

  layer = landmark.layer
  level = if sights.is_afloat(landmark.sight) { layer.waterline } else { terrace(layer) }
  figure = sights.draw(landmark.sight)
  x = layer.strip_x(landmark.paces)
  Mark { landmark, piece: Piece { layer, figure, x, y: level + 4, scale: layer.scale } }
}

// On the landmark's cue, the other piece is behind it or apart from it. One on the same strip isn't
// behind, since the two would be painted over each other.
pub spec fn Mark.is_clear_of(self, other: Piece) -> Bool {
  other.layer.gear < @piece.layer.gear or are_apart(@piece, other, @landmark.paces * 10_000)
}

pub fn Mark.is_hidden_by(self, other: Piece) -> Bool {
  claim result == not @is_clear_of(other)

  if @piece.layer.is_nearer_than(other.layer) { return false }
  slide = @landmark.paces * (other.layer.gear - @piece.layer.gear)
  own = @piece.box()
  box = other.box()
  box.left - slide < own.right
    and own.left < box.right - slide
    and box.top < own.bottom
    and own.top < box.bottom
}

// The landmarks that another landmark or a sign would hide, with a message for each such pair.
pub data Crowded { messages: List<Text> }

pub spec fn are_all_in_view(marks: [Mark]) -> Bool {
  every i in 0..marks.size {
    every j in 0..marks.size { i == j or marks[i].is_clear_of(marks[j].piece) }
  }
}

fn Mark.covered_by(self, blocker: Str) -> Text {
  "{@landmark.label()} would be covered by {blocker}: move them further apart"
}

pub spec fn are_clear_of_signs(marks: [Mark], signposts: [Signpost]) -> Bool {
  every mark in marks {
    every post in signposts { mark.is_clear_of(post.piece) }
  }
}

// There's a message for every landmark and every sign that would cover this one on its cue.
spec fn names_all_cover(
  messages: [Text],
  marks: [Mark],
  index: Int,
  signposts: [Signpost],
) -> Bool {
  0 <= index < marks.size
    and every at in 0..marks.size {
      at == index
        or marks[index].is_clear_of(marks[at].piece)
        or messages.has(marks[index].covered_by(marks[at].landmark.label()))
    }
    and every post in signposts {
      marks[index].is_clear_of(post.piece)
        or messages.has(marks[index].covered_by(post.sign.label()))
    }
}

fn find_cover(marks: [Mark], index: Int, signposts: [Signpost]) -> List<Text> {
  claim names_all_cover(result, marks, index, signposts)
  claim result.is_empty()
    == (every at in 0..marks.size { at == index or marks[index].is_clear_of(marks[at].piece) }
      and every post in signposts { marks[index].is_clear_of(post.piece) })

  // Nothing is blamed unless it would cover this landmark.
  claim every message in result {
    any at in 0..marks.size {
      at != index
        and not marks[index].is_clear_of(marks[at].piece)
        and message == marks[index].covered_by(marks[at].landmark.label())
    }
      or any post in signposts {
        not marks[index].is_clear_of(post.piece)
          and message == marks[index].covered_by(post.sign.label())
      }
  }

  mark = marks[index]
  var messages = List<Text>()
  for at, other in marks {
    if at != index and mark.is_hidden_by(other.piece) {
      messages.push(mark.covered_by(other.landmark.label()))
    }
  }

  for post in signposts {
    if mark.is_hidden_by(post.piece) { messages.push(mark.covered_by(post.sign.label())) }
  }

  messages
}

pub fn check_views(marks: [Mark], signposts: [Signpost]) {
  claim succeeds == (are_all_in_view(marks) and are_clear_of_signs(marks, signposts))
  claim if fails Crowded(refusal) {
    every i in 0..marks.size { names_all_cover(refusal.messages, marks, i, signposts) }
  }

  var messages = List<Text>()
  for index in 0..marks.size {
    invariant if messages.is_empty() {
      every i in 0..index {
        every j in 0..marks.size { i == j or marks[i].is_clear_of(marks[j].piece) }
      }
    }

    messages.append(find_cover(marks, index, signposts))
  }

  if not messages.is_empty() { fail Crowded { messages } }
}
