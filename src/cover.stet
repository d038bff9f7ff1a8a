// What would cover a landmark or a sign's board. Scenery that would is cleared away, and a sheet is
// refused if one of its own landmarks or signs would cover a landmark.
import ./layers { Layer, Ticks, in_window, subpixels_per_pixel, ticks_per_pace }
import ./marks { Mark }
import ./piece { Box, Piece }
import ./signs { Signpost }
import ./song { Sign, Song }

// Whether the two pieces' boxes are apart in the window, with the crank at this position.
spec fn are_apart(a: Piece, b: Piece, crank: Int) -> Bool {
  a.y <= b.top()
    or b.y <= a.top()
    or in_window(a.layer, a.right(), crank) <= in_window(b.layer, b.left(), crank)
    or in_window(b.layer, b.right(), crank) <= in_window(a.layer, a.left(), crank)
}

// On the landmark's cue, the piece is neither behind it nor apart from it. One on the same strip
// isn't behind, since the two would be painted over each other.
spec fn would_cover(piece: Piece, mark: Mark) -> Bool {
  piece.layer.gear >= mark.piece.layer.gear
    and not are_apart(piece, mark.piece, mark.landmark.paces * 10_000)
}

// A cue is at a whole number of paces, so every layer has slid by whole pixels.
fn covers_landmark(piece: Piece, mark: Mark) -> Bool {
  claim result == would_cover(piece, mark)

  if mark.piece.layer.is_nearer_than(piece.layer) { return false }
  slide = mark.landmark.paces * (piece.layer.gear - mark.piece.layer.gear)
  own = mark.piece.box()
  box = piece.box()
  box.left - slide < own.right
    and own.left < box.right - slide
    and box.top < own.bottom
    and own.top < box.bottom
}

// The landmarks that another landmark or a sign would cover, with a message for each such pair.
pub data Covered { messages: List<Text> }

fn complaint(mark: Mark, in_front: Str) -> Text {
  "{mark.landmark.label()} would be covered by {in_front}: move them further apart"
}

// A complaint for each of the first `count` landmarks that would cover the one at `index`.
spec fn landmark_complaints(marks: [Mark], index: Int, count: Int) -> [Text] {
  in_front =
    range_list(0, count).filter(at => at != index and would_cover(marks[at].piece, marks[index]))
  in_front.map(at => complaint(marks[index], marks[at].landmark.label()))
}

spec fn sign_complaints(mark: Mark, signposts: [Signpost]) -> [Text] {
  in_front = signposts.filter(post => would_cover(post.piece, mark))
  in_front.map(post => complaint(mark, post.sign.label()))
}

// All that would cover this landmark on its cue is named, and nothing else is.
spec fn complaints(marks: [Mark], index: Int, signposts: [Signpost]) -> [Text] {
  landmark_complaints(marks, index, marks.size) + sign_complaints(marks[index], signposts)
}

fn find_cover(marks: [Mark], index: Int, signposts: [Signpost]) -> List<Text> {
  claim result == complaints(marks, index, signposts)

  mark = marks[index]
  var messages = List<Text>()
  for at, other in marks {
    invariant messages == landmark_complaints(marks, index, at)

    if at != index and covers_landmark(other.piece, mark) {
      messages.push(complaint(mark, other.landmark.label()))
    }
  }

  for at, post in signposts {
    invariant messages == complaints(marks, index, signposts[..at])

    if covers_landmark(post.piece, mark) { messages.push(complaint(mark, post.sign.label())) }
  }

  messages
}

pub spec fn are_all_in_view(marks: [Mark]) -> Bool {
  every i in 0..marks.size {
    every j in 0..marks.size { i == j or not would_cover(marks[j].piece, marks[i]) }
  }
}

pub spec fn are_clear_of_signs(marks: [Mark], signposts: [Signpost]) -> Bool {
  every mark in marks {
    every post in signposts { not would_cover(post.piece, mark) }
  }
}

pub fn check_landmarks(marks: [Mark], signposts: [Signpost]) {
  claim succeeds == (are_all_in_view(marks) and are_clear_of_signs(marks, signposts))
  claim if fails Covered(refusal) {
    refusal.messages == range_list(0, marks.size).flat_map(i => complaints(marks, i, signposts))
  }

  var messages = List<Text>()
  for index in 0..marks.size {
    invariant messages == range_list(0, index).flat_map(i => complaints(marks, i, signposts))
    invariant if messages.is_empty() {
      every i in 0..index {
        every j in 0..marks.size { i == j or not would_cover(marks[j].piece, marks[i]) }
      }
    }

    messages.append(find_cover(marks, index, signposts))
  }

  if not messages.is_empty() { fail Covered { messages } }
}

pub spec fn leaves_landmarks_clear(piece: Piece, marks: [Mark]) -> Bool {
  every mark in marks { not would_cover(piece, mark) }
}

// With the crank at this position, the piece is in front of the sign, and its box meets the board
// inside the window. The board is 180 pixels wide, and fills the rows from 328 to 372.
spec fn would_cover_board(piece: Piece, sign: Sign, crank: Int) -> Bool {
  middle = 480 * 10_000 + (sign.paces * 10_000 - crank) * Layer.road.gear
  left = max(in_window(piece.layer, piece.left(), crank), middle - 90 * 10_000)
  right = min(in_window(piece.layer, piece.right(), crank), middle + 90 * 10_000)
  piece.layer.gear > Layer.road.gear
    and piece.top() < 372
    and 328 < piece.y
    and max(left, 0) < min(right, 960 * 10_000)
}

// The piece covers no sign at that sign's distance, on the song's first frame or its last, or in a
// pause. The crank is still from the start of a pause to its end.
pub spec fn leaves_signs_clear(piece: Piece, song: Song, positions: [Ticks]) -> Bool {
  song.length < positions.size and every sign in song.signs {
    not would_cover_board(piece, sign, sign.paces * 10_000)
      and not would_cover_board(piece, sign, positions[0])
      and not would_cover_board(piece, sign, positions[song.length])
      and every pause in song.pauses {
        pause.from < positions.size and not would_cover_board(piece, sign, positions[pause.from])
      }
  }
}

// The columns of the window that a box fills. They're in subpixels, since the crank may come to
// rest between two paces.
data Columns { left: Int, right: Int }

fn columns(layer: Layer, box: Box, crank: Ticks) -> Columns {
  left = box.left * subpixels_per_pixel - layer.shift(crank)
  right = box.right * subpixels_per_pixel - layer.shift(crank)
  Columns { left: max(left, 0), right: min(right, layers.window_width * subpixels_per_pixel) }
}

fn Columns.meet(self, other: Columns) -> Bool { max(@left, other.left) < min(@right, other.right) }

fn covers_any_board(piece: Piece, all: [Sign], rests: [Ticks]) -> Bool {
  claim result == not every sign in all {
    not would_cover_board(piece, sign, sign.paces * 10_000)
      and every rest in rests { not would_cover_board(piece, sign, rest) }
  }

  if not piece.layer.is_nearer_than(:road) { return false }
  box = piece.box()
  if box.top >= signs.board_bottom or box.bottom <= signs.board_top { return false }

  for sign in all {
    crank = sign.paces * ticks_per_pace
    if columns(piece.layer, box, crank).meet(columns(:road, signs.board_box(sign), crank)) {
      return true
    }
  }

  for rest in rests {
    own = columns(piece.layer, box, rest)
    if own.left >= own.right { continue }  // It's out of the window, as it is at most rests.
    for sign in all {
      if own.meet(columns(:road, signs.board_box(sign), rest)) { return true }
    }
  }

  false
}

pub fn clear_scenery(
  take pieces: List<Piece>,
  marks: [Mark],
  song: Song,
  positions: [Ticks],
) -> List<Piece> {
  proved require song.length < positions.size
  proved require every pause in song.pauses { pause.from < positions.size }

  // Just what would cover a landmark or a board is cleared away, and the rest keep their order.
  claim result == (old pieces).filter(piece => {
    leaves_landmarks_clear(piece, marks) and leaves_signs_clear(piece, song, positions)
  })

  var rests = song.pauses.map(pause => positions[pause.from])
  rests.push(positions[0])
  rests.push(positions[song.length])

  var kept = List<Piece>()
  for piece in take pieces {
    if covers_any_board(piece, song.signs, rests) { continue }
    if not marks.any(mark => covers_landmark(piece, mark)) { kept.push(piece) }
  }

  kept
}
