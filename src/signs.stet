// The signposts beside the road.
import ./figure { Figure }
import ./layers { Layer, Ticks, ticks_per_pace }
import ./lettering
import ./piece { Piece }
import ./song { Sign }

// In pixels.
const height = 150
const board_width = 180
const board_height = 44
const border = 4
const padding = 4  // between the border and the words

// Every sign stands just behind the track, so its board is always between these two rows.
const foot = layers.track_top - 2
pub const board_top = foot - height
pub const board_bottom = board_top + board_height

// A sign, with the piece that shows its post and its board.
pub data Signpost { sign: Sign, piece: Piece }

fn draw() -> Figure {
  var it = Figure()
  board = height - board_height
  it.block(:wood, 0, 0, 10, board)
  it.block(:bark, 4, 0, 2, board)
  it.block(:wood, 0, board, board_width, board_height)
  it.block(:cream, 0, board + border, board_width - 2 * border, board_height - 2 * border)
  it
}

// Long words are set smaller, so that they fit on the board.
pub fn Signpost.font_size(self) -> F64 {
  lettering.size_to_fit(@sign.words, F64(board_width - 2 * (border + padding)), 24.0)
}

// The y on which the words stand, which puts them halfway up the board.
pub fn Signpost.baseline(self) -> F64 {
  F64(@piece.y - height + board_height / 2) + @font_size() / 3.0
}

pub fn place(sign: Sign) -> Signpost {
  x = Layer.road.strip_x(sign.paces)
  piece = Piece { layer: :road, figure: draw(), x, y: foot, scale: 100 }
  Signpost { sign, piece }
}

// Where a sign's board is on the road's strip.
pub fn board_box(sign: Sign) -> piece.Box {
  x = Layer.road.strip_x(sign.paces)
  piece.Box {
    left: x - board_width / 2,
    right: x + board_width / 2,
    top: board_top,
    bottom: board_bottom,
  }
}

// The signs that the scroll never reaches, with a message for each.
pub data Unreached { messages: List<Text> }

pub fn check_reached(signs: [Sign], end: Ticks) {
  claim succeeds == every sign in signs { sign.paces * 10_000 <= end }

  var messages = List<Text>()
  for sign in signs {
    if sign.paces * ticks_per_pace > end {
      messages.push(
        "{sign.label()} is beyond the end: the scroll only reaches pace {end / ticks_per_pace}"
      )
    }
  }

  if not messages.is_empty() { fail Unreached { messages } }
}
