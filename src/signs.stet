// The signposts beside the road.
import ./figure { Figure }
import ./layers { Layer, Ticks, ticks_per_pace }
import ./lettering
import ./piece { Piece }
import ./song { Sign }

// In pixels.
const height = 150
const board_width = 180
const board_height = 44
const border = 4
const padding = 4  // between the border and the words

// Every sign stands just behind the track, so its board is always between these two rows.
const foot = layers.track_top - 2
pub const board_top = foot - height
pub const board_bottom = board_top + board_height

// Font sizes.
const largest_on_one_row = 24.0
const largest_on_two_rows = 15.0  // Any larger, and their tops and tails would reach the border.
const smallest_legible = 10.0

const row_spacing = 1.15  // times the font's size

// A sign, with the piece that shows its post and its board.
pub data Signpost { sign: Sign, piece: Piece }

fn draw() -> Figure {
  var it = Figure()
  board = height - board_height
  it.block(:wood, 0, 0, 10, board)
  it.block(:bark, 4, 0, 2, board)
  it.block(:wood, 0, board, board_width, board_height)
  it.block(:cream, 0, board + border, board_width - 2 * border, board_height - 2 * border)
  it
}

// How a sign's words are set on its board.
pub data Inscription { rows: List<Text>, font_size: F64 }

fn fit(take rows: List<Text>, largest: F64) -> Inscription {
  room = F64(board_width - 2 * (border + padding))
  var font_size = largest
  for row in rows {
    font_size = min(font_size, lettering.size_to_fit(row, room, largest))
  }

  Inscription { rows, font_size }
}

// The words take two rows wherever that makes their letters larger.
pub fn inscription(sign: Sign) -> Inscription {
  on_one = fit([sign.words], largest_on_one_row)
  on_two = fit(lettering.halves(sign.words) else return on_one, largest_on_two_rows)
  if on_two.font_size > on_one.font_size { on_two } else { on_one }
}

pub fn is_legible(sign: Sign) -> Bool { inscription(sign).font_size >= smallest_legible }

// The y on which a row stands, so that the rows together are halfway up the board.
pub fn Inscription.baseline(self, row: Int) -> F64 {
  below_middle = (F64(row) - F64(@rows.size - 1) / 2.0) * row_spacing * @font_size
  F64(board_top + board_height / 2) + @font_size / 3.0 + below_middle
}

pub fn place(sign: Sign) -> Signpost {
  x = Layer.road.strip_x(sign.paces)
  piece = Piece { layer: :road, figure: draw(), x, y: foot, scale: 100 }
  Signpost { sign, piece }
}

// Where a sign's board is on the road's strip.
pub fn board_box(sign: Sign) -> piece.Box {
  x = Layer.road.strip_x(sign.paces)
  piece.Box {
    left: x - board_width / 2,
    right: x + board_width / 2,
    top: board_top,
    bottom: board_bottom,
  }
}

// The signs that the scroll never reaches, with a message for each.
pub data Unreached { messages: List<Text> }

pub fn check_reached(signs: [Sign], end: Ticks) {
  claim succeeds == every sign in signs { sign.paces * 10_000 <= end }

  var messages = List<Text>()
  for sign in signs {
    if sign.paces * ticks_per_pace > end {
      messages.push(
        "{sign.label()} is beyond the end: the scroll only reaches pace {end / ticks_per_pace}"
      )
    }
  }

  if not messages.is_empty() { fail Unreached { messages } }
}
