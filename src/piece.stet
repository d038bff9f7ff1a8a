// A figure that has been put on a layer.
import ./figure { Figure }
import ./layers { Layer, in_window }

pub type Percent = Int where 1 <= it <= 1000

// `x` and `y` are where its foot is on the strip.
pub data Piece { layer: Layer, figure: Figure, x: Int, y: Int, scale: Percent }

pub data Box { left: Int, right: Int, top: Int, bottom: Int }

// The edges of the scaled figure on its strip, rounded outward to whole pixels.
pub spec fn Piece.left(self) -> Int { (@x * 100 - @figure.reach * @scale).floor_div(100) }
pub spec fn Piece.right(self) -> Int { (@x * 100 + @figure.reach * @scale).ceil_div(100) }
pub spec fn Piece.top(self) -> Int { (@y * 100 - @figure.height * @scale).floor_div(100) }

// With the crank at this position, its foot is in the middle of the window.
pub spec fn Piece.is_centered(self, crank: Int) -> Bool {
  in_window(@layer, @x, crank) == 960 / 2 * 10_000
}

pub fn Piece.box(self) -> Box {
  claim result.left == @left() and result.right == @right()
  claim result.top == @top() and result.bottom == @y

  reach = (@figure.reach * @scale).ceil_div(100)
  height = (@figure.height * @scale).ceil_div(100)
  Box { left: @x - reach, right: @x + reach, top: @y - height, bottom: @y }
}

test "a box is rounded outward" {
  var figure = Figure()
  figure.block(:wood, 0, 0, 10, 31)
  piece = Piece { layer: :far, figure, x: 100, y: 300, scale: 50 }
  expect piece.box() == Box { left: 97, right: 103, top: 284, bottom: 300 }
}
