// Flat cut-out pictures, which know how much room they take.
//
// A figure's x runs to the right of its foot, and its y runs up from there.

pub table Paint | rgb: Int {
  ink           | 0x33303f
  bark          | 0x5c4033
  wood          | 0x94663f
  straw         | 0xdcb45a
  sand          | 0xecd7a4
  track         | 0xd9b983
  cream         | 0xf7ecd2
  white         | 0xfffaf0
  lamp          | 0xffd166
  rust          | 0xc8702f
  red           | 0xb5412f
  rose          | 0xdd9c86
  stone         | 0xb8b0a2
  shade         | 0x8c877f
  slate         | 0x4f5d75
  sea           | 0x3c83a3
  foam          | 0xc4e3e4
  pine          | 0x24503f
  fir           | 0x35684a
  moss          | 0x55803f
  leaf          | 0x76a046
  grass         | 0x9db656
}

pub type Height = Int where it >= 0  // Nothing is drawn below the foot.
pub data Point { x: Int, y: Height }

pub type Shape = polygon(Paint, List<Point>) | oval(Paint, Oval)

pub data Oval { x: Int, y: Int, half_width: Int, half_height: Int }
  where half_width > 0, 0 < half_height <= y

spec fn fits(shape: Shape, reach: Int, height: Int) -> Bool {
  match shape {
    :polygon(_, points) => every it in points { -reach <= it.x <= reach and it.y <= height }
    :oval(_, it) => it.x.abs() + it.half_width <= reach and it.y + it.half_height <= height
  }
}

pub type Figure {
  pub readonly shapes: List<Shape>,  // from the back to the front
  pub readonly reach: Height,        // to either side of the foot
  pub readonly height: Height,
}
  claim every shape in @shapes { fits(shape, @reach, @height) }

pub fn Figure.new() -> Figure { Figure { shapes: [], reach: 0, height: 0 } }

pub fn Figure.polygon(edit self, paint: Paint, corners: [(Int, Int)]) {
  points = corners.map(((x, y)) => Point { x, y })
  var reach = @reach, height = @height
  for point in points {
    reach = max(reach, point.x.abs())
    height = max(height, point.y)
  }

  @reach = reach
  @height = height
  @shapes.push(:polygon(paint, points))
}

pub fn Figure.oval(edit self, paint: Paint, x: Int, y: Int, half_width: Int, half_height: Int) {
  @reach = max(@reach, x.abs() + half_width)
  @height = max(@height, y + half_height)
  @shapes.push(:oval(paint, Oval { x, y, half_width, half_height }))
}

pub fn Figure.disc(edit self, paint: Paint, x: Int, y: Int, radius: Int) {
  @oval(paint, x, y, radius, radius)
}

// The four below stand on `y`, and are centered on `x`.
pub fn Figure.taper(edit self, paint: Paint, x: Int, y: Int, base: Int, top: Int, height: Int) {
  @polygon(paint, [
    (x - base / 2, y),
    (x + base / 2, y),
    (x + top / 2, y + height),
    (x - top / 2, y + height),
  ])
}

pub fn Figure.block(edit self, paint: Paint, x: Int, y: Int, width: Int, height: Int) {
  @taper(paint, x, y, width, width, height)
}

pub fn Figure.gable(edit self, paint: Paint, x: Int, y: Int, width: Int, height: Int) {
  @polygon(paint, [(x - width / 2, y), (x + width / 2, y), (x, y + height)])
}

pub fn Figure.arch(edit self, paint: Paint, x: Int, y: Int, width: Int, height: Int) {
  require height >= width

  @block(paint, x, y, width, height - width / 2)
  @disc(paint, x, y + height - width / 2, width / 2)
}

test "a figure grows to hold each shape" {
  var figure = Figure()
  figure.block(:wood, 5, 0, 10, 30)
  expect (figure.reach, figure.height) == (10, 30)
  figure.oval(:leaf, -8, 30, 12, 6)
  expect (figure.reach, figure.height) == (20, 36)
  figure.gable(:red, 0, 2, 4, 4)
  expect (figure.reach, figure.height, figure.shapes.size) == (20, 36, 3)
}
