// The strips of the scroll, and how one crank moves them all.
//
// The crank's position is a whole number of ticks, and a layer's is that times its gear, so nothing
// is ever rounded. Pixels count from the top left corner.

pub const window_width = 960
pub const window_height = 540
pub const window_middle = 480  // where the walker is

// The edges of the track that the walker follows, on the road layer.
pub const track_top = 480
pub const track_bottom = 510

pub const ticks_per_pace = 10_000
pub const max_paces = 1_000_000  // more than the longest song can cover at the highest speed

// A layer's gear is in pixels for each pace, so one tick moves it by that many subpixels.
pub const subpixels_per_pixel = ticks_per_pace

pub type Paces = Int where 0 <= it <= max_paces
pub type Ticks = Int where 0 <= it <= max_paces * ticks_per_pace

// The layers, from the back to the front.
// - gear is how many pixels the layer moves for each pace.
// - Its hills roll between crest and valley, and its water lies at waterline.
// - scale is the size of the things on it, in percent.
pub table Layer | gear: Int | crest: Int | valley: Int | waterline: Int | scale: Int {
  peaks         | 3         | 120        | 236         | 250            | 100
  far           | 8         | 258        | 298         | 308            | 62
  middle        | 14        | 316        | 354         | 364            | 90
  near          | 22        | 376        | 404         | 416            | 125
  road          | 30        | 440        | 450         | 540            | 130
  verge         | 42        | 516        | 534         | 540            | 200
}

pub fn Layer.is_nearer_than(self, other: Layer) -> Bool { Int(self) > Int(other) }

// Landmarks stand behind the walker, and in front of the mountains.
pub fn Layer.takes_landmarks(self) -> Bool { self is :far | :middle | :near }

// How far the layer has slid to the left, in subpixels.
pub fn Layer.shift(self, crank: Ticks) -> Int { crank * @gear }

// Where a place on a strip appears in the window, in subpixels, which are 10,000 to a pixel.
pub spec fn in_window(layer: Layer, x: Int, crank: Int) -> Int { x * 10_000 - crank * layer.gear }

// The place on the layer's strip that's in the middle of the window after this many paces.
pub fn Layer.strip_x(self, paces: Paces) -> Int {
  claim result * 10_000 - @shift(paces * ticks_per_pace) == window_width / 2 * 10_000

  window_middle + paces * @gear
}

// The width of a strip that fills the window until the crank reaches `end`.
pub fn Layer.strip_width(self, end: Ticks) -> Int {
  claim result * 10_000 - @shift(end) >= window_width * 10_000

  window_width + @shift(end).ceil_div(subpixels_per_pixel)
}

// However little the crank turns, every layer moves, and a nearer one moves more.
pub proof fn nearer_layers_move_faster(nearer: Layer, farther: Layer, from: Ticks, to: Ticks) {
  require nearer.is_nearer_than(farther), from < to
  claim nearer.shift(to) - nearer.shift(from) > farther.shift(to) - farther.shift(from) > 0
}

test "the layers are listed from the back to the front" {
  expect Layer.all.map(layer => layer.name).join(" ") == "peaks far middle near road verge"
  expect Layer.near.is_nearer_than(:far) and not Layer.far.is_nearer_than(:far)
}

test "ten paces move the road by 300 pixels" {
  expect Layer.road.shift(10 * ticks_per_pace) == 3_000_000
  expect Layer.road.strip_x(10) == 780
  expect Layer.road.strip_width(10 * ticks_per_pace + 1) == 1261
}
