// The walker, who stays in the middle of the window and keeps step with the road.
import math { pi }
import ./crank { Crank, unit_speed }
import ./figure { Figure }
import ./layers { ticks_per_pace }
import ./timing { Frame }

pub const ground_y = 502
pub const top_y = 427
pub const hip_height = 30

pub fn body() -> Figure {
  claim ground_y - result.height >= top_y

  var it = Figure()
  it.polygon(:slate, [(-13, 17), (14, 17), (6, 48), (-5, 48)])
  it.polygon(:wood, [(-26, 66), (-25, 68), (14, 47), (13, 45)])
  it.oval(:white, -24, 58, 7, 8)
  it.polygon(:red, [(-20, 25), (-4, 22), (6, 30), (7, 55), (-4, 57), (-10, 46)])
  it.oval(:bark, -2, 61, 7, 9)
  it.disc(:rose, 3, 62, 6)
  it.disc(:rose, 10, 48, 3)
  it.oval(:straw, 1, 69, 7, 6)
  it.oval(:straw, 1, 68, 14, 2)
  it
}

// A leg swings from the hip.
pub fn leg() -> Figure {
  var it = Figure()
  it.taper(:ink, 0, 0, 4, 6, hip_height)
  it.polygon(:ink, [(-3, 0), (8, 0), (7, 3), (-3, 7)])
  it
}

// The angle of one leg in degrees, and the other has the opposite. She takes a step for each pace,
// and brings her feet together as the crank stops.
pub fn swing(crank: Crank, frame: Frame) -> Int {
  effort = F64(min(crank.shown_speed(frame), unit_speed)) / F64(unit_speed)
  paces = F64(crank.positions[frame] % (2 * ticks_per_pace)) / F64(ticks_per_pace)
  (26.0 * effort * (paces * pi).cos()).round().to_int_clamped(-26, 26)
}
