// What the crank can do between two frames.
//
// The speed at a frame is the number of ticks that the crank has turned since the frame before.
import ./layers { Ticks }
import ./song { Pause }
import ./timing { Frame }

pub spec fn speed_at(positions: [Ticks], frame: Int) -> Int {
  if 0 < frame < positions.size { positions[frame] - positions[frame - 1] } else { 0 }
}

pub type Limits {
  pub readonly push: Int,        // how much the speed may change from one frame to the next
  pub readonly caps: List<Int>,  // the highest speed at each frame, from the first to the last
}

// The crank is at rest on the first frame, on the last and in each pause. The caps slope down to
// those frames, so any speed under its cap leaves time to stop.
pub fn Limits.new(length: Frame, pauses: [Pause], top: Int, push: Int) -> Limits {
  require top > 0, push > 0, pauses.all(pause => pause.to <= length)

  var caps = List.filled(length + 1, top)
  caps[0] = 0
  caps[length] = 0
  for pause in pauses {
    for frame in pause.from + 1..=pause.to { caps[frame] = 0 }
  }

  for frame in 1..=length { caps[frame] = min(caps[frame], caps[frame - 1] + push) }
  for frame in reverse 0..length { caps[frame] = min(caps[frame], caps[frame + 1] + push) }
  Limits { push, caps }
}

// A range of speeds, which includes both ends.
pub data Speeds { low: Int, high: Int } where low <= high

pub fn exactly(speed: Int) -> Speeds { Speeds { low: speed, high: speed } }

// The speeds in both ranges, which have to meet.
pub fn Speeds.within(self, other: Speeds) -> Speeds {
  Speeds { low: max(@low, other.low), high: min(@high, other.high) }
}

// The frames after `from`, up to and including `to`, with the speeds allowed at those two frames.
pub data Leg { from: Frame, to: Frame, entry: Speeds, exit: Speeds } where from <= to

// The speeds at `frame` that agree with having one of `speeds` at the frame `known`.
pub fn Limits.spread(self, speeds: Speeds, known: Frame, frame: Frame) -> Speeds {
  change = (frame - known).abs() * @push
  Speeds { low: max(speeds.low - change, 0), high: min(speeds.high + change, @caps[frame]) }
}

fn Limits.room(self, leg: Leg, frame: Frame) -> Speeds {
  @spread(leg.entry, leg.from, frame).within(@spread(leg.exit, leg.to, frame))
}

// The speed at `frame` of a crank that stays as near to `cruise` as the leg allows.
pub fn Limits.speed(self, leg: Leg, cruise: Int, frame: Frame) -> Int {
  room = @room(leg, frame)
  cruise.clamp(room.low, room.high)
}

fn Limits.distance(self, leg: Leg, cruise: Int) -> Int {
  var total = 0
  for frame in leg.from + 1..=leg.to { total += @speed(leg, cruise, frame) }
  total
}

// A leg can cover any distance from its shortest to its longest. Neither of those falls when the
// speed at an end of the leg rises.
pub fn Limits.shortest(self, leg: Leg) -> Int { @distance(leg, 0) }
pub fn Limits.longest(self, leg: Leg) -> Int { @distance(leg, Int.max_value()) }

// Those of `speeds` for which the leg `leg_with(speed)` can cover `distance`. There has to be one.
pub fn Limits.narrow(self, speeds: Speeds, distance: Int, leg_with: fn(Speeds) -> Leg) -> Speeds {
  count = speeds.high - speeds.low + 1
  too_slow = count.partition_point(i => @longest(leg_with(exactly(speeds.low + i))) < distance)
  not_too_fast =
    count.partition_point(i => @shortest(leg_with(exactly(speeds.low + i))) <= distance)
  Speeds { low: speeds.low + too_slow, high: speeds.low + not_too_fast - 1 }
}

// Returns a speed for each of the leg's frames, so that they add up to `distance`. The crank eases
// to one steady speed, holds it and eases off again.
pub fn Limits.cover(self, leg: Leg, distance: Int) -> List<Int> {
  require @shortest(leg) <= distance <= @longest(leg)

  top = @caps[leg.from..leg.to + 1].max() else panic("a leg has a first frame")
  cruise = top.partition_point(speed => @distance(leg, speed + 1) <= distance)

  // That falls a little short, so the first frames that have room take one tick more.
  var spare = distance - @distance(leg, cruise), speeds = List<Int>()
  for frame in leg.from + 1..=leg.to {
    speed = @speed(leg, if spare > 0 { cruise + 1 } else { cruise }, frame)
    spare -= speed - @speed(leg, cruise, frame)
    speeds.push(speed)
  }

  speeds
}

// The steady speed that would cover `distance` in the frames when the crank may turn, if any.
pub fn Limits.average(self, from: Frame, to: Frame, distance: Int) -> Int? {
  distance.checked_div(@caps[from + 1..to + 1].count(cap => cap > 0))
}
