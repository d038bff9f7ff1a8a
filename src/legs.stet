// What the crank can do between two frames.
//
// The speed at a frame is the number of ticks that the crank has turned since the frame before.
import ./layers { Ticks }
import ./song { Pause }
import ./timing { Frame }

pub spec fn speed_at(positions: [Ticks], frame: Int) -> Int {
  if 0 < frame < positions.size { positions[frame] - positions[frame - 1] } else { 0 }
}

pub type Limits {
  pub readonly push: Int,        // how much the speed may change from one frame to the next
  pub readonly caps: List<Int>,  // the highest speed at each frame, from the first to the last
}

// A way of cranking is a position for each frame. The claims below say that no way that keeps the
// limits is ever ruled out.
pub spec fn Limits.allows(self, way: [Ticks]) -> Bool {
  way.size == @caps.size
    and every frame in 0..way.size { 0 <= speed_at(way, frame) <= @caps[frame] }
    and eases(way, @push)
}

pub spec fn eases(way: [Ticks], push: Int) -> Bool {
  every frame in 1..way.size {
    (speed_at(way, frame) - speed_at(way, frame - 1)).abs() <= push
  }
}

pub spec fn obeys(way: [Ticks], length: Int, pauses: [Pause], top: Int, push: Int) -> Bool {
  way.size == length + 1
    and speed_at(way, length) == 0
    and every frame in 0..way.size { 0 <= speed_at(way, frame) <= top }
    and every it in pauses {
      every frame in it.from + 1..=it.to { speed_at(way, frame) == 0 }
    }
    and eases(way, push)
}

// The crank is at rest on the first frame, on the last and in each pause. The caps slope down to
// those frames, so any speed under its cap leaves time to stop.
pub fn Limits.new(length: Frame, pauses: [Pause], top: Int, push: Int) -> Limits {
  require top > 0, push > 0, pauses.all(pause => pause.to <= length)
  claim every way: List<Ticks> {
    if obeys(way, length, pauses, top, push) { result.allows(way) }
  }

  var caps = List.filled(length + 1, top)
  caps[0] = 0
  caps[length] = 0
  for pause in pauses {
    for frame in pause.from + 1..=pause.to { caps[frame] = 0 }
  }

  for frame in 1..=length { caps[frame] = min(caps[frame], caps[frame - 1] + push) }
  for frame in reverse 0..length { caps[frame] = min(caps[frame], caps[frame + 1] + push) }
  Limits { push, caps }
}

// A range of speeds, which includes both ends.
pub data Speeds { low: Int, high: Int } where low <= high

pub spec fn Speeds.has(self, speed: Int) -> Bool { @low <= speed <= @high }

pub fn exactly(speed: Int) -> Speeds { Speeds { low: speed, high: speed } }

// The speeds in both ranges, which have to meet.
pub fn Speeds.within(self, other: Speeds) -> Speeds {
  Speeds { low: max(@low, other.low), high: min(@high, other.high) }
}

// The frames after `from`, up to and including `to`, with the speeds allowed at those two frames.
pub data Leg { from: Frame, to: Frame, entry: Speeds, exit: Speeds } where from <= to

// The speeds at `frame` that agree with having one of `speeds` at the frame `known`.
pub fn Limits.spread(self, speeds: Speeds, known: Frame, frame: Frame) -> Speeds {
  claim every way: List<Ticks> {
    if @allows(way) and known < way.size and speeds.has(speed_at(way, known)) {
      result.has(speed_at(way, frame))
    }
  } by {
    speed_changes_slowly(way, @push, min(known, frame), max(known, frame))
  }

  change = (frame - known).abs() * @push
  Speeds { low: max(speeds.low - change, 0), high: min(speeds.high + change, @caps[frame]) }
}

fn Limits.room(self, leg: Leg, frame: Frame) -> Speeds {
  @spread(leg.entry, leg.from, frame).within(@spread(leg.exit, leg.to, frame))
}

// The speed at `frame` of a crank that stays as near to `cruise` as the leg allows.
pub fn Limits.speed(self, leg: Leg, cruise: Int, frame: Frame) -> Int {
  claim every way: List<Ticks> {
    if cruise == 0 and leg.from <= frame <= leg.to and @allows(way) and leg.is_fast_enough(way) {
      result <= speed_at(way, frame)
    }
  } by {
    speed_changes_slowly(way, @push, leg.from, frame)
    speed_changes_slowly(way, @push, frame, leg.to)
  }

  claim every way: List<Ticks> {
    if cruise == Int.max_value()
        and leg.from <= frame <= leg.to
        and @allows(way)
        and leg.is_slow_enough(way) {
      result >= speed_at(way, frame)
    }
  } by {
    speed_changes_slowly(way, @push, leg.from, frame)
    speed_changes_slowly(way, @push, frame, leg.to)
  }

  room = @room(leg, frame)
  cruise.clamp(room.low, room.high)
}

proof fn speed_changes_slowly(way: [Ticks], push: Int, from: Int, to: Int) {
  require eases(way, push), 0 <= from <= to < way.size
  claim (speed_at(way, to) - speed_at(way, from)).abs() <= (to - from) * push

  if from < to { speed_changes_slowly(way, push, from, to - 1) }
}

// Whether a way of cranking is no slower, or no faster, than the leg allows at its two ends.
pub spec fn Leg.is_fast_enough(self, way: [Ticks]) -> Bool {
  @to < way.size and speed_at(way, @from) >= @entry.low and speed_at(way, @to) >= @exit.low
}

pub spec fn Leg.is_slow_enough(self, way: [Ticks]) -> Bool {
  @to < way.size and speed_at(way, @from) <= @entry.high and speed_at(way, @to) <= @exit.high
}

// With a `cruise` of 0 this is the leg's shortest distance, and with no limit it's the longest.
fn Limits.distance(self, leg: Leg, cruise: Int) -> Int {
  claim every way: List<Ticks> {
    if cruise == 0 and @allows(way) and leg.is_fast_enough(way) {
      result <= way[leg.to] - way[leg.from]
    }
  }

  claim every way: List<Ticks> {
    if cruise == Int.max_value() and @allows(way) and leg.is_slow_enough(way) {
      result >= way[leg.to] - way[leg.from]
    }
  }

  var total = 0
  for frame in leg.from + 1..leg.to + 1 {
    // At its slowest, the crank never gets ahead of any way.
    invariant every way: List<Ticks> {
      if cruise == 0 and @allows(way) and leg.is_fast_enough(way) {
        total <= way[frame - 1] - way[leg.from]
      }
    }

    // And at its fastest, the crank keeps up with every way.
    invariant every way: List<Ticks> {
      if cruise == Int.max_value() and @allows(way) and leg.is_slow_enough(way) {
        total >= way[frame - 1] - way[leg.from]
      }
    }

    total += @speed(leg, cruise, frame)
  }

  total
}

// A leg can cover any distance from its shortest to its longest. Neither of those falls when the
// speed at an end of the leg rises.
pub fn Limits.shortest(self, leg: Leg) -> Int { @distance(leg, 0) }
pub fn Limits.longest(self, leg: Leg) -> Int { @distance(leg, Int.max_value()) }

// No way of cranking the leg gets as far as `distance`.
pub spec fn Limits.falls_short(self, leg: Leg, distance: Int) -> Bool {
  every way: List<Ticks> {
    if @allows(way) and leg.is_slow_enough(way) { way[leg.to] - way[leg.from] < distance }
  }
}

// Every way of cranking the leg runs on past `distance`.
pub spec fn Limits.overshoots(self, leg: Leg, distance: Int) -> Bool {
  every way: List<Ticks> {
    if @allows(way) and leg.is_fast_enough(way) { way[leg.to] - way[leg.from] > distance }
  }
}

// Those of `speeds` for which the leg `leg_with(speed)` can cover `distance`. There has to be one.
pub fn Limits.narrow(self, speeds: Speeds, distance: Int, leg_with: fn(Speeds) -> Leg) -> Speeds {
  claim result.low == speeds.low or @falls_short(leg_with(exactly(result.low - 1)), distance)
  claim result.high == speeds.high or @overshoots(leg_with(exactly(result.high + 1)), distance)

  // The proof follows the two searches by these counts, which end up equal to their answers.
  count = speeds.high - speeds.low + 1
  spec var slow = 0, fast = count
  too_slow = count.partition_point(i => {
    // The last speed that was found too slow rules out all those below it.
    invariant slow == 0 or @falls_short(leg_with(exactly(speeds.low + slow - 1)), distance)

    is_slow = @longest(leg_with(exactly(speeds.low + i))) < distance
    spec slow = if is_slow { i + 1 } else { slow }
    is_slow
  })

  not_too_fast = count.partition_point(i => {
    // And the last that was found too fast rules out all those above it.
    invariant fast == count or @overshoots(leg_with(exactly(speeds.low + fast)), distance)

    is_fast = @shortest(leg_with(exactly(speeds.low + i))) > distance
    spec fast = if is_fast { i } else { fast }
    not is_fast
  })

  Speeds { low: speeds.low + too_slow, high: speeds.low + not_too_fast - 1 }
}

// Returns a speed for each of the leg's frames, so that they add up to `distance`. The crank eases
// to one steady speed, holds it and eases off again.
pub fn Limits.cover(self, leg: Leg, distance: Int) -> List<Int> {
  require @shortest(leg) <= distance <= @longest(leg)

  top = @caps[leg.from..leg.to + 1].max() else panic("a leg has a first frame")
  cruise = top.partition_point(speed => @distance(leg, speed + 1) <= distance)

  // That falls a little short, so the first frames that have room take one tick more.
  var spare = distance - @distance(leg, cruise), speeds = List<Int>()
  for frame in leg.from + 1..=leg.to {
    speed = @speed(leg, if spare > 0 { cruise + 1 } else { cruise }, frame)
    spare -= speed - @speed(leg, cruise, frame)
    speeds.push(speed)
  }

  speeds
}

// How many frames the crank may turn in, after `from` and up to `to`.
pub fn Limits.turning_frames(self, from: Frame, to: Frame) -> Int {
  @caps[from + 1..to + 1].count(cap => cap > 0)
}
