// Finds a speed for every frame, so that the crank reaches each goal on time.
//
// A pass forward finds all the speeds at which each goal can be passed, so a goal is only missed if
// there's no way to reach it. A pass back then chooses among those speeds.
import ./layers { Ticks }
import ./legs { Leg, Limits, Speeds, exactly, speed_at }
import ./timing { Frame }

pub data Goal { frame: Frame, ticks: Int }

pub type Trouble =
  | behind                 // the crank has to be further on at an earlier frame
  | too_far(most: Int)     // it can't get beyond this position in time
  | too_close(least: Int)  // it can't slow down in time, and would run on to this position

// `goal` is an index, and so is `after`, which is the last goal before it that can be reached.
pub data Miss { goal: Int, after: Int?, trouble: Trouble }
pub data Missed { misses: List<Miss> }

// A goal that can be reached, and the speeds at which that can happen.
type Waypoint { frame: Frame, ticks: Int, speeds: Speeds }

pub spec fn Goal.is_met_by(self, way: [Ticks]) -> Bool {
  @frame < way.size and way[@frame] == @ticks
}

pub spec fn solves(way: [Ticks], limits: Limits, goals: [Goal]) -> Bool {
  limits.allows(way)
    and way.size > 0
    and way[0] == 0
    and every goal in goals { goal.is_met_by(way) }
}

pub spec fn are_in_order(goals: [Goal]) -> Bool {
  every i in 1..goals.size { goals[i - 1].frame <= goals[i].frame }
}

spec fn Waypoint.is_passed_by(self, way: [Ticks]) -> Bool {
  @frame < way.size and way[@frame] == @ticks and @speeds.has(speed_at(way, @frame))
}

fn reach(limits: Limits, last: Waypoint, goal: Goal) -> Waypoint {
  proved require last.frame <= goal.frame
  claim if succeeds { result.frame == goal.frame }
  claim every way: List<Ticks> {
    if limits.allows(way) and last.is_passed_by(way) and goal.is_met_by(way) {
      succeeds and result.is_passed_by(way)
    }
  }

  distance = goal.ticks - last.ticks
  if distance < 0 { fail Trouble.behind }

  any_exit = limits.spread(last.speeds, last.frame, goal.frame)
  leg = Leg { from: last.frame, to: goal.frame, entry: last.speeds, exit: any_exit }
  longest = limits.longest(leg)
  if distance > longest { fail Trouble.too_far(last.ticks + longest) }
  shortest = limits.shortest(leg)
  if distance < shortest { fail Trouble.too_close(last.ticks + shortest) }

  speeds = limits.narrow(any_exit, distance, exit => Leg { ..leg, exit })
  Waypoint { frame: goal.frame, ticks: goal.ticks, speeds }
}

// Returns the start and then each goal. A missed goal is left out, so the rest are still judged.
// Those on one frame or in one pause share a waypoint, so every leg has time to turn in.
fn find_waypoints(limits: Limits, goals: [Goal]) -> List<Waypoint> {
  proved require are_in_order(goals)
  claim every way: List<Ticks> {
    if solves(way, limits, goals) { succeeds }
  }

  var waypoints: List<Waypoint> = [Waypoint { frame: 0, ticks: 0, speeds: exactly(0) }]
  var misses = List<Miss>(), after: Int? = none
  for index, goal in goals {
    invariant every way: List<Ticks> {
      if solves(way, limits, goals) {
        misses.is_empty() and waypoints[waypoints.size - 1].is_passed_by(way)
      }
    }

    last = waypoints[waypoints.size - 1]
    waypoint = reach(limits, last, goal) catch trouble {
      misses.push(Miss { goal: index, after, trouble })
      continue
    }

    if limits.turning_frames(last.frame, waypoint.frame) == 0 { _ = waypoints.pop() }
    waypoints.push(waypoint)
    after = index
  }

  if not misses.is_empty() { fail Missed { misses } }
  waypoints
}

// The speed that the crank would like to pass a waypoint at. It's that of the slower leg beside it,
// since the faster leg has more distance to spend on the change.
fn preferred_speed(limits: Limits, waypoints: [Waypoint], index: Int) -> Int? {
  around = waypoints[max(index - 1, 0)..min(index + 2, waypoints.size)]
  var averages = List<Int>()
  for i in 1..around.size {
    distance = around[i].ticks - around[i - 1].ticks
    averages.push(distance / limits.turning_frames(around[i - 1].frame, around[i].frame))
  }

  averages.min()
}

// Returns the speed at each frame. The goals are in order of time. After the last of them the crank
// keeps its pace, or turns at `stroll` if it had none.
pub fn plan(limits: Limits, goals: [Goal], stroll: Int) -> List<Int> {
  proved require are_in_order(goals)
  claim every way: List<Ticks> {
    if solves(way, limits, goals) { succeeds }
  }

  waypoints = find_waypoints(limits, goals)
  last = waypoints[waypoints.size - 1]
  pace = preferred_speed(limits, waypoints, waypoints.size - 1) else 0
  var speeds = List.filled(limits.caps.size, 0)
  var exit = exactly(pace.clamp(last.speeds.low, last.speeds.high))

  ending = Leg { from: last.frame, to: speeds.size - 1, entry: exit, exit: exactly(0) }
  for frame in ending.from + 1..=ending.to {
    speeds[frame] = limits.speed(ending, if pace > 0 { pace } else { stroll }, frame)
  }

  for index in reverse 0..waypoints.size - 1 {
    from = waypoints[index]
    to = waypoints[index + 1]
    distance = to.ticks - from.ticks
    any_entry = from.speeds.within(limits.spread(exit, to.frame, from.frame))
    leg = Leg { from: from.frame, to: to.frame, entry: any_entry, exit }
    choices = limits.narrow(any_entry, distance, entry => Leg { ..leg, entry })
    wanted = preferred_speed(limits, waypoints, index) else choices.low
    chosen = exactly(wanted.clamp(choices.low, choices.high))
    for step, speed in limits.cover(Leg { ..leg, entry: chosen }, distance) {
      speeds[from.frame + 1 + step] = speed
    }

    exit = chosen
  }

  speeds
}
