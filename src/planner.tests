import random
import ./song { Pause }

fn misses_of(limits: Limits, goals: [Goal]) -> List<Miss> {
  _ = plan(limits, goals, 1) catch e { return e.misses }
  []
}

test "evenly spaced goals are passed at a steady speed" {
  goals = [Goal { frame: 5, ticks: 18 }, Goal { frame: 9, ticks: 34 }]
  expect plan(Limits(14, [], 9, 2), goals, 1) == [0, 2, 4, 5, 4, 3, 4, 4, 4, 4, 4, 4, 4, 2, 0]
}

test "with no goals, the crank strolls" {
  expect plan(Limits(6, [], 9, 2), [], 3) == [0, 2, 3, 3, 3, 2, 0]
}

test "each goal that's missed says why, and the rest are still judged" {
  goals = [
    Goal { frame: 2, ticks: 7 },
    Goal { frame: 4, ticks: 20 },
    Goal { frame: 6, ticks: 19 },
    Goal { frame: 7, ticks: 21 },
    Goal { frame: 9, ticks: 50 },
  ]

  expect misses_of(Limits(20, [], 9, 2), goals) == [
    Miss { goal: 0, after: none, trouble: :too_far(6) },
    Miss { goal: 2, after: 1, trouble: :behind },
    Miss { goal: 3, after: 1, trouble: :too_close(32) },
  ]
}

// A journey that's small enough to try every way of cranking it.
type Trial { length: Frame, pauses: List<Pause>, top: Int, push: Int, goals: List<Goal> }

fn random_trial(edit rng: random.Rng) -> Trial {
  length = rng.between(1, 18)
  top = rng.between(1, 7)
  var pauses = List<Pause>(), goals = List<Goal>()
  for _ in 0..rng.below(3) {
    from = rng.below(length)
    pauses.push(Pause { from, to: min(from + rng.between(1, 3), length) })
  }

  var frames = List.filled_by(rng.below(6), _ => rng.between(0, length)).sorted()
  var ticks = 0, previous = 0
  for frame in frames {
    ticks += rng.between(0, (frame - previous) * top * 2 / 3) - rng.below(12) / 11
    goals.push(Goal { frame, ticks })
    previous = frame
  }

  Trial { length, pauses, top, push: rng.between(1, 3), goals }
}

fn Trial.allows(self, goals: [Goal], frame: Int, position: Int, speed: Int) -> Bool {
  must_rest = frame == 0 or frame == @length or @pauses.any(it => it.from < frame <= it.to)
  0 <= speed <= (if must_rest { 0 } else { @top })
    and goals.all(goal => goal.frame != frame or goal.ticks == position)
}

// Follows every position and speed that the crank could have, a frame at a time.
fn Trial.can_meet(self, goals: [Goal]) -> Bool {
  var states = Set<(Int, Int)>()
  if @allows(goals, 0, 0, 0) { states.add((0, 0)) }
  for frame in 1..=@length {
    var next = Set<(Int, Int)>()
    for (position, before) in states {
      for speed in before - @push..=before + @push {
        if @allows(goals, frame, position + speed, speed) { next.add((position + speed, speed)) }
      }
    }

    states = next
  }

  not states.is_empty()
}

test "a goal is missed exactly when no way of cranking could meet it" {
  var rng = random.new(each(0..20)), planned = 0
  for _ in 0..150 {
    trial = random_trial(edit rng)
    var kept = List<Goal>(), impossible = List<Int>()
    for index, goal in trial.goals {
      if trial.can_meet(kept + [goal]) { kept.push(goal) } else { impossible.push(index) }
    }

    limits = Limits(trial.length, trial.pauses, trial.top, trial.push)
    expect misses_of(limits, trial.goals).map(miss => miss.goal) == impossible

    speeds = plan(limits, kept, 2)
    expect speeds.size == trial.length + 1
    for frame, speed in speeds {
      expect trial.allows(kept, frame, speeds[..frame + 1].sum(), speed)
      expect frame == 0 or (speed - speeds[frame - 1]).abs() <= trial.push
    }

    if kept.size >= 3 { planned += 1 }
  }

  expect planned >= 5
}
