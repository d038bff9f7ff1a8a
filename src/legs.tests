fn rest_to_rest(to: Frame) -> Leg { Leg { from: 0, to, entry: exactly(0), exit: exactly(0) } }

test "the caps slope down to the start, the end and each pause" {
  limits = Limits(14, [Pause { from: 6, to: 8 }], top: 5, push: 2)
  expect limits.caps == [0, 2, 4, 5, 5, 4, 2, 0, 0, 2, 4, 5, 4, 2, 0]
  expect limits.longest(rest_to_rest(14)) == 39
  expect limits.turning_frames(0, 14) == 11
  expect limits.turning_frames(6, 8) == 0
}

test "a leg eases to a steady speed, and covers its distance exactly" {
  limits = Limits(10, [], top: 9, push: 2)
  expect limits.cover(rest_to_rest(10), 32) == [2, 4, 4, 4, 4, 4, 4, 4, 2, 0]
  expect limits.cover(rest_to_rest(10), 34) == [2, 4, 5, 5, 4, 4, 4, 4, 2, 0]
  distance = each(0..=49)
  expect limits.cover(rest_to_rest(10), distance).sum() == distance
}

test "a crank that's already turning needs room to slow down" {
  limits = Limits(100, [], top: 9, push: 2)
  leg = Leg { from: 50, to: 53, entry: exactly(7), exit: Speeds { low: 1, high: 9 } }
  expect limits.shortest(leg) == 5 + 3 + 1
  expect limits.longest(leg) == 27

  // 12 is 6 + 4 + 2 with the slowest exit, and 5 + 3 + 4 with the fastest.
  expect limits.narrow(leg.exit, 12, exit => Leg { ..leg, exit }) == Speeds { low: 2, high: 4 }
  expect limits.narrow(leg.exit, 26, exit => Leg { ..leg, exit }) == Speeds { low: 8, high: 9 }
}
