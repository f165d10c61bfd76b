// Reads tolerances as an importer does, and balances loops with them.

import bearings { Angle, balance }

test "a tolerance of 30 doesn't let a blunder of 20° through" {
  var corners = [Angle(60), Angle(60), Angle(80)]
  expect balance(edit corners, :interior, Angle.parse_tolerance("30")) fails _
  expect corners == [Angle(60), Angle(60), Angle(80)]
}

test "a tolerance of ninety seconds balances a loop that's out by that much" {
  var corners = [Angle(60, 0, 30); 3]
  _ = balance(edit corners, :interior, Angle.parse_tolerance(`90"`))
  expect corners == [Angle(60); 3]
}
