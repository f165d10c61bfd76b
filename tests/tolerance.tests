// Reads tolerances as an importer does, and balances loops with them.

import bearings { Angle, AngleInTenths, balance }

test "a tolerance of 30 doesn't let a blunder of 20° through" {
  var corners = [Angle(60), Angle(60), Angle(80)]
  expect balance(edit corners, :interior, Angle.parse_tolerance("30")) fails _
  expect corners == [Angle(60), Angle(60), Angle(80)]
}

test "a tolerance of ninety seconds balances a loop that's out by that much" {
  var corners = [Angle(60, 0, 30); 3]
  _ = balance(edit corners, :interior, Angle.parse_tolerance(`90"`))
  expect corners == [Angle(60); 3]
}

// This starts from the size that's meant, so it shares no grammar with the reader.
test "a tolerance in one unit is read at its size with a mark, and refused without one" (
  size: AngleInTenths,
) {
  (unit, marks) =
    each((36_000, ["°", " degrees"]), (600, ["'", " minutes"]), (10, [`"`, " seconds"]))
  count = size / unit
  for mark in marks {
    expect Angle.parse_tolerance("{count}{mark}").in_tenths() == count * unit
  }

  expect Angle.parse_tolerance("{size / 10}.{size % 10}\"").in_tenths() == size
  expect Angle.parse_tolerance("{count}") fails _
}
