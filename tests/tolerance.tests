// Reads and works out tolerances as an importer does, and balances loops with them.

import bearings { Angle, AngleInTenths, ToleranceError, balance, tolerance_for }

// The misclosure that the loop is refused for. Its corners have to be left as they were.
fn misclosure_refused(measured: [Angle], tolerance: Str) -> Text {
  var corners = copy measured
  limit = Angle.parse_tolerance(tolerance)
  _ = balance(edit corners, :interior, limit) catch :outside_tolerance(misclosure) {
    expect corners == measured
    return "{misclosure}"
  }

  "it was balanced"
}

test "a tolerance of 30 doesn't let a blunder of 20° through" {
  corners = [Angle(60), Angle(60), Angle(80)]
  expect misclosure_refused(corners, "30") fails :tolerance_without_mark
  expect misclosure_refused(corners, `30"`) == `20°00'00.0"`
}

test "a tolerance of ninety seconds balances a loop that's out by that much" {
  var corners = [Angle(60, 0, 30); 3]
  expect misclosure_refused(corners, `89.9"`) == `0°01'30.0"`
  _ = balance(edit corners, :interior, Angle.parse_tolerance(`90"`))
  expect corners == [Angle(60); 3]
}

test "a tolerance's first number needs a mark, and an angle's doesn't" {
  text = each("30", "0-00-30", `1 30"`, "30.5", "400")
  expect Angle.parse_tolerance(text) fails :tolerance_without_mark
  expect Angle.parse("30") == Angle(30)
}

test "a tolerance is read in the units that were typed" {
  (text, tolerance) = each(
    (`30"`, Angle(0, 0, 30)),
    ("30 sec", Angle(0, 0, 30)),
    ("30 seconds", Angle(0, 0, 30)),
    ("30°", Angle(30)),
    (`90"`, Angle(0, 1, 30)),
    (`1'30"`, Angle(0, 1, 30)),
    (`3600.5"`, Angle(1, 0, 0, 5)),
    ("75'", Angle(1, 15)),
    (`1295999.9"`, Angle(359, 59, 59, 9)),
  )

  expect Angle.parse_tolerance(text) == tolerance
}

test "only a lone number is carried, and only below a whole turn" {
  expect Angle.parse_tolerance(each(`1296000"`, "21600'", "360°")) fails :whole_turn_or_more
  expect Angle.parse_tolerance(`1'90"`) fails :sixty_seconds_or_more
  expect Angle.parse_tolerance(`75'10"`) fails :sixty_minutes_or_more
  expect Angle.parse_tolerance(`90.25"`) fails :finer_than_a_tenth
  expect Angle.parse_tolerance(each("1.5'", "", `-30"`, `90"x`, "75',")) fails :not_an_angle
  expect Angle.parse(`90"`) fails :sixty_seconds_or_more
}

test "a tolerance's later numbers go by their place" {
  expect Angle.parse_tolerance("0°30") == Angle(0, 30)
  expect Angle.parse_tolerance("1'30") == Angle(0, 1, 30)
}

// Its size is judged before its fraction.
expect Angle.parse_tolerance(`1296000.25"`) fails :whole_turn_or_more

// Only a bearing may have a comma and a compass point.
expect Angle.parse_tolerance(`30", E`) fails :not_an_angle

// This starts from the size that's meant, so it shares no grammar with the reader.
test "a tolerance in one unit is read at its size with a mark, and refused without one" (
  size: AngleInTenths,
) {
  (unit, marks) =
    each((36_000, ["°", " degrees"]), (600, ["'", " minutes"]), (10, [`"`, " seconds"]))
  count = size / unit
  for mark in marks {
    expect Angle.parse_tolerance("{count}{mark}").in_tenths() == count * unit
  }

  expect Angle.parse_tolerance("{size / 10}.{size % 10}\"").in_tenths() == size
  expect Angle.parse_tolerance("{count}") fails :tolerance_without_mark
}

test "a tolerance grows with the square root of the stations, and is rounded down" {
  (count, k, tolerance) = each(
    (1, Angle(359, 59, 59, 9), Angle(359, 59, 59, 9)),
    (5, Angle(0, 0, 10), Angle(0, 0, 22, 3)),
    (9, Angle(0, 0, 10), Angle(0, 0, 30)),
    (2, Angle(0, 0, 30), Angle(0, 0, 42, 4)),
    (129_599, Angle(1), Angle(359, 59, 54, 9)),
    (12_960_000 * 12_960_000 - 1, Angle(0, 0, 0, 1), Angle(359, 59, 59, 9)),
    (Int.max_value(), Angle(0), Angle(0)),
  )

  expect tolerance_for(count, k) == tolerance
}

test "a tolerance needs a station, and can't grow to a whole turn" {
  expect tolerance_for(each(0, -1, Int.min_value()), Angle(1)) fails :no_stations
  expect tolerance_for(each(129_600, Int.max_value()), Angle(1)) fails :whole_turn_or_more
  expect ToleranceError.all.map(reason => "{reason}")
    == ["a tolerance needs at least one station", "a tolerance must be less than a whole turn"]
}

test "five corners may be out by as much as their tolerance has grown" {
  tolerance = tolerance_for(5, k: Angle(0, 0, 10))
  var corners = [Angle(108), Angle(108), Angle(108), Angle(108), Angle(108, 0, 22, 4)]
  expect balance(edit corners, :interior, tolerance) fails :outside_tolerance(_)
  corners[4] = Angle(108, 0, 22, 3)
  expect "{balance(edit corners, :interior, tolerance).misclosure()}" == `0°00'22.3"`
}
