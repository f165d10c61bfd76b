// The misclosure that the loop is refused for. Its corners have to be left as they were.
fn misclosure_refused(measured: [Angle], tolerance: Str) -> Text {
  var corners = copy measured
  limit = Angle.parse_tolerance(tolerance)
  _ = balance(edit corners, :interior, limit) catch :outside_tolerance(misclosure) {
    expect corners == measured
    return "{misclosure}"
  }

  "it was balanced"
}

test "a tolerance of 30 doesn't let a blunder of 20° through" {
  corners = [Angle(60), Angle(60), Angle(80)]
  expect misclosure_refused(corners, "30") fails :tolerance_without_mark
  expect misclosure_refused(corners, `30"`) == `20°00'00.0"`
}

test "a tolerance of ninety seconds balances a loop that's out by that much" {
  var corners = [Angle(60, 0, 30); 3]
  expect misclosure_refused(corners, `89.9"`) == `0°01'30.0"`
  _ = balance(edit corners, :interior, Angle.parse_tolerance(`90"`))
  expect corners == [Angle(60); 3]
}

test "a tolerance's first number needs a mark, and an angle's doesn't" {
  text = each("30", "0-00-30", `1 30"`, "30.5", "400")
  expect Angle.parse_tolerance(text) fails :tolerance_without_mark
  expect Angle.parse("30") == Angle(30)
}

test "a tolerance is read in the units that were typed" {
  (text, tolerance) = each(
    (`30"`, Angle(0, 0, 30)),
    ("30 sec", Angle(0, 0, 30)),
    ("30 seconds", Angle(0, 0, 30)),
    ("30°", Angle(30)),
    (`90"`, Angle(0, 1, 30)),
    (`1'30"`, Angle(0, 1, 30)),
    (`3600.5"`, Angle(1, 0, 0, 5)),
    ("75'", Angle(1, 15)),
    (`1295999.9"`, Angle(359, 59, 59, 9)),
  )

  expect Angle.parse_tolerance(text) == tolerance
}

test "only a lone number is carried, and only below a whole turn" {
  expect Angle.parse_tolerance(each(`1296000"`, "21600'", "360°")) fails :whole_turn_or_more
  expect Angle.parse_tolerance(`1'90"`) fails :sixty_seconds_or_more
  expect Angle.parse_tolerance(`75'10"`) fails :sixty_minutes_or_more
  expect Angle.parse_tolerance(`90.25"`) fails :finer_than_a_tenth
  expect Angle.parse_tolerance(each("1.5'", "", `-30"`, `90"x`, "75',")) fails :not_an_angle
  expect Angle.parse(`90"`) fails :sixty_seconds_or_more
}

test "a tolerance's later numbers go by their place" {
  expect Angle.parse_tolerance("0°30") == Angle(0, 30)
  expect Angle.parse_tolerance("1'30") == Angle(0, 1, 30)
}

// Its size is judged before its fraction.
expect Angle.parse_tolerance(`1296000.25"`) fails :whole_turn_or_more

// Only a bearing may have a comma and a compass point.
expect Angle.parse_tolerance(`30", E`) fails :not_an_angle
