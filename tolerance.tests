test "a tolerance grows with the square root of the stations, and is rounded down" {
  (count, k, tolerance) = each(
    (1, Angle(359, 59, 59, 9), Angle(359, 59, 59, 9)),
    (5, Angle(0, 0, 10), Angle(0, 0, 22, 3)),
    (9, Angle(0, 0, 10), Angle(0, 0, 30)),
    (2, Angle(0, 0, 30), Angle(0, 0, 42, 4)),
    (129_599, Angle(1), Angle(359, 59, 54, 9)),
    (12_960_000 * 12_960_000 - 1, Angle(0, 0, 0, 1), Angle(359, 59, 59, 9)),
    (Int.max_value(), Angle(0), Angle(0)),
  )

  expect tolerance_for(count, k) == tolerance
}

test "a tolerance needs a station, and can't grow to a whole turn" {
  expect tolerance_for(each(0, -1, Int.min_value()), Angle(1)) fails :no_stations
  expect tolerance_for(each(129_600, Int.max_value()), Angle(1)) fails :whole_turn_or_more
  expect ToleranceError.all.map(reason => "{reason}")
    == ["a tolerance needs at least one station", "a tolerance must be less than a whole turn"]
}

test "five corners may be out by as much as their tolerance has grown" {
  tolerance = tolerance_for(5, k: Angle(0, 0, 10))
  var corners = [Angle(108), Angle(108), Angle(108), Angle(108), Angle(108, 0, 22, 4)]
  expect balance(edit corners, :interior, tolerance) fails :outside_tolerance(_)
  corners[4] = Angle(108, 0, 22, 3)
  expect "{balance(edit corners, :interior, tolerance).misclosure()}" == `0°00'22.3"`
}
