test "an angle prints to the nearest second or minute" {
  (angle, to_second, to_minute) = each(
    (Angle(47, 38, 52, 7), `47°38'53"`, "47°39'"),
    (Angle(7, 5, 9, 3), `7°05'09"`, "7°05'"),
    (Angle(90), `90°00'00"`, "90°00'"),
  )

  expect angle.text_to_nearest(:second) == to_second
  expect angle.text_to_nearest(:minute) == to_minute
}

test "an angle is still exact after it's printed rounded" {
  angle = Angle(47, 38, 52, 7)
  _ = angle.text_to_nearest(each(Precision.all))
  expect "{angle}" == `47°38'52.7"`
}

test "a tie goes to the even second or minute" {
  expect Angle(10, 20, 30, 5).text_to_nearest(:second) == `10°20'30"`
  expect Angle(10, 20, 31, 5).text_to_nearest(:second) == `10°20'32"`
  expect Angle(10, 20, 30).text_to_nearest(:minute) == "10°20'"
  expect Angle(10, 20, 30, 1).text_to_nearest(:minute) == "10°21'"
  expect Angle(10, 21, 30).text_to_nearest(:minute) == "10°22'"
}

test "minutes are rounded from the exact angle, and not from its rounded seconds" {
  expect Angle(10, 21, 29, 5).text_to_nearest(:second) == `10°21'30"`
  expect Angle(10, 21, 29, 5).text_to_nearest(:minute) == "10°21'"
}

test "rounding up carries, and doesn't wrap" {
  (angle, to_second, to_minute) = each(
    (Angle(10, 20, 59, 5), `10°21'00"`, "10°21'"),
    (Angle(10, 59, 30), `10°59'30"`, "11°00'"),
    (Angle(10, 59, 59, 5), `11°00'00"`, "11°00'"),
    (Angle(359, 59, 29, 9), `359°59'30"`, "359°59'"),
    (Angle(359, 59, 59, 7), `360°00'00"`, "360°00'"),
  )

  expect angle.text_to_nearest(:second) == to_second
  expect angle.text_to_nearest(:minute) == to_minute
}

test "a rounded total or correction has a sign, unless it rounds to zero" {
  (in_tenths, to_second, to_minute) = each(
    (540 * 36_000 + 112, `540°00'11"`, "540°00'"),
    (-Angle(19, 20, 48).in_tenths(), `-19°20'48"`, "-19°21'"),
    (-25, `-0°00'02"`, "0°00'"),
    (-35, `-0°00'04"`, "0°00'"),
    (-4, `0°00'00"`, "0°00'"),
    (-5, `0°00'00"`, "0°00'"),
    (-300, `-0°00'30"`, "0°00'"),
    (-301, `-0°00'30"`, "-0°01'"),
    (Int.max_value(), `256204778801521°33'01"`, "256204778801521°33'"),
    (Int.min_value(), `-256204778801521°33'01"`, "-256204778801521°33'"),
  )

  expect Sweep { in_tenths }.text_to_nearest(:second) == to_second
  expect Sweep { in_tenths }.text_to_nearest(:minute) == to_minute
}
