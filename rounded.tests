test "an angle prints to the nearest second or minute" {
  (angle, to_second, to_minute) = each(
    (Angle(47, 38, 52, 7), `47°38'53"`, "47°39'"),
    (Angle(7, 5, 9, 3), `7°05'09"`, "7°05'"),
    (Angle(90), `90°00'00"`, "90°00'"),
  )

  expect angle.text_to_nearest(:second) == to_second
  expect angle.text_to_nearest(:minute) == to_minute
}

test "an angle is still exact after it's printed rounded" {
  angle = Angle(47, 38, 52, 7)
  _ = angle.text_to_nearest(each(Precision.all))
  expect "{angle}" == `47°38'52.7"`
}

test "a tie goes to the even second or minute" {
  expect Angle(10, 20, 30, 5).text_to_nearest(:second) == `10°20'30"`
  expect Angle(10, 20, 31, 5).text_to_nearest(:second) == `10°20'32"`
  expect Angle(10, 20, 30).text_to_nearest(:minute) == "10°20'"
  expect Angle(10, 20, 30, 1).text_to_nearest(:minute) == "10°21'"
  expect Angle(10, 21, 30).text_to_nearest(:minute) == "10°22'"
}

test "minutes are rounded from the exact angle, and not from its rounded seconds" {
  expect Angle(10, 21, 29, 5).text_to_nearest(:second) == `10°21'30"`
  expect Angle(10, 21, 29, 5).text_to_nearest(:minute) == "10°21'"
}

test "rounding up carries, and doesn't wrap" {
  (angle, to_second, to_minute) = each(
    (Angle(10, 20, 59, 5), `10°21'00"`, "10°21'"),
    (Angle(10, 59, 30), `10°59'30"`, "11°00'"),
    (Angle(10, 59, 59, 5), `11°00'00"`, "11°00'"),
    (Angle(359, 59, 29, 9), `359°59'30"`, "359°59'"),
    (Angle(359, 59, 59, 7), `360°00'00"`, "360°00'"),
  )

  expect angle.text_to_nearest(:second) == to_second
  expect angle.text_to_nearest(:minute) == to_minute
}

test "an azimuth that rounds up to a whole turn is 0°, and can be typed back in" {
  (azimuth, precision, text) = each(
    (Angle(359, 59, 59, 7), Precision.second, `0°00'00"`),
    (Angle(359, 59, 59, 5), Precision.second, `0°00'00"`),
    (Angle(359, 59, 59, 4), Precision.second, `359°59'59"`),
    (Angle(359, 59, 57), Precision.minute, "0°00'"),
    (Angle(359, 59, 30), Precision.minute, "0°00'"),
    (Angle(359, 59, 29, 9), Precision.minute, "359°59'"),
  )

  expect azimuth.azimuth_text_to_nearest(precision) == text
  expect Angle.parse_in(text, :azimuth) succeeds
}

test "an azimuth from south wraps at south" {
  direction = Angle(179, 59, 59, 7)
  expect direction.azimuth_text_to_nearest(:second) == `180°00'00"`
  expect direction.reversed().azimuth_text_to_nearest(:second) == `0°00'00"`
}

test "a total or a bearing just short of a whole turn doesn't wrap" {
  angle = Angle(359, 59, 59, 7)
  expect Sweep.total([angle]).text_to_nearest(:second) == `360°00'00"`
  expect angle.bearing().text_to_nearest(:second) == `N 0°00'00" W`
}

test "a rounded total or correction has a sign, unless it rounds to zero" {
  (in_tenths, to_second, to_minute) = each(
    (540 * 36_000 + 112, `540°00'11"`, "540°00'"),
    (-Angle(19, 20, 48).in_tenths(), `-19°20'48"`, "-19°21'"),
    (-25, `-0°00'02"`, "0°00'"),
    (-35, `-0°00'04"`, "0°00'"),
    (-4, `0°00'00"`, "0°00'"),
    (-5, `0°00'00"`, "0°00'"),
    (-300, `-0°00'30"`, "0°00'"),
    (-301, `-0°00'30"`, "-0°01'"),
    (Int.max_value(), `256204778801521°33'01"`, "256204778801521°33'"),
    (Int.min_value(), `-256204778801521°33'01"`, "-256204778801521°33'"),
  )

  expect Sweep { in_tenths }.text_to_nearest(:second) == to_second
  expect Sweep { in_tenths }.text_to_nearest(:minute) == to_minute
}

test "a rounded bearing keeps its two compass points" {
  (exact, to_second, to_minute) = each(
    (`S 46°34'47.8" E`, `S 46°34'48" E`, "S 46°35' E"),
    (`N 0°00'00.3" W`, `N 0°00'00" W`, "N 0°00' W"),
    (`S 89°59'59.9" W`, `S 90°00'00" W`, "S 90°00' W"),
    (`S 10°20'30.5" E`, `S 10°20'30" E`, "S 10°21' E"),
    (`N 10°20'30.0" E`, `N 10°20'30" E`, "N 10°20' E"),
  )

  expect Bearing.parse(exact).text_to_nearest(:second) == to_second
  expect Bearing.parse(exact).text_to_nearest(:minute) == to_minute
}

test "a rounded bearing in words has one of any unit in the singular" {
  (exact, precision, words) = each(
    (`S 46°34'47.8" E`, Precision.second, "South 46 degrees 34 minutes 48 seconds East"),
    (`S 46°34'47.8" E`, :minute, "South 46 degrees 35 minutes East"),
    (`N 1°01'01.2" W`, :second, "North 1 degree 1 minute 1 second West"),
    (`N 1°01'01.2" W`, :minute, "North 1 degree 1 minute West"),
    ("S 12° W", :second, "South 12 degrees 0 minutes 0 seconds West"),
    ("S 12° W", :minute, "South 12 degrees 0 minutes West"),
    (`N 0°59'59.5" E`, :second, "North 1 degree 0 minutes 0 seconds East"),
    (`N 1°59'30.0" E`, :minute, "North 2 degrees 0 minutes East"),
  )

  expect Bearing.parse(exact).in_words_to_nearest(precision) == words
}

test "a rounded bearing is read back in its quadrant, within half a unit" (bearing: Bearing) {
  (precision, half) = each((Precision.second, 5), (:minute, 300))
  read_back = Bearing.parse(bearing.text_to_nearest(precision))
  expect Bearing.parse(bearing.in_words_to_nearest(precision)) == read_back
  expect read_back.quadrant == bearing.quadrant
  expect (read_back.angle.in_tenths() - bearing.angle.in_tenths()).abs() <= half
}

test "a rounded deflection keeps its side, unless it rounds to zero" {
  (exact, to_second, to_minute) = each(
    (`29°54'18.3" L`, `29°54'18" L`, "29°54' L"),
    (`15°20'06.6" R`, `15°20'07" R`, "15°20' R"),
    (`0°00'02.0" L`, `0°00'02" L`, "0°00' R"),
    (`0°00'00.5" L`, `0°00'00" R`, "0°00' R"),
    (`10°20'31.5" L`, `10°20'32" L`, "10°21' L"),
    (`10°20'30.0" L`, `10°20'30" L`, "10°20' L"),
    (`179°59'59.7" L`, `180°00'00" L`, "180°00' L"),
  )

  expect Deflection.parse(exact).text_to_nearest(:second) == to_second
  expect Deflection.parse(exact).text_to_nearest(:minute) == to_minute
}
