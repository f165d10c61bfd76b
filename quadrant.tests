test "an azimuth in each quadrant has its bearing" {
  (azimuth, text) = each(
    (Angle(47, 38, 52, 7), `N 47°38'52.7" E`),
    (Angle(133, 25, 12, 2), `S 46°34'47.8" E`),
    (Angle(211, 0, 30), `S 31°00'30.0" W`),
    (Angle(359, 59, 59, 9), `N 0°00'00.1" W`),
    (Angle(0), `N 0°00'00.0" E`),
    (Angle(90), `N 90°00'00.0" E`),
    (Angle(90, 0, 0, 1), `S 89°59'59.9" E`),
    (Angle(180), `S 0°00'00.0" E`),
    (Angle(269, 59, 59, 9), `S 89°59'59.9" W`),
    (Angle(270), `N 90°00'00.0" W`),
  )

  expect "{azimuth.bearing()}" == text
  expect Bearing.parse(text).azimuth() == azimuth
}

test "a cardinal point may be written from either side" {
  (text, degrees) = each(("N0W", 0), ("S90E", 90), ("S0W", 180), ("S90W", 270))
  expect Bearing.parse(text).azimuth() == Angle(degrees)
}

test "bearings are equal only if they're written the same way" {
  (from_north, from_south) = (Bearing.parse("N 90° E"), Bearing.parse("S 90° E"))
  expect from_north != from_south
  expect from_north.azimuth() == from_south.azimuth()
}

test "a bearing that looks as if it had a fraction or a third point has neither" {
  expect "{Bearing.parse("N 47°38'5 E")}" == `N 47°38'05.0" E`
  expect "{Bearing.parse("N.5E")}" == `N 5°00'00.0" E`
  expect "{Bearing.parse("N 47d38m52 SE")}" == `N 47°38'52.0" E`
}

test "a bearing is read however it's written" {
  text = each("S46°34'E", "s 46-34 e", " S. 46 34 E. ", "SOUTH 46 degrees 34 minutes EAST")
  expect Bearing.parse(text) == Bearing.of(:south_east, Angle(46, 34))
}

expect Angle(133, 25, 12, 2).bearing().in_words() == "South 46 degrees 34 minutes 47.8 seconds East"
expect Angle(358, 59).bearing().in_words() == "North 1 degree 1 minute 0.0 seconds West"

test "a bearing just short of a whole degree isn't rounded up to sixty" {
  bearing = Angle(269, 59, 59, 9).bearing()
  expect "{bearing}" == `S 89°59'59.9" W`
  expect bearing.in_words() == "South 89 degrees 59 minutes 59.9 seconds West"
}

test "what isn't a bearing is refused" {
  expect Bearing.parse(each("", "45", "E 45 N", "N 45", "N 45 S", "N 45 ES")) fails :not_a_bearing
  expect Bearing.parse(each("N E", "N -45 E", "N 45.5 E", "N 45 EW")) fails :not_an_angle
  expect Bearing.parse(`N 90°00'00.1" E`) fails :past_ninety_degrees
  expect Bearing.parse("N 44°60' E") fails :sixty_minutes_or_more
}

test "a slip in the angle isn't blamed on the compass points" {
  text = each(`N 45°30'15,5" E`, `N 45°-30'-15 E`, "N45°30mE", "South 45 degs West")
  expect Bearing.parse(text) fails :not_an_angle
}

test "stray text is a slip in the angle only if a compass point ends the bearing" {
  expect Bearing.parse("N 45 x West.") fails :not_an_angle
  expect Bearing.parse(each("N 45 x", "N 45° West. Then")) fails :not_a_bearing
}

expect Bearing.parse("N 91°60' E") fails :sixty_minutes_or_more

test "a printed bearing reads back the same" (count: AngleInTenths) {
  bearing = Angle.from_tenths(count).bearing()
  expect Bearing.parse("{bearing}") == bearing
  expect Bearing.parse(bearing.in_words()) == bearing
}
