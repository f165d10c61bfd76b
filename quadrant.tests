test "an azimuth in each quadrant has its bearing" {
  (azimuth, text) = each(
    (Angle(47, 38, 52, 7), `N 47°38'52.7" E`),
    (Angle(133, 25, 12, 2), `S 46°34'47.8" E`),
    (Angle(211, 0, 30), `S 31°00'30.0" W`),
    (Angle(359, 59, 59, 9), `N 0°00'00.1" W`),
    (Angle(0), `N 0°00'00.0" E`),
    (Angle(90), `N 90°00'00.0" E`),
    (Angle(90, 0, 0, 1), `S 89°59'59.9" E`),
    (Angle(180), `S 0°00'00.0" E`),
    (Angle(269, 59, 59, 9), `S 89°59'59.9" W`),
    (Angle(270), `N 90°00'00.0" W`),
  )

  expect "{azimuth.bearing()}" == text
  expect Bearing.parse(text).azimuth() == azimuth
}

test "bearings are equal only if they're written the same way" {
  (from_north, from_south) = (Bearing.parse("N 90° E"), Bearing.parse("S 90° E"))
  expect from_north != from_south
  expect from_north.azimuth() == from_south.azimuth()
}
