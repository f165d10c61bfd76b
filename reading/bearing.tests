test "a bearing is read however it's written" {
  text = each("S46°34'E", "s 46-34 e", " S. 46 34 E. ", "SOUTH 46 degrees 34 minutes EAST")
  expect Bearing.parse(text) == Bearing.of(:south_east, Angle(46, 34))
}

test "a bearing is read as a plat or a deed writes it" {
  text = each(
    `N 47°-38'-52" E`,
    "N47d38m52sE",
    `N47D38'52"E`,
    "N 47 deg 38 min 52 sec E",
    "N. 47 deg. 38 min. 52 sec. E.",
    "North 47 degrees 38 minutes and 52 seconds East",
    "North 47 degrees, 38 minutes, and 52 seconds, East",
    "N 47°38’52’’ E",
  )

  expect "{Bearing.parse(text)}" == `N 47°38'52.0" E`
}

test "a bearing that looks as if it had a fraction or a third point has neither" {
  expect "{Bearing.parse("N 47°38'5 E")}" == `N 47°38'05.0" E`
  expect "{Bearing.parse("N.5E")}" == `N 5°00'00.0" E`
  expect "{Bearing.parse("N 47d38m52 SE")}" == `N 47°38'52.0" E`
}

test "a cardinal point may be written from either side" {
  (text, degrees) = each(("N0W", 0), ("S90E", 90), ("S0W", 180), ("S90W", 270))
  expect Bearing.parse(text).azimuth() == Angle(degrees)
}

test "a cardinal point may be named after Due" {
  (text, degrees, written) = each(
    ("Due North", 0, "N 0° E"),
    ("due east", 90, "N 90° E"),
    ("DUE SOUTH", 180, "S 0° E"),
    ("Due West", 270, "N 90° W"),
    (" Due\u{a0} West\u{a0}", 270, "N 90° W"),
  )

  expect Angle.parse_in(text, each(Notation.quadrant, :words)) == Angle(degrees)
  expect Bearing.parse(text) == Bearing.parse(written)
  expect Angle.parse(text) fails :not_an_angle
}

test "a cardinal point needs both of its words, and nothing else" {
  text = each("Due", "Due North East", "Due North 5", "Due N", "DueNorth", "Due N 45 E", "East")
  expect Bearing.parse(text) fails :not_a_bearing
  expect Bearing.parse("North") fails :not_an_angle
}

test "a comma before east or west has to come straight after a mark" {
  expect Bearing.parse("North 45 degrees, East") == Bearing.of(:north_east, Angle(45))
  expect Bearing.parse("s45d30m,w") == Bearing.of(:south_west, Angle(45, 30))
  text = each("N 45, E", "N 45°30, E", "N 45° , E", "N 45°,, E", "N 45°, and E")
  expect Bearing.parse(text) fails :not_an_angle
  expect Angle.parse("45°, E") fails :not_an_angle
}

test "a bearing may end a deed's sentence" {
  (text, azimuth) = each(
    ("North 45 degrees West.", Angle(315)),
    ("N 45° West.", Angle(315)),
    ("South 12 degrees 30 minutes, East.", Angle(167, 30)),
    ("Due South.", Angle(180)),
  )

  expect Angle.parse_in(text, each(Notation.quadrant, :words)) == azimuth
}

test "only one period may follow a compass word, straight after the last one" {
  notation = each(Notation.quadrant, :words)
  for ending in ["..", " .", ".5", ","] {
    for bearing in ["North 45 degrees West", "Due North"] {
      expect Angle.parse_in("{bearing}{ending}", notation) fails :not_a_bearing
    }
  }

  expect Angle.parse_in("N 45° W..", notation) fails :not_a_bearing
  expect Angle.parse_in(each("North. 45° W", "North."), notation) fails :not_an_angle
}

// A compass point may touch a word.
expect "{Bearing.parse("N45degE")}" == `N 45°00'00.0" E`

test "what isn't a bearing is refused" {
  expect Bearing.parse(each("", "45", "E 45 N", "N 45", "N 45 S", "N 45 ES")) fails :not_a_bearing
  expect Bearing.parse(each("N E", "N -45 E", "N 45.5 E", "N 45 EW")) fails :not_an_angle
  expect Bearing.parse(`N 90°00'00.1" E`) fails :past_ninety_degrees
  expect Bearing.parse("N 44°60' E") fails :sixty_minutes_or_more
}

test "a slip in the angle isn't blamed on the compass points" {
  text = each(`N 45°30'15,5" E`, `N 45°-30'-15 E`, "N45°30mE", "South 45 degs West")
  expect Bearing.parse(text) fails :not_an_angle
}

test "stray text is a slip in the angle only if a compass point ends the bearing" {
  expect Bearing.parse("N 45 x West.") fails :not_an_angle
  expect Bearing.parse(each("N 45 x", "N 45° West. Then")) fails :not_a_bearing
}

expect Bearing.parse("N 91°60' E") fails :sixty_minutes_or_more

test "a printed bearing reads back the same" (count: AngleInTenths) {
  bearing = Angle.from_tenths(count).bearing()
  expect Bearing.parse("{bearing}") == bearing
  expect Bearing.parse(bearing.in_words()) == bearing
}
