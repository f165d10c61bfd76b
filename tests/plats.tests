// The forms that plats and deeds use, and the slips that look like them.

import bearings { Angle, Bearing, Notation }

test "a bearing is read as a plat or a deed writes it" {
  text = each(
    `N 47°-38'-52" E`,
    "N47d38m52sE",
    `N47D38'52"E`,
    "N 47 deg 38 min 52 sec E",
    "N. 47 deg. 38 min. 52 sec. E.",
    "North 47 degrees 38 minutes and 52 seconds East",
    "North 47 degrees, 38 minutes, and 52 seconds, East",
    "N 47°38’52’’ E",
  )

  expect "{Bearing.parse(text)}" == `N 47°38'52.0" E`
}

test "a number may not touch an abbreviation's period" {
  expect Angle.parse(each("47 deg.5", `47 deg 38 min.5"`, "47 deg.38 min")) fails :not_an_angle
}

test "m is a mark only after d, and s only after m" {
  text = each("38m", "47°38m", "47d52s", "47deg38m", "47d38min52s", "47d38'52s", "47-38m")
  expect Angle.parse(text) fails :not_an_angle
  expect Angle.parse_tolerance(each("30s", "5m")) fails :tolerance_without_mark
  expect Bearing.parse(each("N 45 SE", "N 45d30 SE")) fails :not_an_angle
}

test "the parts that letters mark have their usual limits" {
  expect Angle.parse("47d60m") fails :sixty_minutes_or_more
  expect Bearing.parse("N 90d0m1s E") fails :past_ninety_degrees
}

test "a dash after a mark needs a marked number next" {
  expect Angle.parse(each("47°-38", "47°-", "47° -38'", "47°,-38'")) fails :not_an_angle
  expect Bearing.parse("N 45°- E") fails :not_an_angle
}

test "the parts on both sides of an and need their marks" {
  expect Angle.parse_tolerance(each(`1' and 30"`, `1', AND 30"`)) == Angle(0, 1, 30)
  expect Angle.parse(each(`47-38 and 52"`, "47° and 38", "47° and", "47°,")) fails :not_an_angle
}

test "a comma before east or west has to come straight after a mark" {
  expect Bearing.parse("North 45 degrees, East") == Bearing.of(:north_east, Angle(45))
  expect Bearing.parse("s45d30m,w") == Bearing.of(:south_west, Angle(45, 30))
  text = each("N 45, E", "N 45°30, E", "N 45° , E", "N 45°,, E", "N 45°, and E")
  expect Bearing.parse(text) fails :not_an_angle
  expect Angle.parse("45°, E") fails :not_an_angle
}

test "a cardinal point may be named after Due" {
  (text, degrees, written) = each(
    ("Due North", 0, "N 0° E"),
    ("due east", 90, "N 90° E"),
    ("DUE SOUTH", 180, "S 0° E"),
    ("Due West", 270, "N 90° W"),
    (" Due\u{a0} West\u{a0}", 270, "N 90° W"),
  )

  expect Angle.parse_in(text, each(Notation.quadrant, :words)) == Angle(degrees)
  expect Bearing.parse(text) == Bearing.parse(written)
  expect Angle.parse(text) fails :not_an_angle
}

test "a cardinal point needs both of its words, and nothing else" {
  text = each("Due", "Due North East", "Due North 5", "Due N", "DueNorth", "Due N 45 E", "East")
  expect Bearing.parse(text) fails :not_a_bearing
  expect Bearing.parse("North") fails :not_an_angle
}

test "a bearing may end a deed's sentence" {
  (text, azimuth) = each(
    ("North 45 degrees West.", Angle(315)),
    ("N 45° West.", Angle(315)),
    ("South 12 degrees 30 minutes, East.", Angle(167, 30)),
    ("Due South.", Angle(180)),
  )

  expect Angle.parse_in(text, each(Notation.quadrant, :words)) == azimuth
}

test "only one period may follow a compass word, straight after the last one" {
  notation = each(Notation.quadrant, :words)
  for ending in ["..", " .", ".5", ","] {
    for bearing in ["North 45 degrees West", "Due North"] {
      expect Angle.parse_in("{bearing}{ending}", notation) fails :not_a_bearing
    }
  }

  expect Angle.parse_in("N 45° W..", notation) fails :not_a_bearing
  expect Angle.parse_in(each("North. 45° W", "North."), notation) fails :not_an_angle
}
