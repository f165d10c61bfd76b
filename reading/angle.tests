// Examples of degrees, minutes and seconds. Where a rule holds for the angle of a bearing, a
// deflection or a tolerance too, it's tested here.

test "an angle is read however it's written" {
  text = each(
    `47°38'52.7"`,
    `  047° 38' 52.70"  `,
    "47°38′52.7\u{2033}",
    "47º38’52.7”",
    "47°38'52.7''",
    "47°38'52.7",
    "47-38-52.7",
    "47:38:52.7",
    `47°,38',52.7"`,
    "47°, 38', 52.7",
    "47 38 52.7",
    "47 Degrees, 38 minutes, 52.7 SECONDS",
  )

  expect Angle.parse(text) == Angle(47, 38, 52, 7)
}

test "parts may be left out" {
  expect Angle.parse(each("47", "47°")) == Angle(47)
  expect Angle.parse(each("47-38", "47°38'", "47°38")) == Angle(47, 38)
  expect Angle.parse(`47°52"`) == Angle(47, 0, 52)
  expect Angle.parse(`1'30"`) == Angle(0, 1, 30)
  expect Angle.parse(`30"`) == Angle(0, 0, 30)
}

test "a part that's too large is refused, and not carried" {
  expect Angle.parse(each("360", "99999999999999999999999°")) fails :whole_turn_or_more
  expect Angle.parse(each("12°60'", "90'")) fails :sixty_minutes_or_more
  expect Angle.parse(`12°59'60.0"`) fails :sixty_seconds_or_more
  expect Angle.parse(each("12-59-59.95", "12-59-59.9001")) fails :finer_than_a_tenth
}

test "an angle with two slips is refused for the one that's found first" {
  expect Angle.parse("400°60'") fails :whole_turn_or_more
  expect Angle.parse(each("0030°60'", "400.5°", "12°60.5'")) fails :not_an_angle
  expect Angle.parse(`12°60'60"`) fails :sixty_minutes_or_more
  expect Angle.parse(`12°59'60.25"`) fails :sixty_seconds_or_more
}

test "text with no clear meaning is refused" {
  expect Angle.parse(each("", " ", "°", "north", "-12", "+12", "12x", "12°°")) fails :not_an_angle
  expect Angle.parse(each("45.30", "12°30.5'", "1-2-3.", "1-2-.5", "1-2-3,5")) fails :not_an_angle
  expect Angle.parse(each("12-", "12--30", "12°-30", "12°,", "1-2-3-4")) fails :not_an_angle
  expect Angle.parse(each("30'12°", "12°13°", `12 15"`, `5"6'`)) fails :not_an_angle
}

test "a decimal comma after a mark doesn't begin the next part" {
  expect Angle.parse(each("47°38',5", "47°,5")) fails :not_an_angle
  expect Bearing.parse("N 47°38',5 E") fails :not_an_angle
}

test "a number may not touch an abbreviation's period" {
  expect Angle.parse(each("47 deg.5", `47 deg 38 min.5"`, "47 deg.38 min")) fails :not_an_angle
}

test "m is a mark only after d, and s only after m" {
  text = each("38m", "47°38m", "47d52s", "47deg38m", "47d38min52s", "47d38'52s", "47-38m")
  expect Angle.parse(text) fails :not_an_angle
  expect Angle.parse_tolerance(each("30s", "5m")) fails :tolerance_without_mark
  expect Bearing.parse(each("N 45 SE", "N 45d30 SE")) fails :not_an_angle
}

test "the parts that letters mark have their usual limits" {
  expect Angle.parse("47d60m") fails :sixty_minutes_or_more
  expect Bearing.parse("N 90d0m1s E") fails :past_ninety_degrees
}

test "a dash after a mark needs a marked number next" {
  expect Angle.parse(each("47°-38", "47°-", "47° -38'", "47°,-38'")) fails :not_an_angle
  expect Bearing.parse("N 45°- E") fails :not_an_angle
}

test "the parts on both sides of an and need their marks" {
  expect Angle.parse_tolerance(each(`1' and 30"`, `1', AND 30"`)) == Angle(0, 1, 30)
  expect Angle.parse(each(`47-38 and 52"`, "47° and 38", "47° and", "47°,")) fails :not_an_angle
}

test "degrees with more than three digits are refused" {
  expect Angle.parse(each("0030", "00130", "0000", "0030°", "0047-38-52")) fails :not_an_angle
  expect Bearing.parse("N 0030 E") fails :not_an_angle
  expect Deflection.parse("0030 R") fails :not_an_angle
  expect Angle.parse_tolerance("0001°") fails :not_an_angle
}

test "a whole turn or more, or a tolerance with no mark, is refused for that" {
  expect Angle.parse(each("4530", "0360")) fails :whole_turn_or_more
  expect Angle.parse_tolerance("0360°") fails :whole_turn_or_more
  expect Angle.parse_tolerance("0030") fails :tolerance_without_mark
}

test "three digits are whole degrees" {
  expect Angle.parse("030") == Angle(30)
  expect Angle.parse("130") == Angle(130)
  expect "{Bearing.parse("N 047-38-52 E")}" == `N 47°38'52.0" E`
}

test "other units may have more digits" {
  expect Angle.parse_tolerance(`0030"`) == Angle(0, 0, 30)
  expect Angle.parse_tolerance(`1200"`) == Angle(0, 20)
  expect Angle.parse_in("0030", :mils) == Angle(1, 41, 15)
  expect Angle.parse_in("0045.5", :decimal_degrees) == Angle(45, 30)
}

test "a printed angle reads back the same" (count: AngleInTenths) {
  angle = Angle.from_tenths(count)
  expect Angle.parse("{angle}") == angle
}
