test "an angle is read however it's written" {
  text = each(
    `47°38'52.7"`,
    `  047° 38' 52.70"  `,
    "47°38′52.7\u{2033}",
    "47º38’52.7”",
    "47°38'52.7''",
    "47°38'52.7",
    "47-38-52.7",
    "47:38:52.7",
    `47°,38',52.7"`,
    "47°, 38', 52.7",
    "47 38 52.7",
    "47 Degrees, 38 minutes, 52.7 SECONDS",
  )

  expect Angle.parse(text) == Angle(47, 38, 52, 7)
}

test "parts may be left out" {
  expect Angle.parse(each("47", "47°")) == Angle(47)
  expect Angle.parse(each("47-38", "47°38'", "47°38")) == Angle(47, 38)
  expect Angle.parse(`47°52"`) == Angle(47, 0, 52)
  expect Angle.parse(`1'30"`) == Angle(0, 1, 30)
  expect Angle.parse(`30"`) == Angle(0, 0, 30)
}

test "a part that's too large is refused, and not carried" {
  expect Angle.parse(each("360", "99999999999999999999999°")) fails :whole_turn_or_more
  expect Angle.parse(each("12°60'", "90'")) fails :sixty_minutes_or_more
  expect Angle.parse(`12°59'60.0"`) fails :sixty_seconds_or_more
  expect Angle.parse(each("12-59-59.95", "12-59-59.9001")) fails :finer_than_a_tenth
}

test "an angle with two slips is refused for the one that's found first" {
  expect Angle.parse("400°60'") fails :whole_turn_or_more
  expect Angle.parse(each("0030°60'", "400.5°", "12°60.5'")) fails :not_an_angle
  expect Angle.parse(`12°60'60"`) fails :sixty_minutes_or_more
  expect Angle.parse(`12°59'60.25"`) fails :sixty_seconds_or_more
}

test "text with no clear meaning is refused" {
  expect Angle.parse(each("", " ", "°", "north", "-12", "+12", "12x", "12°°")) fails :not_an_angle
  expect Angle.parse(each("45.30", "12°30.5'", "1-2-3.", "1-2-.5", "1-2-3,5")) fails :not_an_angle
  expect Angle.parse(each("12-", "12--30", "12°-30", "12°,", "1-2-3-4")) fails :not_an_angle
  expect Angle.parse(each("30'12°", "12°13°", `12 15"`, `5"6'`)) fails :not_an_angle
}

test "a decimal comma after a mark doesn't begin the next part" {
  expect Angle.parse(each("47°38',5", "47°,5")) fails :not_an_angle
  expect Bearing.parse("N 47°38',5 E") fails :not_an_angle
}

test "a printed angle reads back the same" (count: AngleInTenths) {
  angle = Angle.from_tenths(count)
  expect Angle.parse("{angle}") == angle
}
