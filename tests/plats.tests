// The forms that plats and deeds use, and the slips that look like them.

import bearings { Angle, Bearing }

test "a bearing is read as a plat or a deed writes it" {
  text = each(
    "N47d38m52sE",
    `N47D38'52"E`,
    "N 47 deg 38 min 52 sec E",
    "N. 47 deg. 38 min. 52 sec. E.",
    "N 47°38’52’’ E",
  )

  expect "{Bearing.parse(text)}" == `N 47°38'52.0" E`
}

test "a number may not touch an abbreviation's period" {
  expect Angle.parse(each("47 deg.5", `47 deg 38 min.5"`, "47 deg.38 min")) fails :not_an_angle
}

test "m is a mark only after d, and s only after m" {
  text = each("38m", "47°38m", "47d52s", "47deg38m", "47d38min52s", "47d38'52s", "47-38m")
  expect Angle.parse(text) fails :not_an_angle
  expect Angle.parse_tolerance(each("30s", "5m")) fails :tolerance_without_mark
  expect Bearing.parse(each("N 45 SE", "N 45d30 SE")) fails :not_an_angle
}

test "the parts that letters mark have their usual limits" {
  expect Angle.parse("47d60m") fails :sixty_minutes_or_more
  expect Bearing.parse("N 90d0m1s E") fails :past_ninety_degrees
}
