// The forms that plats and deeds use, and the slips that look like them.

import bearings { Angle, Bearing }

test "a bearing is read as a plat or a deed writes it" {
  text = each("N 47 deg 38 min 52 sec E", "N. 47 deg. 38 min. 52 sec. E.", "N 47°38’52’’ E")

  expect "{Bearing.parse(text)}" == `N 47°38'52.0" E`
}

test "a number may not touch an abbreviation's period" {
  expect Angle.parse(each("47 deg.5", `47 deg 38 min.5"`, "47 deg.38 min")) fails :not_an_angle
}
