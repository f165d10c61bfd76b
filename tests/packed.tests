// Some field books pack their digits, and write 0°30' as 0030. That isn't read, and mustn't be
// taken for a number of degrees.

import bearings { Angle, Bearing, Deflection }

test "degrees with more than three digits are refused" {
  expect Angle.parse(each("0030", "00130", "0000", "0030°", "0047-38-52")) fails :not_an_angle
  expect Bearing.parse("N 0030 E") fails :not_an_angle
  expect Deflection.parse("0030 R") fails :not_an_angle
  expect Angle.parse_tolerance("0001°") fails :not_an_angle
}

test "a whole turn or more, or a tolerance with no mark, is refused for that" {
  expect Angle.parse(each("4530", "0360")) fails :whole_turn_or_more
  expect Angle.parse_tolerance("0360°") fails :whole_turn_or_more
  expect Angle.parse_tolerance("0030") fails :tolerance_without_mark
}

test "three digits are whole degrees" {
  expect Angle.parse("030") == Angle(30)
  expect Angle.parse("130") == Angle(130)
  expect "{Bearing.parse("N 047-38-52 E")}" == `N 47°38'52.0" E`
}

test "other units may have more digits" {
  expect Angle.parse_tolerance(`0030"`) == Angle(0, 0, 30)
  expect Angle.parse_tolerance(`1200"`) == Angle(0, 20)
  expect Angle.parse_in("0030", :mils) == Angle(1, 41, 15)
  expect Angle.parse_in("0045.5", :decimal_degrees) == Angle(45, 30)
}

// This starts from the angle that's meant, so it shares no grammar with the readers. The shortest
// packed form, such as 130 for 1°30', can't be told from whole degrees.
test "no angle that's packed into four digits or more is read, by any reader" {
  degrees = each(0..360)
  for minutes in 0..60 {
    for seconds in ["", "00", "59"] {
      for width in 1..=3 {
        packed = "{degrees.zero_pad(width)}{minutes.zero_pad(2)}{seconds}"
        if packed.size < 4 { continue }
        for text in [packed, "{packed}°"] {
          expect Angle.parse(text) fails _
          expect Angle.parse_in(text, :south_azimuth) fails _
          expect Angle.parse_tolerance(text) fails _
          expect Bearing.parse("N {text} E") fails _
          expect Deflection.parse("{text} R") fails _
        }
      }
    }
  }
}
