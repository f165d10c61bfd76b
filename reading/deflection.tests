test "a deflection is an angle and then its side" {
  text = each("12°30' R", "12-30-00r", "12d30m Rt.", "12 degrees 30 minutes RIGHT")
  expect "{Deflection.parse(text)}" == `12°30'00.0" R`
  expect "{Deflection.parse(`179°59'59.9" Lt`)}" == `179°59'59.9" L`
  expect Deflection.parse("0 L") == Deflection.parse("0 R")
  expect "{Deflection.parse("0 L")}" == `0°00'00.0" R`
}

test "a deflection's refusal names what's wrong" {
  expect Deflection.parse(
    each("12°30'", "R 12°30'", "12°30' E", "12° R.", "")
  ) fails :deflection_without_side
  expect Deflection.parse(each("180° R", "359° L")) fails :half_turn_or_more
  expect Deflection.parse("400° R") fails :whole_turn_or_more
  expect Deflection.parse("12°60' L") fails :sixty_minutes_or_more
  expect Deflection.parse(
    each("-12°30' R", "12°30' RL", "12°, R", "12°, E R", "R")
  ) fails :not_an_angle
}

test "a deflection with two slips is refused for its side, then its angle, and then its size" {
  expect Deflection.parse("400 degR") fails :deflection_without_side
  expect Deflection.parse("200°60' L") fails :sixty_minutes_or_more
}

// Only a bearing may have a comma and a compass point.
expect Deflection.parse("45°, E L") fails :not_an_angle

test "a side that touches a word isn't a side" {
  text = each(
    "12 degr",
    "12 degL",
    "12 degrt",
    "12 degreesR",
    "12 deg 30 minr",
    "12 deg 30 min 5 secleft",
  )

  expect Deflection.parse(text) fails :deflection_without_side
}

test "a side may touch a mark's period, a number, a symbol or a mark of one letter" {
  text = each("12 deg R", "12 deg.R", "12°R", "12R", "12dR")
  expect "{Deflection.parse(text)}" == `12°00'00.0" R`
  expect "{Deflection.parse("12d30mL")}" == `12°30'00.0" L`
}

expect Angle.parse("12°30' R") fails :not_an_angle

test "a printed deflection reads back the same" (deflection: Deflection) {
  expect Deflection.parse("{deflection}") == deflection
}
