expect "{Angle(0)}" == `0°00'00.0"`
expect "{Angle(7, 5, 9, 3)}" == `7°05'09.3"`
expect "{Angle(359, 59, 59, 9)}" == `359°59'59.9"`

test "each field holds its value plus its bias" {
  expect Angle(0).word == 0b010011000_000100_000100_110110
  expect Angle(1, 2, 3, 4).word == 0b010011001_000110_000111_111010
  expect Angle(359, 59, 59, 9).word == 0b111111111_111111_111111_111111
}

test "a part that's out of range is refused" {
  expect Angle.of(359, 59, 59, 9) == Angle(359, 59, 59, 9)
  expect Angle.of(each(-1, 360, Int.max_value())) is none
  expect Angle.of(0, each(-1, 60)) is none
  expect Angle.of(0, 0, each(-1, 60)) is none
  expect Angle.of(0, 0, 0, each(-1, 10)) is none
}

test "an angle gives back its parts" (d: Degrees, m: Minutes, s: Seconds, t: Tenths) {
  angle = Angle(d, m, s, t)
  expect (angle.degrees(), angle.minutes(), angle.seconds(), angle.tenths()) == (d, m, s, t)
  expect angle.in_tenths() == d * 36_000 + m * 600 + s * 10 + t
}

test "angles compare as their counts of tenths do" (a: AngleInTenths, b: AngleInTenths) {
  expect Angle.from_tenths(a).in_tenths() == a
  expect (Angle.from_tenths(a) < Angle.from_tenths(b)) == (a < b)
}
