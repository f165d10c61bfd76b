test "a tenth carries through every column" {
  tenth = Angle(0, 0, 0, 1)
  expect Angle(89, 59, 59, 9).plus(tenth) == Angle(90)
  expect Angle(90).minus(tenth) == Angle(89, 59, 59, 9)
}

test "sums and differences wrap around through north" {
  last = Angle(359, 59, 59, 9)
  expect last.plus(Angle(0, 0, 0, 1)) == Angle(0)
  expect last.plus(last) == Angle(359, 59, 59, 8)
  expect Angle(0).minus(last) == Angle(0, 0, 0, 1)
  expect Angle(10).minus(Angle(350, 30)) == Angle(19, 30)
}

expect Angle(47, 38, 52, 7).plus(Angle(85, 46, 19, 5)) == Angle(133, 25, 12, 2)
expect Angle(133, 25, 12, 2).minus(Angle(85, 46, 19, 5)) == Angle(47, 38, 52, 7)
expect Angle(45, 30).reversed() == Angle(225, 30)
expect Angle(180).reversed() == Angle(0)

test "packed arithmetic agrees with counting tenths" (a: AngleInTenths, b: AngleInTenths) {
  turn = 360 * 60 * 60 * 10
  expect Angle.from_tenths(a).plus(Angle.from_tenths(b)) == Angle.from_tenths((a + b) % turn)
  expect Angle.from_tenths(a).minus(Angle.from_tenths(b))
    == Angle.from_tenths((a - b + turn) % turn)
}
