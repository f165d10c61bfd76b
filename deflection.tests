test "a deflection prints with its side" {
  expect "{try Deflection.of(Angle(12, 30), :right)}" == `12°30'00.0" R`
  expect "{try Deflection.of(Angle(179, 59, 59, 9), :left)}" == `179°59'59.9" L`
}

test "zero is the same from either side" {
  zero = try Deflection.of(Angle(0), :left)
  expect zero == Deflection.of(Angle(0), :right)
  expect "{zero}" == `0°00'00.0" R`
}

expect Deflection.of(each(Angle(180), Angle(359, 59, 59, 9)), each(Hand.all)) is none
