fn corrections(closing: Closing) -> List<Int> {
  List.filled_by(closing.corner_count, corner => closing.correction(corner).in_tenths)
}

test "the required total depends on the corners and their side" {
  (count, side, degrees) = each(
    (3, Side.interior, 180),
    (3, Side.exterior, 900),
    (4, Side.interior, 360),
    (4, Side.exterior, 1080),
    (12, Side.interior, 1800),
  )

  expect "{Closing.of(List.filled(count, Angle(90)), side).required}" == "{degrees}°00'00.0\""
}

test "an excess is taken off, and the first corners give up the odd tenths" {
  closing = Closing.of([Angle(90), Angle(90), Angle(90), Angle(90, 0, 1)], :interior)
  expect "{closing.measured} {closing.misclosure()}" == `360°00'01.0" 0°00'01.0"`
  expect corrections(closing) == [-3, -3, -2, -2]
}

test "a shortfall is shared out in the same way" {
  closing = Closing.of([Angle(90), Angle(90), Angle(90), Angle(89, 59, 59)], :interior)
  expect "{closing.misclosure()}" == `-0°00'01.0"`
  expect corrections(closing) == [3, 3, 2, 2]
}

test "a loop that's out by a whole turn doesn't close" {
  expect "{Closing.of(List.filled(4, Angle(180)), :interior).misclosure()}" == `360°00'00.0"`
}

expect Closing.of(List.filled(each(0, 1, 2), Angle(0)), :interior) fails :too_few_corners
