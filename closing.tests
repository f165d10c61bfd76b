fn corrections(closing: Closing) -> List<Int> {
  List.filled_by(closing.corner_count, corner => closing.correction(corner).in_tenths)
}

test "the required total depends on the corners and their side" {
  (count, side, degrees) = each(
    (3, Side.interior, 180),
    (3, Side.exterior, 900),
    (4, Side.interior, 360),
    (4, Side.exterior, 1080),
    (12, Side.interior, 1800),
  )

  expect "{Closing.of(List.filled(count, Angle(90)), side).required}" == "{degrees}°00'00.0\""
}

test "an excess is taken off, and the first corners give up the odd tenths" {
  closing = Closing.of([Angle(90), Angle(90), Angle(90), Angle(90, 0, 1)], :interior)
  expect "{closing.measured} {closing.misclosure()}" == `360°00'01.0" 0°00'01.0"`
  expect corrections(closing) == [-3, -3, -2, -2]
}

test "a shortfall is shared out in the same way" {
  closing = Closing.of([Angle(90), Angle(90), Angle(90), Angle(89, 59, 59)], :interior)
  expect "{closing.misclosure()}" == `-0°00'01.0"`
  expect corrections(closing) == [3, 3, 2, 2]
}

test "an error of less than a tenth for each corner goes to the first ones" {
  closing = Closing.of([Angle(90), Angle(90), Angle(90), Angle(90, 0, 0, 2)], :interior)
  expect corrections(closing) == [-1, -1, 0, 0]
}

test "the corrections close any loop, however far out it is" (
  counts: List<AngleInTenths>,
  side: Side,
) {
  if counts.size < 3 { return }
  shares = corrections(Closing.of(counts.map(count => Angle.from_tenths(count)), side))
  half_turns = if side == :interior { counts.size - 2 } else { counts.size + 2 }
  expect counts.sum() + shares.sum() == half_turns * 6_480_000
  expect shares.all(share => 0 <= shares[0].abs() - share.abs() <= 1)
}

test "a loop that's out by a whole turn doesn't close" {
  expect "{Closing.of(List.filled(4, Angle(180)), :interior).misclosure()}" == `360°00'00.0"`
}

expect Closing.of(List.filled(each(0, 1, 2), Angle(0)), :interior) fails :too_few_corners
