fn corrections(closing: Closing) -> List<Int> {
  List.filled_by(closing.corner_count, corner => closing.correction(corner).in_tenths)
}

test "the required total depends on the corners and their side" {
  (count, side, degrees) = each(
    (3, Side.interior, 180),
    (3, Side.exterior, 900),
    (4, Side.interior, 360),
    (4, Side.exterior, 1080),
    (12, Side.interior, 1800),
  )

  expect "{Closing.of(List.filled(count, Angle(90)), side).required}" == "{degrees}°00'00.0\""
}

test "an excess is taken off, and the first corners give up the odd tenths" {
  closing = Closing.of([Angle(90), Angle(90), Angle(90), Angle(90, 0, 1)], :interior)
  expect "{closing.measured} {closing.misclosure()}" == `360°00'01.0" 0°00'01.0"`
  expect corrections(closing) == [-3, -3, -2, -2]
}

test "a shortfall is shared out in the same way" {
  closing = Closing.of([Angle(90), Angle(90), Angle(90), Angle(89, 59, 59)], :interior)
  expect "{closing.misclosure()}" == `-0°00'01.0"`
  expect corrections(closing) == [3, 3, 2, 2]
}

test "an error of less than a tenth for each corner goes to the first ones" {
  closing = Closing.of([Angle(90), Angle(90), Angle(90), Angle(90, 0, 0, 2)], :interior)
  expect corrections(closing) == [-1, -1, 0, 0]
}

test "the corrections close any loop, however far out it is" (
  counts: List<AngleInTenths>,
  side: Side,
) {
  if counts.size < 3 { return }
  shares = corrections(Closing.of(counts.map(count => Angle.from_tenths(count)), side))
  half_turns = if side == :interior { counts.size - 2 } else { counts.size + 2 }
  expect counts.sum() + shares.sum() == half_turns * 6_480_000
  expect shares.all(share => 0 <= shares[0].abs() - share.abs() <= 1)
}

test "a loop that's out by a whole turn doesn't close" {
  expect "{Closing.of(List.filled(4, Angle(180)), :interior).misclosure()}" == `360°00'00.0"`
}

expect Closing.of(List.filled(each(0, 1, 2), Angle(0)), :interior) fails :too_few_corners

fn figures(closing: Closing) -> Text {
  "{closing.measured} - {closing.required} = {closing.misclosure()}"
}

test "a route's misclosure has the sign of the way that its angles were turned" {
  expect figures(Closing.of_angles(angles_in(to_right), :right, route_start, route_end))
    == `550°00'07.0" - 549°59'57.0" = 0°00'10.0"`

  expect figures(Closing.of_angles(angles_in(to_left), :left, route_start, route_end))
    == `529°59'53.0" - 530°00'03.0" = -0°00'10.0"`

  expect figures(Closing.of_deflections(deflections_in(deflected), route_start, route_end))
    == `10°00'07.0" - 9°59'57.0" = 0°00'10.0"`
}

test "left deflections count as negative" {
  route = deflections_in(["0-00-02 R", "30 L", "10-00-10 R"])
  expect figures(Closing.of_deflections(route, start: Angle(90), end: Angle(70)))
    == `-19°59'48.0" - -20°00'00.0" = 0°00'12.0"`

  triangle = deflections_in(["120-00-01 L", "120-00-02 L", "120-00-03 L"])
  expect figures(Closing.of_deflections(triangle, start: Angle(10), end: Angle(10)))
    == `-360°00'06.0" - -360°00'00.0" = -0°00'06.0"`
}

test "of two totals that are equally near, the smaller is required" {
  end = Angle(180, 0, 7)
  expect figures(Closing.of_angles(angles_in(to_right), :right, route_start, end))
    == `550°00'07.0" - 370°00'07.0" = 180°00'00.0"`

  expect figures(Closing.of_angles(angles_in(to_left), :left, route_start, end))
    == `529°59'53.0" - 349°59'53.0" = 180°00'00.0"`

  expect figures(Closing.of_deflections(deflections_in(deflected), route_start, end))
    == `10°00'07.0" - -169°59'53.0" = 180°00'00.0"`

  expect figures(Closing.of_angles(angles_in(to_right), :right, route_start, Angle(180, 0, 6, 9)))
    == `550°00'07.0" - 730°00'06.9" = -179°59'59.9"`
}

test "a traverse needs a station" {
  expect Closing.of_angles([], each(Hand.all), route_start, route_start) fails :no_stations
  expect Closing.of_deflections([], route_start, route_start) fails :no_stations
}
