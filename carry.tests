fn sum_in(working: Working) -> Text {
  "{working.top} {if working.operation == :addition { "+" } else { "-" }} {working.bottom}"
}

const route_directions = [Angle(5, 20, 10), Angle(335, 25, 55), Angle(0, 0, 7)]

test "an angle to the right is added to the back azimuth" {
  angles = [Angle(195, 20, 10), Angle(150, 5, 45), Angle(204, 34, 12)]
  workings = carry_angles(angles, :right, start: Angle(350)).list()
  expect workings.map(working => working.answer) == route_directions
  expect sum_in(workings[0]) == `170°00'00.0" + 195°20'10.0"`
}

test "an angle to the left is taken from the back azimuth" {
  angles = [Angle(164, 39, 50), Angle(209, 54, 15), Angle(155, 25, 48)]
  workings = carry_angles(angles, :left, start: Angle(350)).list()
  expect workings.map(working => working.answer) == route_directions
  expect sum_in(workings[1]) == `185°20'10.0" - 209°54'15.0"`
}

expect carry_angles([], each(Hand.all), start: Angle(350)).count() == 0

// This starts from the legs, and works out the angles that would be measured between them.
test "the angles between any legs carry back to those legs" (start: Angle, legs: List<Angle>) {
  hand = each(Hand.all)
  angles = List.filled_by(legs.size, at => {
    behind = (if at == 0 { start } else { legs[at - 1] }).in_tenths() + 6_480_000
    clockwise = legs[at].in_tenths() - behind
    Sweep { in_tenths: if hand == :right { clockwise } else { -clockwise } }.wrapped()
  })

  expect carry_angles(angles, hand, start).map(working => working.answer) == legs
}
