fn sum_in(working: Working) -> Text {
  "{working.top} {if working.operation == :addition { "+" } else { "-" }} {working.bottom}"
}

const route_directions = [Angle(5, 20, 10), Angle(335, 25, 55), Angle(0, 0, 7)]

test "an angle to the right is added to the back azimuth" {
  workings = carry_angles(angles_in(to_right), :right, route_start).list()
  expect workings.map(working => working.answer) == route_directions
  expect sum_in(workings[0]) == `170°00'00.0" + 195°20'10.0"`
}

test "an angle to the left is taken from the back azimuth" {
  workings = carry_angles(angles_in(to_left), :left, route_start).list()
  expect workings.map(working => working.answer) == route_directions
  expect sum_in(workings[1]) == `185°20'10.0" - 209°54'15.0"`
}

expect carry_angles([], each(Hand.all), start: Angle(350)).count() == 0

// This starts from the legs, and works out the angles that would be measured between them.
test "the angles between any legs carry back to those legs" (start: Angle, legs: List<Angle>) {
  hand = each(Hand.all)
  angles = List.filled_by(legs.size, at => {
    behind = (if at == 0 { start } else { legs[at - 1] }).in_tenths() + 6_480_000
    clockwise = legs[at].in_tenths() - behind
    Sweep { in_tenths: if hand == :right { clockwise } else { -clockwise } }.wrapped()
  })

  expect carry_angles(angles, hand, start).map(working => working.answer) == legs
}

const balanced_corners = [
  Angle(92, 14, 34, 7),
  Angle(131, 23, 40, 7),
  Angle(97, 12, 56, 8),
  Angle(89, 2, 58, 8),
  Angle(130, 5, 49),
]

const first_leg = Angle(47, 38, 52, 7)

fn bearings_around(corners: [Angle], side: Side, walk: Walk) -> List<Text> {
  carry_loop(corners, side, walk, first_leg).map(leg => "{leg.direction().bearing()}")
}

test "a loop's legs depend on the way it was walked, and not on the side that was measured" {
  (side, corners) = each(
    (Side.interior, copy balanced_corners[..]),
    (Side.exterior, balanced_corners.map(corner => Angle(0).minus(corner))),
  )

  expect bearings_around(corners, side, :counterclockwise) == [
    `N 47°38'52.7" E`,
    `N 0°57'26.6" W`,
    `N 83°44'29.8" W`,
    `S 5°18'29.0" W`,
    `S 44°35'42.0" E`,
    `N 47°38'52.7" E`,
  ]

  expect bearings_around(corners, side, :clockwise) == [
    `N 47°38'52.7" E`,
    `S 83°44'48.0" E`,
    `S 0°57'44.8" E`,
    `S 89°59'16.4" W`,
    `N 40°06'32.6" W`,
    `N 47°38'52.7" E`,
  ]
}

test "a loop's check passes whichever walk is given" {
  (walk, degrees) =
    each((Walk.clockwise, [0, 120, 240, 0]), (Walk.counterclockwise, [0, 240, 120, 0]))
  legs = carry_loop(List.filled(3, Angle(60)), :interior, walk, Angle(0))
  expect legs.map(leg => leg.direction()) == degrees.map(count => Angle(count))
}

test "the check of an unbalanced loop is out by its misclosure" {
  corners = ["92-14-37", "131-23-43", "97-12-59", "89-03-01", "130-05-51.2"].map(Angle.parse)
  expect bearings_around(corners, :interior, :counterclockwise).last() == `N 47°39'03.9" E`
}

test "each carried leg has its working, and the check goes through the first corner" {
  legs = carry_loop([Angle(90), Angle(60), Angle(30)], :interior, :clockwise, Angle(10))
  lines = legs.map(leg => match leg {
    :first(direction) => "first {direction}"
    :carried(working) => "carried {sum_in(working)}"
    :check(working) => "check {sum_in(working)}"
  })

  expect lines == [
    `first 10°00'00.0"`,
    `carried 190°00'00.0" - 60°00'00.0"`,
    `carried 310°00'00.0" - 30°00'00.0"`,
    `check 100°00'00.0" - 90°00'00.0"`,
  ]
}

test "a loop needs three corners to be carried" {
  corners = balanced_corners[..each(0, 1, 2)]
  expect carry_loop(corners, :interior, :clockwise, first_leg) fails :too_few_corners
}

test "a right deflection is added to the arriving azimuth, and a left one is taken from it" {
  workings = carry_deflections(deflections_in(deflected), route_start).list()
  expect workings.map(working => working.answer) == route_directions
  expect sum_in(workings[0]) == `350°00'00.0" + 15°20'10.0"`
  expect sum_in(workings[1]) == `5°20'10.0" - 29°54'15.0"`
}

test "a deflection of zero is added" {
  working = Angle(10).deflected(try Deflection.of(Angle(0), :left))
  expect sum_in(working) == `10°00'00.0" + 0°00'00.0"`
}

expect carry_deflections([], start: Angle(350)).count() == 0

test "a deflection leads where an angle to the right of 180° more does" (
  start: Angle,
  deflections: List<Deflection>,
) {
  angles = deflections.map(deflection => Angle.from_tenths(6_480_000 + deflection.in_tenths))
  expect carry_deflections(deflections, start).map(working => working.answer)
    == carry_angles(angles, :right, start).map(working => working.answer)
}
