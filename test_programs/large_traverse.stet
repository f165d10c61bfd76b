// Balances and carries a million stations in the built program. Each is a tenth of a second off
// straight ahead, so the totals have more than 32 bits.

import bearings {
  Angle, Deflection, Hand, balance, balance_angles, balance_deflections, carry_angles,
  carry_deflections, carry_loop,
}

const size = 1_000_000
const north = Angle(0)
const tolerance = Angle(30)

fn do_angles_close(hand: Hand) -> Bool {
  var angles = List.filled(size, Angle(180, 0, 0, 1))
  closing = balance_angles(edit angles, hand, north, north, tolerance)
  "{closing.misclosure()}" == `27°46'40.0"`
    and angles.all(angle => angle == Angle(180))
    and carry_angles(angles, hand, north).map(leg => leg.answer) == List.filled(size, north)
}

fn do_deflections_close() -> Bool {
  var route = List.filled(size, Deflection.parse(`0.1" L`))
  closing = balance_deflections(edit route, north, north, tolerance)
  "{closing.misclosure()}" == `-27°46'40.0"`
    and route.all(deflection => deflection.in_tenths == 0)
    and carry_deflections(route, north).map(leg => leg.answer) == List.filled(size, north)
}

fn does_loop_close() -> Bool {
  var corners = List.filled(size, Angle(179, 59, 58, 8))
  _ = balance(edit corners, :interior, tolerance)
  legs = carry_loop(corners, :interior, :clockwise, north).list()
  legs.size == size + 1 and legs[size] is :check(working) and working.answer == north
}

fn main() -> u8 {
  checks = [
    ("angles to the right", do_angles_close(:right)),
    ("angles to the left", do_angles_close(:left)),
    ("deflections", do_deflections_close()),
    ("a loop's corners", does_loop_close()),
  ]

  for (name, has_closed) in checks {
    if not has_closed { Console.print("{name} didn't close as they should") }
  }

  u8(checks.any(((_, has_closed)) => not has_closed))
}
