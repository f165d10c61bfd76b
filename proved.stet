// Laws about several calls: balancing, and then carrying what was balanced. Each makes the calls
// that an importer would, and returns the last direction that it was given.

import ./bearings {
  Angle, Deflection, Hand, Side, Walk, balance, balance_angles, balance_deflections, carry_angles,
  carry_deflections, carry_loop, hand_around, max_angles, required_total_comes_back,
}

pub fn angles_land_on_the_end(
  edit angles: [Angle],
  hand: Hand,
  start: Angle,
  end: Angle,
  tolerance: Angle,
) -> Angle? {
  require angles.size <= max_angles
  claim if succeeds { result == some(end) }

  _ = balance_angles(edit angles, hand, start, end, tolerance)
  var last: Angle? = none
  for working in carry_angles(angles, hand, start) {
    invariant _rest.done == 0 or last == some(_rest.direction)

    last = working.answer
  }

  last
}

pub fn deflections_land_on_the_end(
  edit deflections: [Deflection],
  start: Angle,
  end: Angle,
  tolerance: Angle,
) -> Angle? {
  require deflections.size <= max_angles
  claim if succeeds { result == some(end) }

  _ = balance_deflections(edit deflections, start, end, tolerance)
  var last: Angle? = none
  for working in carry_deflections(deflections, start) {
    invariant _rest.done == 0 or last == some(_rest.direction)

    last = working.answer
  }

  last
}

pub fn loop_checks_on_its_first_leg(
  edit corners: [Angle],
  side: Side,
  walk: Walk,
  first_leg: Angle,
  tolerance: Angle,
) -> Angle? {
  require corners.size <= max_angles
  claim if succeeds { result == some(first_leg) }

  _ = balance(edit corners, side, tolerance)
  var check: Angle? = none
  for leg in carry_loop(corners, side, walk, first_leg) {
    invariant _rest.corners == corners and _rest.first_leg == first_leg
    invariant _rest.hand == hand_around(side, walk)
    invariant _rest.done <= corners.size or check == some(_rest.direction)

    if leg is :check(working) { check = working.answer }
  }

  proof required_total_comes_back(first_leg, corners.size, side, hand_around(side, walk))
  check
}
