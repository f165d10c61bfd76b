// How far a loop or a traverse is from closing. A station is a place where an angle was measured,
// so a loop's stations are its corners.

part of bearings

// The angle check of a loop or a traverse: what its measurements add up to, and what they should.
// For a traverse, corner_count is the number of stations.
pub type Closing {
  pub readonly corner_count: Size,
  pub readonly measured: Sweep,
  pub readonly required: Sweep,
}
  claim 1 <= @corner_count <= max_angles
  claim (@measured.in_tenths - @required.in_tenths).abs() <= @corner_count * tenths_per_turn

Closing is Equal

// The closing error, which is positive if the corners, angles or deflections add up to too much.
pub fn Closing.misclosure(self) -> Sweep {
  claim result.in_tenths == @measured.in_tenths - @required.in_tenths
  claim never allocates

  Sweep { in_tenths: @measured.in_tenths - @required.in_tenths }
}

fn Closing.is_within(self, tolerance: Angle) -> Bool {
  @misclosure().in_tenths.abs() <= tolerance.in_tenths()
}

// What to add at a loop's corner or a traverse's station, counting from 0. Each gets an equal share
// of the misclosure, with the opposite sign, and the tenths that are left over go to the first
// ones. For a deflection, a positive correction is to the right.
pub fn Closing.correction(self, corner: Int) -> Sweep {
  require 0 <= corner < @corner_count
  claim result.in_tenths == share_of(@misclosure().in_tenths, @corner_count, corner)
  claim never allocates

  Shares(self).of(corner)
}

// A station's correction. If the error's tenths are numbered from 0 and dealt out in turn, it
// gets those whose number leaves its own as the remainder.
pub spec fn share_of(error: Int, corner_count: Int, corner: Int) -> Int {
  opaque

  require corner_count > 0

  -error.sign() * (error.abs() - corner).ceil_div(corner_count)
}

// Someone who applies the corrections by hand closes the loop or traverse exactly, and evenly.
pub proof fn corrections_close_the_loop(closing: Closing) {
  spec error = closing.misclosure().in_tenths
  spec count = closing.corner_count

  claim range_list(0, count).sum(corner => closing.correction(corner).in_tenths) == -error by {
    first_corrections(closing, count)
  }

  claim every i in 0..count {
    every j in 0..count {
      closing.correction(i).in_tenths - closing.correction(j).in_tenths <= 1
    }
  }

  claim every i in 0..count {
    min(-error, 0) <= closing.correction(i).in_tenths <= max(-error, 0)
  }
}

proof fn first_corrections(closing: Closing, count: Int) {
  require 0 <= count <= closing.corner_count

  claim range_list(0, count).sum(corner => closing.correction(corner).in_tenths)
    == Shares(closing).total_of_first(count)

  if count > 0 { first_corrections(closing, count - 1) }
}

// Which side of the loop its corners were measured on.
pub type Side = interior | exterior

// Checks a loop, and changes nothing.
pub fn Closing.of(corners: [Angle], side: Side) -> Closing fails LoopError {
  require corners.size <= max_angles
  claim if corners.size < 3 { fails :too_few_corners } else { succeeds }
  claim if succeeds {
    result.corner_count == corners.size
      and result.measured.in_tenths == tenths_in(corners)
      and result.required.in_tenths == required_tenths(corners.size, side)
  }

  claim never allocates

  if corners.size < 3 { fail :too_few_corners }
  half_turns = match side {
    :interior => corners.size - 2
    :exterior => corners.size + 2
  }

  required = Sweep { in_tenths: half_turns * tenths_per_half_turn }
  Closing { corner_count: corners.size, measured: Sweep.total(corners), required }
}

// A walk around a loop turns through 360°, and each corner is 180° less or more its share of that.
pub spec fn required_tenths(corner_count: Int, side: Side) -> Int {
  degrees = corner_count * 180 + if side == :interior { -360 } else { 360 }
  degrees * 60 * 60 * 10
}

// Checks a traverse of angles to the right or to the left, and changes nothing. `start` is the
// direction that arrives at its first station, and `end` is the known one that leaves its last.
pub fn Closing.of_angles(angles: [Angle], hand: Hand, start: Angle, end: Angle) -> Closing
    fails TraverseError {
  require angles.size <= max_angles
  claim if angles.size == 0 { fails :no_stations } else { succeeds }
  claim if succeeds {
    result.corner_count == angles.size
      and result.measured.in_tenths == tenths_in(angles)
      and result.misclosure().in_tenths == error_in_angles(angles, hand, start, end)
      and direction_after(start, angles.size, result.required.in_tenths, hand) == end.in_tenths()
  }

  claim if succeeds {
    every total: Int {
      if direction_after(start, angles.size, total, hand) == end.in_tenths() {
        is_best_total(result, total)
      }
    }
  }

  claim never allocates

  // Angles of 0° would just reverse the direction at each station.
  unturned = if angles.size % 2 == 0 { start } else { start.reversed() }
  needed = match hand {
    :right => end.minus(unturned)
    :left => unturned.minus(end)
  }

  prove unturned.in_tenths() == direction_after(start, angles.size, 0, hand)
  prove every total: Int {
    (direction_after(start, angles.size, total, hand) == end.in_tenths())
      == (total.floor_mod(12_960_000) == needed.in_tenths())
  } by {
    overshoots_by_excess(start, angles.size, total, hand, end, needed)
  }

  proof overshoots_by_excess(start, angles.size, tenths_in(angles), hand, end, needed)
  Closing.nearest(angles.size, Sweep.total(angles), needed)
}

// Angles overshoot the end by as much as their total exceeds the needed one, but for whole turns.
proof fn overshoots_by_excess(
  start: Angle,
  count: Int,
  total: Int,
  hand: Hand,
  end: Angle,
  needed: Angle,
) {
  spec unturned = direction_after(start, count, 0, hand)
  spec gap = end.in_tenths() - unturned
  spec clockwise = direction_after(start, count, total, hand) - end.in_tenths()

  require needed.in_tenths() == (if hand == :right { gap } else { -gap }).floor_mod(12_960_000)

  claim (clockwise == 0) == (total.floor_mod(12_960_000) == needed.in_tenths())
  claim short_way_around(if hand == :right { clockwise } else { -clockwise })
    == short_way_around(total - needed.in_tenths())

  spec rest = total.floor_mod(12_960_000)
  prove direction_after(start, count, total, hand)
    == (unturned + if hand == :right { rest } else { -rest }).floor_mod(12_960_000)
  prove short_way_around(total - needed.in_tenths()) == short_way_around(rest - needed.in_tenths())
}

// Checks a traverse of deflections, in which the left ones count as negative. For a loop, give its
// start as the end too.
pub fn Closing.of_deflections(deflections: [Deflection], start: Angle, end: Angle) -> Closing
    fails TraverseError {
  require deflections.size <= max_angles
  claim if deflections.size == 0 { fails :no_stations } else { succeeds }
  claim if succeeds { result.corner_count == deflections.size }
  claim if succeeds {
    result.measured.in_tenths == tenths_deflected(deflections)
      and result.misclosure().in_tenths == error_in_deflections(deflections, start, end)
      and direction_deflected(start, result.required.in_tenths) == end.in_tenths()
  }

  claim if succeeds {
    every total: Int {
      if direction_deflected(start, total) == end.in_tenths() { is_best_total(result, total) }
    }
  }

  claim never allocates

  var total = 0
  for at, deflection in deflections {
    invariant total == tenths_deflected(deflections[..at]) and total.abs() <= at * tenths_per_turn

    total += deflection.in_tenths
  }

  Closing.nearest(deflections.size, Sweep { in_tenths: total }, needed: end.minus(start))
}

// Any total that wraps to the needed angle closes the traverse, so the nearest one is required.
fn Closing.nearest(count: Size, measured: Sweep, needed: Angle) -> Closing fails TraverseError {
  proved require count <= max_angles and measured.in_tenths.abs() <= count * tenths_per_turn
  claim if count == 0 { fails :no_stations } else { succeeds }
  claim if succeeds {
    result.corner_count == count
      and result.measured == measured
      and result.required.wrapped() == needed
      and result.misclosure().in_tenths == short_way_around(measured.in_tenths - needed.in_tenths())
  }

  claim if succeeds {
    every total: Int {
      if total.floor_mod(12_960_000) == needed.in_tenths() { is_best_total(result, total) }
    }
  }

  if count == 0 { fail :no_stations }

  // An excess of exactly 180° stays positive, which picks the smaller total.
  excess: Int = measured.wrapped().minus(needed).in_tenths()
  misclosure = if excess <= tenths_per_half_turn { excess } else { excess - tenths_per_turn }
  required = Sweep { in_tenths: measured.in_tenths - misclosure }
  Closing { corner_count: count, measured, required }
}

// Whether the required total is nearer to the measured one than this is, or as near and no larger.
pub spec fn is_best_total(closing: Closing, other: Int) -> Bool {
  distance = (closing.measured.in_tenths - closing.required.in_tenths).abs()
  other_distance = (closing.measured.in_tenths - other).abs()
  distance < other_distance or (distance == other_distance and closing.required.in_tenths <= other)
}

// A misclosure is how far the carried direction overshoots the end, in the sense that it's turned.
pub spec fn error_in_angles(angles: [Angle], hand: Hand, start: Angle, end: Angle) -> Int {
  clockwise = direction_after(start, angles.size, tenths_in(angles), hand) - end.in_tenths()
  short_way_around(if hand == :right { clockwise } else { -clockwise })
}

pub spec fn error_in_deflections(deflections: [Deflection], start: Angle, end: Angle) -> Int {
  short_way_around(direction_deflected(start, tenths_deflected(deflections)) - end.in_tenths())
}
