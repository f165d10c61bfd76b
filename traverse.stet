// Checks and balances a traverse between known lines. `start` is the direction that arrives at its
// first station, and `end` is the known direction that leaves its last.

part of bearings

// Corrects angles to the right or to the left in place, so that they carry from the start to the
// end. It follows the rules of `balance`, and a refusal changes no angle.
pub fn balance_angles(
  edit angles: [Angle],
  hand: Hand,
  start: Angle,
  end: Angle,
  tolerance: Angle,
) -> Closing fails TraverseError {
  require angles.size <= max_angles
  spec measured = old angles
  spec error = error_in_angles(measured, hand, start, end)

  // The traverse closes exactly, and the error is shared as evenly as it can be.
  claim if succeeds {
    direction_after(start, angles.size, tenths_in(angles), hand) == end.in_tenths()
  }

  claim if succeeds {
    every i in 0..angles.size {
      every j in 0..angles.size { moved(measured, angles, i) - moved(measured, angles, j) <= 1 }
    }
  }

  // What's reported is what was done.
  claim if succeeds { result.corner_count == angles.size }
  claim if succeeds {
    result == Closing.of_angles(measured, hand, start, end)
      and result.required.in_tenths == tenths_in(angles)
      and every i in 0..angles.size { moved(measured, angles, i) == result.correction(i).in_tenths }
  }

  // A bad traverse is refused, and each refusal's reason and figure are true.
  claim (fails :no_stations) == (angles.size == 0)
  claim (fails :outside_tolerance(_)) == (angles.size > 0 and error.abs() > tolerance.in_tenths())
  claim if fails :outside_tolerance(misclosure) { misclosure.in_tenths == error }
  claim if fails :station_out_of_range(at) { at < angles.size }
  claim if fails :station_out_of_range(at) {
    not can_take_share(measured, error, at)
      and every i in 0..at { can_take_share(measured, error, i) }
  }

  claim if fails { angles == measured }
  claim never allocates

  closing = Closing.of_angles(angles, hand, start, end)
  if not closing.is_within(tolerance) { fail :outside_tolerance(closing.misclosure()) }
  shares = closing.shares()
  if shares.first_to_wrap(angles) is some(at) { fail :station_out_of_range(at) }
  shares.correct(edit angles)
  closing
}

// Does for deflections what balance_angles does for angles. A correction is to the right if it's
// positive, and may change a deflection's side. For a loop, give its start as the end too.
pub fn balance_deflections(
  edit deflections: [Deflection],
  start: Angle,
  end: Angle,
  tolerance: Angle,
) -> Closing fails TraverseError {
  require deflections.size <= max_angles
  spec measured = old deflections
  spec count = deflections.size
  spec error = error_in_deflections(measured, start, end)

  // The traverse closes exactly, and the error is shared as evenly as it can be.
  claim if succeeds {
    direction_deflected(start, tenths_deflected(deflections)) == end.in_tenths()
  }

  claim if succeeds {
    every i in 0..count {
      every j in 0..count {
        swung(measured, deflections, i) - swung(measured, deflections, j) <= 1
      }
    }
  }

  // What's reported is what was done.
  claim if succeeds { result.corner_count == deflections.size }
  claim if succeeds {
    result == Closing.of_deflections(measured, start, end)
      and result.required.in_tenths == tenths_deflected(deflections)
      and every i in 0..count {
        swung(measured, deflections, i) == result.correction(i).in_tenths
      }
  }

  // A bad traverse is refused, and each refusal's reason and figure are true.
  claim (fails :no_stations) == (deflections.size == 0)
  claim (fails :outside_tolerance(_)) == (count > 0 and error.abs() > tolerance.in_tenths())
  claim if fails :outside_tolerance(misclosure) { misclosure.in_tenths == error }
  claim if fails :station_out_of_range(at) { at < deflections.size }
  claim if fails :station_out_of_range(at) {
    not can_swing_by_share(measured, error, at)
      and every i in 0..at { can_swing_by_share(measured, error, i) }
  }

  claim if fails { deflections == measured }
  claim never allocates

  closing = Closing.of_deflections(deflections, start, end)
  if not closing.is_within(tolerance) { fail :outside_tolerance(closing.misclosure()) }
  shares = closing.shares()
  if shares.first_to_reverse(deflections) is some(at) { fail :station_out_of_range(at) }

  // A helper would need a clause about every station. As a `require` that costs an importer one
  // more pass, and as a `proved require` it stops one that says `must not panic` from releasing.
  for at in 0..deflections.size {
    // The total has moved by the corrections that have been made so far.
    invariant tenths_deflected(deflections)
      == tenths_deflected(measured) + shares.total_of_first(at)

    deflections[at] = Deflection { in_tenths: deflections[at].in_tenths + shares.of(at).in_tenths }
  }

  closing
}

spec fn swung(before: [Deflection], after: [Deflection], station: Int) -> Int {
  after[station].in_tenths - before[station].in_tenths
}

spec fn can_swing_by_share(deflections: [Deflection], error: Int, station: Int) -> Bool {
  (deflections[station].in_tenths + share_of(error, deflections.size, station)).abs() < 6_480_000
}

spec fn stays_a_deflection(deflection: Deflection, correction: Sweep) -> Bool {
  (deflection.in_tenths + correction.in_tenths).abs() < tenths_per_half_turn
}

// The first deflection that its correction would take to 180° or more.
fn Shares.first_to_reverse(self, deflections: [Deflection]) -> Size? {
  proved require @larger.in_tenths.abs() < tenths_per_turn
    and @smaller.in_tenths.abs() < tenths_per_turn
  claim if result is some(at) { at < deflections.size }
  claim if result is some(at) { not stays_a_deflection(deflections[at], @of(at)) }
  claim every i in 0..(result else deflections.size) { stays_a_deflection(deflections[i], @of(i)) }

  for at, deflection in deflections {
    if (deflection.in_tenths + @of(at).in_tenths).abs() >= tenths_per_half_turn { return at }
  }

  none
}

spec fn Shares.total_of_first(self, count: Int) -> Int {
  larger_count = min(count, @larger_count)
  larger_count * @larger.in_tenths + (count - larger_count) * @smaller.in_tenths
}

// Checks a traverse of angles to the right or to the left, and changes nothing.
pub fn Closing.of_angles(angles: [Angle], hand: Hand, start: Angle, end: Angle) -> Closing
    fails TraverseError {
  require angles.size <= max_angles
  claim if angles.size == 0 { fails :no_stations } else { succeeds }
  claim if succeeds {
    result.corner_count == angles.size
      and result.measured.in_tenths == tenths_in(angles)
      and result.misclosure().in_tenths == error_in_angles(angles, hand, start, end)
      and direction_after(start, angles.size, result.required.in_tenths, hand) == end.in_tenths()
  }

  claim if succeeds {
    every total: Int {
      if direction_after(start, angles.size, total, hand) == end.in_tenths() {
        is_best_total(result, total)
      }
    }
  }

  claim never allocates

  // Angles of 0° would just reverse the direction at each station.
  unturned = if angles.size % 2 == 0 { start } else { start.reversed() }
  needed = match hand {
    :right => end.minus(unturned)
    :left => unturned.minus(end)
  }

  prove unturned.in_tenths() == direction_after(start, angles.size, 0, hand)
  prove every total: Int {
    (direction_after(start, angles.size, total, hand) == end.in_tenths())
      == (total.floor_mod(12_960_000) == needed.in_tenths())
  } by {
    overshoots_by_excess(start, angles.size, total, hand, end, needed)
  }

  proof overshoots_by_excess(start, angles.size, tenths_in(angles), hand, end, needed)
  Closing.nearest(angles.size, Sweep.total(angles), needed)
}

// Angles overshoot the end by as much as their total exceeds the needed one, but for whole turns.
proof fn overshoots_by_excess(
  start: Angle,
  count: Int,
  total: Int,
  hand: Hand,
  end: Angle,
  needed: Angle,
) {
  spec unturned = direction_after(start, count, 0, hand)
  spec gap = end.in_tenths() - unturned
  spec clockwise = direction_after(start, count, total, hand) - end.in_tenths()

  require needed.in_tenths() == (if hand == :right { gap } else { -gap }).floor_mod(12_960_000)

  claim (clockwise == 0) == (total.floor_mod(12_960_000) == needed.in_tenths())
  claim short_way_around(if hand == :right { clockwise } else { -clockwise })
    == short_way_around(total - needed.in_tenths())

  spec rest = total.floor_mod(12_960_000)
  prove direction_after(start, count, total, hand)
    == (unturned + if hand == :right { rest } else { -rest }).floor_mod(12_960_000)
  prove short_way_around(total - needed.in_tenths()) == short_way_around(rest - needed.in_tenths())
}

// Checks a traverse of deflections, in which the left ones count as negative. For a loop, give its
// start as the end too.
pub fn Closing.of_deflections(deflections: [Deflection], start: Angle, end: Angle) -> Closing
    fails TraverseError {
  require deflections.size <= max_angles
  claim if deflections.size == 0 { fails :no_stations } else { succeeds }
  claim if succeeds { result.corner_count == deflections.size }
  claim if succeeds {
    result.measured.in_tenths == tenths_deflected(deflections)
      and result.misclosure().in_tenths == error_in_deflections(deflections, start, end)
      and direction_deflected(start, result.required.in_tenths) == end.in_tenths()
  }

  claim if succeeds {
    every total: Int {
      if direction_deflected(start, total) == end.in_tenths() { is_best_total(result, total) }
    }
  }

  claim never allocates

  var total = 0
  for at, deflection in deflections {
    invariant total == tenths_deflected(deflections[..at]) and total.abs() <= at * tenths_per_turn

    total += deflection.in_tenths
  }

  Closing.nearest(deflections.size, Sweep { in_tenths: total }, needed: end.minus(start))
}

// Any total that wraps to the needed angle closes the traverse, so the nearest one is required.
fn Closing.nearest(count: Size, measured: Sweep, needed: Angle) -> Closing fails TraverseError {
  proved require count <= max_angles and measured.in_tenths.abs() <= count * tenths_per_turn
  claim if count == 0 { fails :no_stations } else { succeeds }
  claim if succeeds {
    result.corner_count == count
      and result.measured == measured
      and result.required.wrapped() == needed
      and result.misclosure().in_tenths == short_way_around(measured.in_tenths - needed.in_tenths())
  }

  claim if succeeds {
    every total: Int {
      if total.floor_mod(12_960_000) == needed.in_tenths() { is_best_total(result, total) }
    }
  }

  if count == 0 { fail :no_stations }

  // An excess of exactly 180° stays positive, which picks the smaller total.
  excess: Int = measured.wrapped().minus(needed).in_tenths()
  misclosure = if excess <= tenths_per_half_turn { excess } else { excess - tenths_per_turn }
  required = Sweep { in_tenths: measured.in_tenths - misclosure }
  Closing { corner_count: count, measured, required }
}

// Whether the required total is nearer to the measured one than this is, or as near and no larger.
pub spec fn is_best_total(closing: Closing, other: Int) -> Bool {
  distance = (closing.measured.in_tenths - closing.required.in_tenths).abs()
  other_distance = (closing.measured.in_tenths - other).abs()
  distance < other_distance or (distance == other_distance and closing.required.in_tenths <= other)
}

// A misclosure is how far the carried direction overshoots the end, in the sense that it's turned.
pub spec fn error_in_angles(angles: [Angle], hand: Hand, start: Angle, end: Angle) -> Int {
  clockwise = direction_after(start, angles.size, tenths_in(angles), hand) - end.in_tenths()
  short_way_around(if hand == :right { clockwise } else { -clockwise })
}

pub spec fn error_in_deflections(deflections: [Deflection], start: Angle, end: Angle) -> Int {
  short_way_around(direction_deflected(start, tenths_deflected(deflections)) - end.in_tenths())
}

// The same turn, as one of more than -180° and at most 180°.
spec fn short_way_around(turn: Int) -> Int { 6_480_000 - (6_480_000 - turn).floor_mod(12_960_000) }
