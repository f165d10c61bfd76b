// Balances a traverse between known lines. `start` is the direction that arrives at its
// first station, and `end` is the known direction that leaves its last.

part of bearings

// Corrects angles to the right or to the left in place, so that they carry from the start to the
// end. It follows the rules of `balance`, and a refusal changes no angle.
pub fn balance_angles(
  edit angles: [Angle],
  hand: Hand,
  start: Angle,
  end: Angle,
  tolerance: Angle,
) -> Closing fails TraverseError {
  require angles.size <= max_angles
  spec measured = old angles
  spec error = error_in_angles(measured, hand, start, end)

  // The traverse closes exactly, and the error is shared as evenly as it can be.
  claim if succeeds {
    direction_after(start, angles.size, tenths_in(angles), hand) == end.in_tenths()
  }

  claim if succeeds {
    every i in 0..angles.size {
      every j in 0..angles.size { moved(measured, angles, i) - moved(measured, angles, j) <= 1 }
    }
  }

  // What's reported is what was done.
  claim if succeeds { result.corner_count == angles.size }
  claim if succeeds {
    result == Closing.of_angles(measured, hand, start, end)
      and result.required.in_tenths == tenths_in(angles)
      and every i in 0..angles.size { moved(measured, angles, i) == result.correction(i).in_tenths }
  }

  // A bad traverse is refused, and each refusal's reason and figure are true.
  claim (fails :no_stations) == (angles.size == 0)
  claim (fails :outside_tolerance(_)) == (angles.size > 0 and error.abs() > tolerance.in_tenths())
  claim if fails :outside_tolerance(misclosure) { misclosure.in_tenths == error }
  claim if fails :station_out_of_range(at) { at < angles.size }
  claim if fails :station_out_of_range(at) {
    not can_take_share(measured, error, at)
      and every i in 0..at { can_take_share(measured, error, i) }
  }

  claim if fails { angles == measured }
  claim never allocates

  closing = Closing.of_angles(angles, hand, start, end)
  if not closing.is_within(tolerance) { fail :outside_tolerance(closing.misclosure()) }
  shares = Shares(closing)
  if shares.first_to_wrap(angles) is some(at) { fail :station_out_of_range(at) }
  shares.correct(edit angles)
  closing
}

// Does for deflections what balance_angles does for angles. A correction is to the right if it's
// positive, and may change a deflection's side. For a loop, give its start as the end too.
pub fn balance_deflections(
  edit deflections: [Deflection],
  start: Angle,
  end: Angle,
  tolerance: Angle,
) -> Closing fails TraverseError {
  require deflections.size <= max_angles
  spec measured = old deflections
  spec count = deflections.size
  spec error = error_in_deflections(measured, start, end)

  // The traverse closes exactly, and the error is shared as evenly as it can be.
  claim if succeeds {
    direction_deflected(start, tenths_deflected(deflections)) == end.in_tenths()
  }

  claim if succeeds {
    every i in 0..count {
      every j in 0..count {
        swung(measured, deflections, i) - swung(measured, deflections, j) <= 1
      }
    }
  }

  // What's reported is what was done.
  claim if succeeds { result.corner_count == deflections.size }
  claim if succeeds {
    result == Closing.of_deflections(measured, start, end)
      and result.required.in_tenths == tenths_deflected(deflections)
      and every i in 0..count {
        swung(measured, deflections, i) == result.correction(i).in_tenths
      }
  }

  // A bad traverse is refused, and each refusal's reason and figure are true.
  claim (fails :no_stations) == (deflections.size == 0)
  claim (fails :outside_tolerance(_)) == (count > 0 and error.abs() > tolerance.in_tenths())
  claim if fails :outside_tolerance(misclosure) { misclosure.in_tenths == error }
  claim if fails :station_out_of_range(at) { at < deflections.size }
  claim if fails :station_out_of_range(at) {
    not can_swing_by_share(measured, error, at)
      and every i in 0..at { can_swing_by_share(measured, error, i) }
  }

  claim if fails { deflections == measured }
  claim never allocates

  closing = Closing.of_deflections(deflections, start, end)
  if not closing.is_within(tolerance) { fail :outside_tolerance(closing.misclosure()) }
  shares = Shares(closing)
  if shares.first_to_reverse(deflections) is some(at) { fail :station_out_of_range(at) }

  // A helper would need a clause about every station. As a `require` that costs an importer one
  // more pass, and as a `proved require` it stops one that says `must not panic` from releasing.
  for at in 0..deflections.size {
    // The total has moved by the corrections that have been made so far.
    invariant tenths_deflected(deflections)
      == tenths_deflected(measured) + shares.total_of_first(at)

    deflections[at] = Deflection { in_tenths: deflections[at].in_tenths + shares.of(at).in_tenths }
  }

  closing
}

spec fn swung(before: [Deflection], after: [Deflection], station: Int) -> Int {
  after[station].in_tenths - before[station].in_tenths
}

spec fn can_swing_by_share(deflections: [Deflection], error: Int, station: Int) -> Bool {
  (deflections[station].in_tenths + share_of(error, deflections.size, station)).abs() < 6_480_000
}
