// Balances a loop or a traverse. The three kinds differ only in how they get their Closing
// (closing.stet), and in whether they measure angles or deflections (measurement.stet). Each is
// refused if it's outside the tolerance, and otherwise its stations take their Shares.
//
// Each kind has its own two lines that fail. If a refusal's index came through a generic function,
// or was converted from a shared error, an importer that says `must not panic` couldn't prove that
// it's in range for the list. test/importer.sh checks that it can.

part of bearings

// Corrects the corners in place, so that they add up to the loop's required total. The result
// describes the loop as it was measured, and has each correction. A misclosure that's exactly the
// tolerance is accepted. If the loop is refused, no corner is changed.
pub fn balance(edit corners: [Angle], side: Side, tolerance: Angle) -> Closing fails LoopError {
  require corners.size <= max_angles
  spec measured = old corners
  spec error = tenths_in(measured) - required_tenths(corners.size, side)

  // The loop closes exactly, and the error is shared as evenly as it can be.
  claim if succeeds { tenths_in(corners) == required_tenths(corners.size, side) }
  claim if succeeds { is_moved_evenly(measured, corners) }

  // What's reported is what was done.
  claim if succeeds { result.corner_count == corners.size }
  claim if succeeds {
    result.measured.in_tenths == tenths_in(measured)
      and result.required.in_tenths == required_tenths(corners.size, side)
      and result.misclosure().in_tenths == error
      and is_corrected_by(result, measured, corners)
  }

  // No corner is moved the wrong way, or by more than the whole error.
  claim every i in 0..corners.size {
    min(-error, 0) <= moved(measured, corners, i) <= max(-error, 0)
  }

  // A bad loop is refused, and a good one isn't unless a corner is very near 0° or 360°.
  claim if corners.size < 3 { fails :too_few_corners }
  claim if corners.size >= 3 and error.abs() > tolerance.in_tenths() { fails :outside_tolerance(_) }
  claim if corners.size >= 3
      and error.abs() <= tolerance.in_tenths()
      and every corner in measured { 0 <= corner.in_tenths() - error < tenths_per_turn } {
    succeeds
  }

  // A refusal's reason is true, and so is the figure that it gives.
  claim if fails :too_few_corners { corners.size < 3 }
  claim if fails :outside_tolerance(misclosure) {
    misclosure.in_tenths == error and error.abs() > tolerance.in_tenths()
  }

  claim if fails :corner_out_of_range(at) { at < corners.size }
  claim if fails :corner_out_of_range(at) { is_first_out_of_range(measured, error, at) }
  claim if fails { corners == measured }
  claim never allocates

  closing = Closing.of(corners, side)
  if not closing.is_within(tolerance) { fail :outside_tolerance(closing.misclosure()) }
  shares = Shares(closing)
  if Angle.take_shares(edit corners, shares) is some(at) { fail :corner_out_of_range(at) }
  closing
}

// Corrects angles to the right or to the left in place, so that they carry from the start to the
// end. `start` is the direction that arrives at the first station, and `end` is the known one that
// leaves the last. It follows the rules of `balance`, and a refusal changes no angle.
pub fn balance_angles(
  edit angles: [Angle],
  hand: Hand,
  start: Angle,
  end: Angle,
  tolerance: Angle,
) -> Closing fails TraverseError {
  require angles.size <= max_angles
  spec measured = old angles
  spec error = error_in_angles(measured, hand, start, end)

  // The traverse closes exactly, and the error is shared as evenly as it can be.
  claim if succeeds {
    direction_after(start, angles.size, tenths_in(angles), hand) == end.in_tenths()
  }

  claim if succeeds { is_moved_evenly(measured, angles) }

  // What's reported is what was done.
  claim if succeeds { result.corner_count == angles.size }
  claim if succeeds {
    result == Closing.of_angles(measured, hand, start, end)
      and result.required.in_tenths == tenths_in(angles)
      and is_corrected_by(result, measured, angles)
  }

  // A bad traverse is refused, and each refusal's reason and figure are true.
  claim (fails :no_stations) == (angles.size == 0)
  claim (fails :outside_tolerance(_)) == (angles.size > 0 and error.abs() > tolerance.in_tenths())
  claim if fails :outside_tolerance(misclosure) { misclosure.in_tenths == error }
  claim if fails :station_out_of_range(at) { at < angles.size }
  claim if fails :station_out_of_range(at) { is_first_out_of_range(measured, error, at) }
  claim if fails { angles == measured }
  claim never allocates

  closing = Closing.of_angles(angles, hand, start, end)
  if not closing.is_within(tolerance) { fail :outside_tolerance(closing.misclosure()) }
  shares = Shares(closing)
  if Angle.take_shares(edit angles, shares) is some(at) { fail :station_out_of_range(at) }
  closing
}

// Does for deflections what balance_angles does for angles. A correction is to the right if it's
// positive, and may change a deflection's side. For a loop, give its start as the end too.
pub fn balance_deflections(
  edit deflections: [Deflection],
  start: Angle,
  end: Angle,
  tolerance: Angle,
) -> Closing fails TraverseError {
  require deflections.size <= max_angles
  spec measured = old deflections
  spec count = deflections.size
  spec error = error_in_deflections(measured, start, end)

  // The traverse closes exactly, and the error is shared as evenly as it can be.
  claim if succeeds {
    direction_deflected(start, tenths_deflected(deflections)) == end.in_tenths()
  }

  claim if succeeds { is_moved_evenly(measured, deflections) }

  // What's reported is what was done.
  claim if succeeds { result.corner_count == deflections.size }
  claim if succeeds {
    result == Closing.of_deflections(measured, start, end)
      and result.required.in_tenths == tenths_deflected(deflections)
      and is_corrected_by(result, measured, deflections)
  }

  // A bad traverse is refused, and each refusal's reason and figure are true.
  claim (fails :no_stations) == (deflections.size == 0)
  claim (fails :outside_tolerance(_)) == (count > 0 and error.abs() > tolerance.in_tenths())
  claim if fails :outside_tolerance(misclosure) { misclosure.in_tenths == error }
  claim if fails :station_out_of_range(at) { at < deflections.size }
  claim if fails :station_out_of_range(at) { is_first_out_of_range(measured, error, at) }
  claim if fails { deflections == measured }
  claim never allocates

  closing = Closing.of_deflections(deflections, start, end)
  if not closing.is_within(tolerance) { fail :outside_tolerance(closing.misclosure()) }
  shares = Shares(closing)
  if Deflection.take_shares(edit deflections, shares) is some(at) { fail :station_out_of_range(at) }

  closing
}

// Whether no station was moved more than a tenth of a second further than another.
spec fn is_moved_evenly<T: Measurement>(before: [T], after: [T]) -> Bool {
  every i in 0..after.size {
    every j in 0..after.size { moved(before, after, i) - moved(before, after, j) <= 1 }
  }
}

// Whether each station was moved by the correction that the Closing gives for it.
spec fn is_corrected_by<T: Measurement>(closing: Closing, before: [T], after: [T]) -> Bool {
  every i in 0..after.size { moved(before, after, i) == closing.correction(i).in_tenths }
}

// Whether this is the first station that its share of the error would take out of range.
spec fn is_first_out_of_range<T: Measurement>(stations: [T], error: Int, at: Int) -> Bool {
  not can_take(stations[at], share_of(error, stations.size, at))
    and every i in 0..at { can_take(stations[i], share_of(error, stations.size, i)) }
}
