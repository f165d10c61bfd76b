// Spreads a loop's closing error over its corners.

part of bearings

// Corrects the corners in place, so that they add up to the loop's required total. The result
// describes the loop as it was measured, and has each correction. A misclosure that's exactly the
// tolerance is accepted. If the loop is refused, no corner is changed.
pub fn balance(edit corners: [Angle], side: Side, tolerance: Angle) -> Closing fails LoopError {
  require corners.size <= max_angles
  spec measured = old corners
  spec error = tenths_in(measured) - required_tenths(corners.size, side)

  // The loop closes exactly, and the error is shared as evenly as it can be.
  claim if succeeds { tenths_in(corners) == required_tenths(corners.size, side) }
  claim if succeeds {
    every i in 0..corners.size {
      every j in 0..corners.size {
        moved(measured, corners, i) - moved(measured, corners, j) <= 1
      }
    }
  }

  // What's reported is what was done.
  claim if succeeds { result.corner_count == corners.size }
  claim if succeeds {
    result.measured.in_tenths == tenths_in(measured)
      and result.required.in_tenths == required_tenths(corners.size, side)
      and result.misclosure().in_tenths == error
      and every i in 0..corners.size {
        moved(measured, corners, i) == result.correction(i).in_tenths
      }
  }

  // No corner is moved the wrong way, or by more than the whole error.
  claim every i in 0..corners.size {
    min(-error, 0) <= moved(measured, corners, i) <= max(-error, 0)
  }

  // A bad loop is refused, and a good one isn't unless a corner is very near 0° or 360°.
  claim if corners.size < 3 { fails :too_few_corners }
  claim if corners.size >= 3 and error.abs() > tolerance.in_tenths() { fails :outside_tolerance(_) }
  claim if corners.size >= 3
      and error.abs() <= tolerance.in_tenths()
      and every corner in measured { 0 <= corner.in_tenths() - error < tenths_per_turn } {
    succeeds
  }

  // A refusal's reason is true, and so is the figure that it gives.
  claim if fails :too_few_corners { corners.size < 3 }
  claim if fails :outside_tolerance(misclosure) {
    misclosure.in_tenths == error and error.abs() > tolerance.in_tenths()
  }

  claim if fails :corner_out_of_range(at) { at < corners.size }
  claim if fails :corner_out_of_range(at) {
    not can_take_share(measured, error, at)
      and every i in 0..at { can_take_share(measured, error, i) }
  }

  claim if fails { corners == measured }
  claim never allocates

  closing = Closing.of(corners, side)
  if not closing.is_within(tolerance) { fail :outside_tolerance(closing.misclosure()) }

  // A corner that wrapped around through north would put the total out by a whole turn.
  shares = Shares(closing)
  if shares.first_to_wrap(corners) is some(at) { fail :corner_out_of_range(at) }
  shares.correct(edit corners)
  closing
}

spec fn moved(before: [Angle], after: [Angle], corner: Int) -> Int {
  after[corner].in_tenths() - before[corner].in_tenths()
}

spec fn can_take_share(corners: [Angle], error: Int, corner: Int) -> Bool {
  0 <= corners[corner].in_tenths() + share_of(error, corners.size, corner) < tenths_per_turn
}
