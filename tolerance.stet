// A tolerance that grows with the number of stations, as a specification gives it.

part of bearings

pub type ToleranceError = no_stations | whole_turn_or_more

ToleranceError is Shown {
  fn text(self) -> Text {
    match self {
      :no_stations => "a tolerance needs at least one station"
      :whole_turn_or_more => "a tolerance must be less than a whole turn"
    }
  }
}

// k times the square root of the number of stations, rounded down to a tenth of a second.
pub fn tolerance_for(station_count: Int, k: Angle) -> Angle fails ToleranceError {
  spec square = k.in_tenths() * k.in_tenths() * station_count

  claim (fails :no_stations) == (station_count < 1)
  claim (fails :whole_turn_or_more) == (square >= 12_960_000 * 12_960_000)
  claim if succeeds { is_root_rounded_down(result.in_tenths(), square) }
  claim never allocates

  if station_count < 1 { fail :no_stations }

  // With k under the root, there's only one rounding.
  tenths: Int = k.in_tenths()
  product = (tenths * tenths).checked_mul(station_count) else fail :whole_turn_or_more
  if product >= tenths_per_turn * tenths_per_turn { fail :whole_turn_or_more }
  Angle.from_tenths(square_root(product))
}

pub spec fn is_root_rounded_down(root: Int, square: Int) -> Bool {
  root * root <= square < (root + 1) * (root + 1)
}

// This halves a range, since Int.isqrt would bring floating point into the package.
fn square_root(square: Int) -> AngleInTenths {
  require 0 <= square < tenths_per_turn * tenths_per_turn
  claim is_root_rounded_down(result, square)

  var low = 0, high = tenths_per_turn
  while high - low > 1 {
    // The root is always in the range.
    invariant low * low <= square < high * high

    middle = (low + high) / 2
    if middle * middle <= square { low = middle } else { high = middle }
  }

  low
}
