// Plain arithmetic on counts of tenths, for the claims of several parts. No code uses it.

part of bearings

// The whole number that's nearest to a fraction, or the even one if there's a tie.
pub spec fn nearest_to(numerator: Int, denominator: Int) -> Int {
  require denominator > 0

  down = numerator.floor_div(denominator)
  twice_left = 2 * numerator.floor_mod(denominator)
  if twice_left < denominator or (twice_left == denominator and down % 2 == 0) {
    down
  } else {
    down + 1
  }
}

// The same turn, as one of more than -180° and at most 180°.
spec fn short_way_around(turn: Int) -> Int { 6_480_000 - (6_480_000 - turn).floor_mod(12_960_000) }

// The tenths in one of this column's units.
spec fn unit_of(column: Column) -> Int {
  match column {
    :tenths => 1
    :seconds => 10
    :minutes => 600
    :degrees => 36_000
  }
}
