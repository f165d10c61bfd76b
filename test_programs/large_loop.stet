// Balances loops in the built program, where totals and corrections run in vector lanes. The small
// sizes leave every remainder of a vector, and the largest has a total of more than 32 bits.

import bearings { Angle, balance }

// A regular polygon's corners in tenths, each measured up to three seconds out in one direction.
fn measured_loop(size: Int, sign: Int) -> List<Int> {
  List.filled_by(size, at => 6_480_000 - 12_960_000 / size + sign * (at * 7 % 31))
}

// Returns what's wrong with the balanced loop, if anything is.
fn check_loop(size: Int, sign: Int) -> Text? {
  measured = measured_loop(size, sign)
  var corners = measured.map(count => Angle.from_tenths(count))
  closing = balance(edit corners, :interior, Angle(359, 59)) catch e { return "refused: {e}" }
  adjusted = corners.map(corner => Int(corner.in_tenths()))
  if closing.measured.in_tenths != measured.sum() { return "measured {closing.measured}" }
  if adjusted.sum() != (size - 2) * 6_480_000 { return "adjusted to {adjusted.sum()} tenths" }

  moves = List.filled_by(size, at => adjusted[at] - measured[at])
  if moves.any(move => not 0 <= moves[0].abs() - move.abs() <= 1) { return "uneven corrections" }
  none
}

fn main() -> u8 {
  var has_failed = false
  for size in List.filled_by(200, i => i + 3) + [500_001] {
    for sign in [-1, 1] {
      problem = check_loop(size, sign) else continue
      Console.print("{size} corners, with errors of sign {sign}: {problem}")
      has_failed = true
    }
  }

  u8(has_failed)
}
