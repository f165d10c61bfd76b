// Reads the tolerance of a loop or a traverse.

part of bearings

// Reads what Angle.parse does, with two differences. The first number needs a mark, since someone
// who types 30 seldom means 30°. And a lone number of minutes or seconds may be sixty or more.
pub fn Angle.parse_tolerance(text: Str) -> Angle fails ReadError {
  claim if succeeds { is_tolerance_typed_as(trimmed(text.bytes), result) }
  claim never allocates

  var scanner = Scanner(text)
  first = scanner.first_part()
  if first.mark is none { fail ReadError.tolerance_without_mark }
  is_carried = first.column != :degrees and not scanner.rest.any(byte => byte.is_digit())
  tolerance = if is_carried { first.carried() } else { scanner.angle_from(first) }
  scanner.finish()
  tolerance
}

// The angle that's this many minutes or seconds, which may be more than their column holds.
fn Part.carried(self) -> Angle fails ReadError {
  unit = if @column == :minutes { tenths_per_minute } else { tenths_per_second }
  amount = @amount(below: tenths_per_turn / unit, too_large: :whole_turn_or_more)
  Angle.from_tenths(amount.whole * unit + amount.tenths)
}
