// Reads the tolerance of a loop or a traverse.

part of bearings

// Reads what Angle.parse does, with two differences. The first number needs a mark, since someone
// who types 30 seldom means 30°. And a lone number of minutes or seconds may be sixty or more.
pub fn Angle.parse_tolerance(text: Str) -> Angle fails ReadError {
  claim if succeeds { is_tolerance_typed_as(trimmed(text.bytes), result) }
  claim never allocates

  var scanner = Scanner(text)
  number = scanner.numeral()
  mark = scanner.unit_mark(previous: none) else fail ReadError.tolerance_without_mark
  if mark.column == :degrees or scanner.rest.any(byte => byte.is_digit()) {
    return Angle.parse(text)
  }

  tolerance = number.carried(mark.column)
  scanner.finish()
  tolerance
}

// The angle that's this many minutes or seconds, which may be more than their column holds.
fn Numeral.carried(self, column: Column) -> Angle fails ReadError {
  if column != :seconds and not @fraction.is_empty() { fail ReadError.not_an_angle }
  unit = if column == :minutes { tenths_per_minute } else { tenths_per_second }
  whole = @whole_below(tenths_per_turn / unit) else fail ReadError.whole_turn_or_more
  tenths = @exact_tenths() else fail ReadError.finer_than_a_tenth
  Angle.from_tenths(whole * unit + tenths)
}
