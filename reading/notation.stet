// Reads a direction in any notation. All the arithmetic is in whole numbers.

part of bearings

// Reads a direction, and returns its azimuth from north. A decimal may have any number of places,
// and is rounded once, to the nearest tenth of a second. A tie goes to the even tenth.
pub fn Angle.parse_in(text: Str, notation: Notation) -> Angle fails ReadError {
  claim if succeeds {
    match notation {
      :azimuth => is_typed_as(trimmed(text.bytes), result)
      :south_azimuth => is_typed_as(trimmed(text.bytes), result.reversed())
      :quadrant | :words => Bearing.parse(text).azimuth() == result
      :decimal_degrees => is_decimal_of(trimmed(text.bytes), 36_000, "°", result)
      :gons => is_decimal_of(trimmed(text.bytes), 32_400, "gon", result)
      :mils => is_decimal_of(trimmed(text.bytes), 2025, "mil", result)
    }
  }

  claim never allocates

  match notation {
    :azimuth => Angle.parse(text)
    :south_azimuth => Angle.parse(text).reversed()
    :quadrant | :words => Bearing.parse(text).azimuth()
    :decimal_degrees => parse_decimal(text, :degree)
    :gons => parse_decimal(text, :gon)
    :mils => parse_decimal(text, :mil)
  }
}

fn parse_decimal(text: Str, unit: Unit) -> Angle fails ReadError {
  claim if succeeds {
    is_decimal_of(
      trimmed(text.bytes),
      tenths_per_turn / unit.per_turn,
      unit.symbol.bytes.trim(),
      result,
    )
  }

  var scanner = Scanner(text)
  number = scanner.numeral()
  scanner.skip_blanks()
  if scanner.accept(unit.symbol.trim()) and unit != :degree { _ = scanner.accept("s") }
  scanner.finish()

  whole = number.whole_below(unit.per_turn) else fail ReadError.whole_turn_or_more
  unit_tenths = tenths_per_turn / unit.per_turn
  count = rounded_product(whole, number.fraction, unit_tenths)

  // A direction just short of a whole turn rounds to north.
  Angle.from_tenths(count.floor_mod(tenths_per_turn))
}

// Multiplies a decimal by a factor, and rounds half to even. This is long multiplication from the
// last digit, so it's exact however many digits there are.
fn rounded_product(whole: Int, fraction: [u8], factor: Int) -> Int {
  require 0 <= whole <= tenths_per_turn, 0 < factor <= tenths_per_turn
  proved require every byte in fraction { byte.is_digit() }
  claim result >= 0
  claim result == nearest_product(whole, fraction, factor)

  var carry = 0, first_place = 0, has_more = false
  spec var scale = 1
  spec var left = 0
  for at, byte in reverse fraction {
    // The product of the digits so far is carry + left / scale.
    invariant scale == 10.power(fraction.size - at)
    invariant value_of_digits(fraction[at..], 10) * factor == carry * scale + left
    invariant 0 <= first_place < 10 and first_place * scale <= 10 * left < (first_place + 1) * scale
    invariant has_more == (10 * left != first_place * scale)

    proof first_digit_leads(fraction[at..])
    has_more = has_more or first_place != 0

    // As a u8, the subtraction would have a guard that an importer's release can't prove.
    product = (Int(byte) - '0') * factor + carry
    (carry, first_place) = (product / 10, product % 10)
    spec left += first_place * scale
    spec scale *= 10
  }

  down = whole * factor + carry
  rounds_up = first_place > 5 or (first_place == 5 and (has_more or down % 2 == 1))
  down + Int(rounds_up)
}
