// Converts a direction between the ways of writing it. All the arithmetic is in whole numbers.

part of bearings

pub type Notation =
  | azimuth          // 133°25'12.2"
  | south_azimuth    // 313°25'12.2"
  | quadrant         // S 46°34'47.8" E
  | words            // South 46 degrees 34 minutes 47.8 seconds East
  | decimal_degrees  // 133.42006°
  | gons             // 148.24451 gon, of 400 to the turn
  | mils             // 2371.9121 mil, of 6400 to the turn

// Each unit is a whole number of tenths of a second, and is printed with the fewest places that
// tell every two angles apart.
table Unit | per_turn: Int | places: Int | symbol: Str {
  degree   | 360           | 5           | "°"
  gon      | 400           | 5           | " gon"
  mil      | 6400          | 4           | " mil"
}

// Writes this direction so that Angle.parse_in reads it back exactly.
pub fn Angle.text_in(self, notation: Notation) -> Text {
  spec count = @in_tenths()

  claim match notation {
    :azimuth => result.bytes == in_marks(count)
    :south_azimuth => result.bytes == in_marks((count + 6_480_000) % 12_960_000)
    :quadrant => result.bytes == bearing_in_marks(@bearing())
    :words => result.bytes == bearing_in_words(@bearing())
    :decimal_degrees => result.bytes == in_decimal(count, 36_000, 5) + "°"
    :gons => result.bytes == in_decimal(count, 32_400, 5) + " gon"
    :mils => result.bytes == in_decimal(count, 2025, 4) + " mil"
  }

  match notation {
    :azimuth => "{self}"
    :south_azimuth => "{@reversed()}"
    :quadrant => "{@bearing()}"
    :words => @bearing().in_words()
    :decimal_degrees => decimal_text(self, :degree)
    :gons => decimal_text(self, :gon)
    :mils => decimal_text(self, :mil)
  }
}

// Reads a direction, and returns its azimuth from north. A decimal may have any number of places,
// and is rounded once, to the nearest tenth of a second. A tie goes to the even tenth.
pub fn Angle.parse_in(text: Str, notation: Notation) -> Angle fails ReadError {
  claim if succeeds {
    match notation {
      :azimuth => is_typed_as(trimmed(text.bytes), result)
      :south_azimuth => is_typed_as(trimmed(text.bytes), result.reversed())
      :quadrant | :words => Bearing.parse(text).azimuth() == result
      :decimal_degrees => is_decimal_of(trimmed(text.bytes), 36_000, "°", result)
      :gons => is_decimal_of(trimmed(text.bytes), 32_400, "gon", result)
      :mils => is_decimal_of(trimmed(text.bytes), 2025, "mil", result)
    }
  }

  claim never allocates

  match notation {
    :azimuth => Angle.parse(text)
    :south_azimuth => Angle.parse(text).reversed()
    :quadrant | :words => Bearing.parse(text).azimuth()
    :decimal_degrees => parse_decimal(text, :degree)
    :gons => parse_decimal(text, :gon)
    :mils => parse_decimal(text, :mil)
  }
}

// A count of tenths in a larger unit, to the nearest last place.
pub spec fn in_decimal(count: Int, unit_tenths: Int, places: Int) -> [u8] {
  require unit_tenths > 0, places >= 0

  scale = 10.power(places)
  nearest = nearest_to(count * scale, unit_tenths)
  "{nearest / scale}." + zero_padded(nearest % scale, places)
}

// The whole number that's nearest to a fraction, or the even one if there's a tie.
pub spec fn nearest_to(numerator: Int, denominator: Int) -> Int {
  require denominator > 0

  down = numerator.floor_div(denominator)
  twice_left = 2 * numerator.floor_mod(denominator)
  if twice_left < denominator or (twice_left == denominator and down % 2 == 0) {
    down
  } else {
    down + 1
  }
}

fn decimal_text(angle: Angle, unit: Unit) -> Text {
  scale = 10.pow(unit.places)
  rounded = (angle.in_tenths() * unit.per_turn * scale + tenths_per_turn / 2) / tenths_per_turn
  "{rounded / scale}.{(rounded % scale).zero_pad(unit.places)}{unit.symbol}"
}

// Whether the text is a decimal that's less than a turn, with nothing else but its own unit, and
// this is the nearest angle.
pub spec fn is_decimal_of(text: [u8], unit_tenths: Int, symbol: [u8], angle: Angle) -> Bool {
  whole = value_of_digits(digits_in(text), 10)
  digits_in(text).size > 0
    and is_unit_or_nothing(after_blanks(after_number(text)), symbol)
    and whole * unit_tenths < 12_960_000
    and angle.in_tenths() == nearest_product(whole, fraction_in(text), unit_tenths) % 12_960_000
}

// A unit that's a word may be plural.
spec fn is_unit_or_nothing(text: [u8], symbol: [u8]) -> Bool {
  text.size == 0 or spells(text, symbol) or (is_word(symbol) and spells(text, symbol + "s"))
}

fn parse_decimal(text: Str, unit: Unit) -> Angle fails ReadError {
  claim if succeeds {
    is_decimal_of(
      trimmed(text.bytes),
      tenths_per_turn / unit.per_turn,
      unit.symbol.bytes.trim(),
      result,
    )
  }

  var scanner = Scanner(text)
  number = scanner.numeral()
  scanner.skip_blanks()
  if scanner.accept(unit.symbol.trim()) and unit != :degree { _ = scanner.accept("s") }
  scanner.finish()

  whole = number.whole_below(unit.per_turn) else fail ReadError.whole_turn_or_more
  unit_tenths = tenths_per_turn / unit.per_turn
  count = rounded_product(whole, number.fraction, unit_tenths)

  // A direction just short of a whole turn rounds to north.
  Angle.from_tenths(count.floor_mod(tenths_per_turn))
}

// Multiplies a decimal by a factor, and rounds half to even. This is long multiplication from the
// last digit, so it's exact however many digits there are.
fn rounded_product(whole: Int, fraction: [u8], factor: Int) -> Int {
  require 0 <= whole <= tenths_per_turn, 0 < factor <= tenths_per_turn
  proved require every byte in fraction { byte.is_digit() }
  claim result >= 0
  claim result == nearest_product(whole, fraction, factor)

  var carry = 0, first_place = 0, has_more = false
  spec var scale = 1
  spec var left = 0
  for at, byte in reverse fraction {
    // The product of the digits so far is carry + left / scale.
    invariant scale == 10.power(fraction.size - at)
    invariant value_of_digits(fraction[at..], 10) * factor == carry * scale + left
    invariant 0 <= first_place < 10 and first_place * scale <= 10 * left < (first_place + 1) * scale
    invariant has_more == (10 * left != first_place * scale)

    proof first_digit_leads(fraction[at..])
    has_more = has_more or first_place != 0

    // As a u8, the subtraction would have a guard that an importer's release can't prove.
    product = (Int(byte) - '0') * factor + carry
    (carry, first_place) = (product / 10, product % 10)
    spec left += first_place * scale
    spec scale *= 10
  }

  down = whole * factor + carry
  rounds_up = first_place > 5 or (first_place == 5 and (has_more or down % 2 == 1))
  down + Int(rounds_up)
}

pub spec fn nearest_product(whole: Int, fraction: [u8], factor: Int) -> Int {
  scale = 10.power(fraction.size)
  nearest_to((whole * scale + value_of_digits(fraction, 10)) * factor, scale)
}

proof fn first_digit_leads(digits: [u8]) {
  require digits.size > 0
  claim value_of_digits(digits, 10)
    == digit_of(digits[0]) * 10.power(digits.size - 1) + value_of_digits(digits[1..], 10)
}
