// The ways of writing a direction, and printing it in each. All the arithmetic is in whole numbers.

part of bearings

pub type Notation =
  | azimuth          // 133°25'12.2"
  | south_azimuth    // 313°25'12.2"
  | quadrant         // S 46°34'47.8" E
  | words            // South 46 degrees 34 minutes 47.8 seconds East
  | decimal_degrees  // 133.42006°
  | gons             // 148.24451 gon, of 400 to the turn
  | mils             // 2371.9121 mil, of 6400 to the turn

// Each unit is a whole number of tenths of a second, and is printed with the fewest places that
// tell every two angles apart.
table Unit | per_turn: Int | places: Int | symbol: Str {
  degree   | 360           | 5           | "°"
  gon      | 400           | 5           | " gon"
  mil      | 6400          | 4           | " mil"
}

// Writes this direction so that Angle.parse_in reads it back exactly.
pub fn Angle.text_in(self, notation: Notation) -> Text {
  spec count = @in_tenths()

  claim match notation {
    :azimuth => result.bytes == in_marks(count)
    :south_azimuth => result.bytes == in_marks((count + 6_480_000) % 12_960_000)
    :quadrant => result.bytes == bearing_in_marks(@bearing())
    :words => result.bytes == bearing_in_words(@bearing())
    :decimal_degrees => result.bytes == in_decimal(count, 36_000, 5) + "°"
    :gons => result.bytes == in_decimal(count, 32_400, 5) + " gon"
    :mils => result.bytes == in_decimal(count, 2025, 4) + " mil"
  }

  match notation {
    :azimuth => "{self}"
    :south_azimuth => "{@reversed()}"
    :quadrant => "{@bearing()}"
    :words => @bearing().in_words()
    :decimal_degrees => decimal_text(self, :degree)
    :gons => decimal_text(self, :gon)
    :mils => decimal_text(self, :mil)
  }
}

// A count of tenths in a larger unit, to the nearest last place.
pub spec fn in_decimal(count: Int, unit_tenths: Int, places: Int) -> [u8] {
  require unit_tenths > 0, places >= 0

  scale = 10.power(places)
  nearest = nearest_to(count * scale, unit_tenths)
  "{nearest / scale}." + zero_padded(nearest % scale, places)
}

fn decimal_text(angle: Angle, unit: Unit) -> Text {
  scale = 10.pow(unit.places)
  rounded = (angle.in_tenths() * unit.per_turn * scale + tenths_per_turn / 2) / tenths_per_turn
  "{rounded / scale}.{(rounded % scale).zero_pad(unit.places)}{unit.symbol}"
}
