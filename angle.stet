// An angle is one 32-bit word, with a field for each column of the hand calculation:
//
//     bit     27     26..18    17..12    11..6     5..0
//     field   -      degrees   minutes   seconds   tenths
//     bias           152       4         4         54
//
// A field holds its value plus a bias, which is what its radix lacks of a power of two. So a field
// overflows into the next exactly when its column would carry on paper.

part of bearings

pub const tenths_per_second = 10
pub const tenths_per_minute = 60 * tenths_per_second
pub const tenths_per_degree = 60 * tenths_per_minute
pub const tenths_per_turn = 360 * tenths_per_degree
const tenths_per_half_turn = tenths_per_turn / 2

pub type Degrees = Int where 0 <= it < 360
pub type Minutes = Int where 0 <= it < 60
pub type Seconds = Int where 0 <= it < 60
pub type Tenths = Int where 0 <= it < 10

// A whole angle, counted in tenths of a second.
pub type AngleInTenths = Int where 0 <= it < tenths_per_turn

const seconds_shift = 6
const minutes_shift = 12
const degrees_shift = 18
const turn_shift = 27

const tenths_bias = 64 - 10
const sixty_bias = 64 - 60
const degrees_bias = 512 - 360

const bias: u32 = tenths_bias
  | (sixty_bias << seconds_shift)
  | (sixty_bias << minutes_shift)
  | (degrees_bias << degrees_shift)

// An angle from 0° to 359°59'59.9". As a direction it's an azimuth, measured clockwise from north.
pub type Angle { pub readonly word: u32 }
  claim is_packed(@word)

// The larger columns are in the higher bits, so words are in the same order as their angles.
Angle is Ordered

// Whether every field is at least its bias, which keeps its value under its radix too.
spec fn is_packed(word: u32) -> Bool {
  (word & 63) >= tenths_bias
    and ((word >> seconds_shift) & 63) >= sixty_bias
    and ((word >> minutes_shift) & 63) >= sixty_bias
    and degrees_bias <= (word >> degrees_shift) < 512
}

// Packs an angle whose parts are known to be in range. For numbers from a user, call Angle.of.
pub fn Angle.new(
  degrees: Degrees,
  minutes: Minutes = 0,
  seconds: Seconds = 0,
  tenths: Tenths = 0,
) -> Angle {
  claim result.degrees() == degrees and result.minutes() == minutes
  claim result.seconds() == seconds and result.tenths() == tenths
  claim never allocates

  fields = (u32(degrees) << degrees_shift)
    | (u32(minutes) << minutes_shift)
    | (u32(seconds) << seconds_shift)
    | u32(tenths)

  Angle { word: fields + bias }
}

// Packs an angle, or returns none if a part is out of range. Sixty minutes isn't read as a degree,
// since it's more likely to be a slip in the field book.
pub fn Angle.of(degrees: Int, minutes: Int = 0, seconds: Int = 0, tenths: Int = 0) -> Angle? {
  claim (result is not none)
    == (0 <= degrees < 360 and 0 <= minutes < 60 and 0 <= seconds < 60 and 0 <= tenths < 10)

  claim if result is some(angle) { angle == Angle(degrees, minutes, seconds, tenths) }
  claim never allocates

  Angle(
    try Degrees.of(degrees),
    try Minutes.of(minutes),
    try Seconds.of(seconds),
    try Tenths.of(tenths),
  )
}

pub fn Angle.from_tenths(count: AngleInTenths) -> Angle {
  claim result.in_tenths() == count
  claim never allocates

  seconds = count / 10
  minutes = seconds / 60
  Angle(minutes / 60, minutes % 60, seconds % 60, count % 10)
}

pub fn Angle.degrees(self) -> Degrees { Int(@word >> degrees_shift) - degrees_bias }
pub fn Angle.minutes(self) -> Minutes { Int((@word >> minutes_shift) & 63) - sixty_bias }
pub fn Angle.seconds(self) -> Seconds { Int((@word >> seconds_shift) & 63) - sixty_bias }
pub fn Angle.tenths(self) -> Tenths { Int(@word & 63) - tenths_bias }

// The whole angle, counted in tenths of a second.
pub fn Angle.in_tenths(self) -> AngleInTenths {
  claim result == @degrees() * 36_000 + @minutes() * 600 + @seconds() * 10 + @tenths()
  claim never allocates

  Int(@tenths_u32())
}

// This stays in 32 bits and needs no guards, so a loop that calls it fills its vector lanes.
inline fn Angle.tenths_u32(self) -> u32 {
  claim result == @degrees() * 36_000 + @minutes() * 600 + @seconds() * 10 + @tenths()

  fields = @unbiased()
  ((fields >> degrees_shift) & 511) * tenths_per_degree
    + ((fields >> minutes_shift) & 63) * tenths_per_minute
    + ((fields >> seconds_shift) & 63) * tenths_per_second
    + (fields & 63)
}

// The fields' plain values. This never wraps, and a plain `-` would leave a guard in hot loops.
inline fn Angle.unbiased(self) -> u32 {
  claim result == @word - bias
  claim result >> degrees_shift == @degrees() and ((result >> minutes_shift) & 63) == @minutes()
  claim ((result >> seconds_shift) & 63) == @seconds() and (result & 63) == @tenths()

  @word -% bias
}

// Comparing two angles compares their sizes.
pub proof fn order_is_by_size(a: Angle, b: Angle) {
  claim (a < b) == (a.in_tenths() < b.in_tenths())
  claim (a == b) == (a.in_tenths() == b.in_tenths())
}

// Prints as 7°05'09.3".
Angle is Shown {
  fn text(self) -> Text {
    claim result.bytes == in_marks(@in_tenths())
    claim has_no_sixty_in_marks(result.bytes)

    "{@degrees()}°{@sixtieths_text()}"
  }
}

// What's printed after the degrees.
fn Angle.sixtieths_text(self) -> Text {
  claim result.bytes == sixtieths_in_marks(@in_tenths())
  claim has_no_sixty_in_marks(result.bytes)

  "{@minutes().zero_pad(2)}'{@seconds().zero_pad(2)}.{@tenths()}\""
}

// How a count of tenths is written. It's worked out by division, and not from the packed fields.
pub spec fn in_marks(count: Int) -> [u8] {
  sign = if count < 0 { "-" } else { "" }
  "{sign}{count.abs() / 36_000}°" + sixtieths_in_marks(count.abs())
}

spec fn sixtieths_in_marks(count: Int) -> [u8] {
  minutes = count / 600 % 60
  seconds = count / 10 % 60
  "{minutes / 10}{minutes % 10}'{seconds / 10}{seconds % 10}.{count % 10}\""
}
