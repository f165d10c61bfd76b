// Prints to the nearest second or minute, as a plat does. Only the text is ever rounded.

part of bearings

// The last part that's printed.
pub table Precision | tenths: Int {
  second            | tenths_per_second
  minute            | tenths_per_minute
}

// Prints as 47°38'53" or 47°39'. It doesn't wrap, since this may be a corner and not a direction,
// so an angle just short of a whole turn prints as 360°00'00". See azimuth_text_to_nearest.
pub fn Angle.text_to_nearest(self, precision: Precision) -> Text {
  claim result.bytes == in_whole_marks(rounded_to(@in_tenths(), precision), precision)
  claim has_no_sixty_in_whole_marks(result.bytes, precision)

  Rounded(@in_tenths(), precision).marks()
}

// Prints this direction as an azimuth from north, so one that rounds up to a whole turn is 0°. For
// an azimuth from south, call it on `reversed()`.
pub fn Angle.azimuth_text_to_nearest(self, precision: Precision) -> Text {
  claim result.bytes == in_whole_marks(azimuth_rounded_to(self, precision), precision)
  claim has_no_sixty_in_whole_marks(result.bytes, precision)

  var rounded = Rounded(@in_tenths(), precision)
  rounded.degrees %= 360
  rounded.marks()
}

// Prints as 540°00'11" or -19°21'. One that rounds to zero has no sign.
pub fn Sweep.text_to_nearest(self, precision: Precision) -> Text {
  claim result.bytes == in_whole_marks(rounded_to(@in_tenths, precision), precision)
  claim has_no_sixty_in_whole_marks(result.bytes, precision)

  rounded = Rounded(@in_tenths, precision)
  "{if rounded.is_negative { "-" } else { "" }}{rounded.marks()}"
}

// Prints as S 46°34'48" E or S 46°35' E. It keeps its compass points, even at 0° or 90°.
pub fn Bearing.text_to_nearest(self, precision: Precision) -> Text {
  spec nearest = rounded_to(@angle.in_tenths(), precision)

  claim result.bytes == between_initials(@quadrant, in_whole_marks(nearest, precision))
  claim has_no_sixty_in_whole_marks(result.bytes[..result.size - 2], precision)

  @quadrant.with_initials(@angle.text_to_nearest(precision))
}

// Prints as South 46 degrees 34 minutes 48 seconds East, or South 46 degrees 35 minutes East.
pub fn Bearing.in_words_to_nearest(self, precision: Precision) -> Text {
  spec nearest = rounded_to(@angle.in_tenths(), precision)

  claim result.bytes == between_names(@quadrant, in_whole_words(nearest, precision))
  claim has_no_sixty_in_whole_words(result.bytes)

  "{@quadrant.from} {Rounded(@angle.in_tenths(), precision).words()} {@quadrant.toward}"
}

// Prints as 29°54'18" L or 29°54' L. One that rounds to zero has R, as zero does.
pub fn Deflection.text_to_nearest(self, precision: Precision) -> Text {
  spec nearest = rounded_to(@in_tenths, precision)

  claim result.bytes
    == in_whole_marks(nearest.abs(), precision) + if nearest < 0 { " L" } else { " R" }
  claim has_no_sixty_in_whole_marks(result.bytes[..result.size - 2], precision)

  rounded = Rounded(@in_tenths, precision)
  "{rounded.marks()} {if rounded.is_negative { "L" } else { "R" }}"
}

// The parts of a rounded figure. It isn't an Angle, since it may be a whole turn or more, or a
// Sweep, since the largest of those would overflow as it rounded up.
data Rounded {
  precision: Precision,
  is_negative: Bool,
  degrees: Size,
  minutes: Minutes,
  seconds: Seconds,
}

fn Rounded.new(tenths: Int, precision: Precision) -> Rounded {
  spec nearest = rounded_to(tenths, precision)

  claim result.precision == precision and result.is_negative == (nearest < 0)
  claim result.degrees * 36_000 + result.minutes * 600 + result.seconds * 10 == nearest.abs()

  count = tenths.mul_div(1, precision.tenths, :half_even) else never
  seconds = count.abs() * (precision.tenths / tenths_per_second)
  Rounded {
    precision,
    is_negative: count < 0,
    degrees: seconds / 3600,
    minutes: seconds / 60 % 60,
    seconds: seconds % 60,
  }
}

// Its size in marks, with no sign.
fn Rounded.marks(self) -> Text {
  to_minute = "{@degrees}°{@minutes.zero_pad(2)}'"
  match @precision {
    :second => "{to_minute}{@seconds.zero_pad(2)}\""
    :minute => to_minute
  }
}

// Its size in words, with no sign.
fn Rounded.words(self) -> Text {
  to_minute = "{@degrees.with_noun("degree")} {@minutes.with_noun("minute")}"
  match @precision {
    :second => "{to_minute} {@seconds.with_noun("second")}"
    :minute => to_minute
  }
}

// The count of tenths that's printed for an exact one. This doesn't use Precision's table, so it
// checks that too.
pub spec fn rounded_to(count: Int, precision: Precision) -> Int {
  match precision {
    :second => nearest_to(count, 10) * 10
    :minute => nearest_to(count, 600) * 600
  }
}

// A rounded figure is at most half a second or half a minute out, and printing it drops nothing
// more. Its sign makes no difference to its size.
pub proof fn rounding_stays_close(count: Int) {
  spec to_second = rounded_to(count, :second)
  spec to_minute = rounded_to(count, :minute)

  claim (to_second - count).abs() <= 5 and to_second % 10 == 0
  claim (to_minute - count).abs() <= 300 and to_minute % 600 == 0
  claim rounded_to(-count, :second) == -to_second and rounded_to(-count, :minute) == -to_minute
}

pub spec fn azimuth_rounded_to(azimuth: Angle, precision: Precision) -> Int {
  rounded_to(azimuth.in_tenths(), precision) % 12_960_000
}

// A rounded azimuth is less than a whole turn, and is at most half a second or half a minute out
// around the circle. Printing it drops nothing more.
pub proof fn azimuth_stays_close(azimuth: Angle) {
  spec to_second = azimuth_rounded_to(azimuth, :second)
  spec to_minute = azimuth_rounded_to(azimuth, :minute)

  claim 0 <= to_second < 12_960_000 and 0 <= to_minute < 12_960_000
  claim short_way_around(to_second - azimuth.in_tenths()).abs() <= 5 and to_second % 10 == 0
  claim short_way_around(to_minute - azimuth.in_tenths()).abs() <= 300 and to_minute % 600 == 0
}

// How a count of tenths is written, once it's a whole number of seconds or minutes.
pub spec fn in_whole_marks(count: Int, precision: Precision) -> [u8] {
  sign = if count < 0 { "-" } else { "" }
  minutes = count.abs() / 600 % 60
  seconds = count.abs() / 10 % 60
  "{sign}{count.abs() / 36_000}°{minutes / 10}{minutes % 10}'" + match precision {
    :second => "{seconds / 10}{seconds % 10}\""
    :minute => ""
  }
}

pub spec fn in_whole_words(count: Int, precision: Precision) -> [u8] {
  counted(count / 36_000, " degree")
    + " "
    + counted(count / 600 % 60, " minute")
    + match precision {
      :second => " " + counted(count / 10 % 60, " second")
      :minute => ""
    }
}
