// Quadrant bearings, such as S 46°34'47.8" E, which turn from north or south toward east or west.

part of bearings

pub table Quadrant | from: Str | toward: Str {
  north_east       | "North"   | "East"
  south_east       | "South"   | "East"
  south_west       | "South"   | "West"
  north_west       | "North"   | "West"
}

pub type Bearing { pub readonly quadrant: Quadrant, pub readonly angle: Angle }
  claim @angle.in_tenths() <= 90 * tenths_per_degree

// This compares how bearings are written. N 90° E and S 90° E differ, but have equal azimuths.
Bearing is Equal

// Returns none if the angle is more than 90°.
pub fn Bearing.of(quadrant: Quadrant, angle: Angle) -> Bearing? {
  claim (result is not none) == (angle.in_tenths() <= 90 * tenths_per_degree)
  claim if result is some(bearing) { bearing.quadrant == quadrant and bearing.angle == angle }
  claim never allocates

  if angle <= Angle(90) { Bearing { quadrant, angle } } else { none }
}

// This azimuth as a quadrant bearing. The cardinal points are N 0° E, N 90° E, S 0° E and N 90° W.
pub fn Angle.bearing(self) -> Bearing {
  claim result.azimuth() == self
  claim never allocates

  if self <= Angle(90) {
    Bearing { quadrant: :north_east, angle: self }
  } else if self <= Angle(180) {
    Bearing { quadrant: :south_east, angle: Angle(180).minus(self) }
  } else if self < Angle(270) {
    Bearing { quadrant: :south_west, angle: @minus(Angle(180)) }
  } else {
    Bearing { quadrant: :north_west, angle: Angle(0).minus(self) }
  }
}

pub fn Bearing.azimuth(self) -> Angle {
  spec turned = @angle.in_tenths()

  claim result.in_tenths() == match @quadrant {
    :north_east => turned
    :south_east => 180 * tenths_per_degree - turned
    :south_west => 180 * tenths_per_degree + turned
    :north_west => (tenths_per_turn - turned) % tenths_per_turn
  }

  claim never allocates

  match @quadrant {
    :north_east => @angle
    :south_east => Angle(180).minus(@angle)
    :south_west => Angle(180).plus(@angle)
    :north_west => Angle(0).minus(@angle)
  }
}

// Prints as S 46°34'47.8" E.
Bearing is Shown {
  fn text(self) -> Text {
    "{@quadrant.from.first_chars(1)} {@angle} {@quadrant.toward.first_chars(1)}"
  }
}

// Spells the bearing out as a deed does: South 46 degrees 34 minutes 47.8 seconds East.
pub fn Bearing.in_words(self) -> Text {
  degrees = @angle.degrees().with_noun("degree", "degrees")
  minutes = @angle.minutes().with_noun("minute", "minutes")
  seconds = "{@angle.seconds()}.{@angle.tenths()} seconds"
  "{@quadrant.from} {degrees} {minutes} {seconds} {@quadrant.toward}"
}

// Reads a bearing in letters or in words, with its angle in any form that Angle.parse reads.
pub fn Bearing.parse(text: Str) -> Bearing fails ReadError {
  claim never allocates

  var scanner = Scanner { rest: text.trim() }
  from_north = scanner.is_first_of("north", "south")
  angle = scanner.angle()
  toward_east = scanner.is_first_of("east", "west")
  if not scanner.rest.is_empty() { fail ReadError.not_a_bearing }
  Bearing.of(quadrant_of(from_north, toward_east), angle) else fail ReadError.past_ninety_degrees
}

table quadrant_of(from_north: Bool, toward_east: Bool) -> Quadrant {
  true  | true  => :north_east
  false | true  => :south_east
  false | false => :south_west
  true  | false => :north_west
}

// Reads one of two compass points, and says whether it was the first.
fn Scanner.is_first_of(edit self, first: Str, second: Str) -> Bool fails ReadError {
  if @accept_point(first) { return true }
  if @accept_point(second) { return false }
  fail ReadError.not_a_bearing
}

// Moves past a compass point's name, or its initial with or without a period.
fn Scanner.accept_point(edit self, name: Str) -> Bool {
  @skip_blanks()
  if not @accept(name) {
    if not @accept(name.first_chars(1)) { return false }
    _ = @accept(".")
  }

  @skip_blanks()
  true
}
