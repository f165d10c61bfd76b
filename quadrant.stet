// Quadrant bearings, such as S 46°34'47.8" E, which turn from north or south toward east or west.

part of bearings

// Printing and reading both take their spellings from here.
table Point | word: Str | degrees: Degrees {
  north     | "North"   | 0
  east      | "East"    | 90
  south     | "South"   | 180
  west      | "West"    | 270
}

pub table Quadrant | from: Str        | toward: Str {
  north_east       | Point.north.word | Point.east.word
  south_east       | Point.south.word | Point.east.word
  south_west       | Point.south.word | Point.west.word
  north_west       | Point.north.word | Point.west.word
}

fn initial_of(word: Str) -> Str { word.first_bytes(1) }

pub type Bearing { pub readonly quadrant: Quadrant, pub readonly angle: Angle }
  claim @angle.in_tenths() <= 90 * tenths_per_degree

// This compares how bearings are written. N 90° E and S 90° E differ, but have equal azimuths.
Bearing is Equal

// Returns none if the angle is more than 90°.
pub fn Bearing.of(quadrant: Quadrant, angle: Angle) -> Bearing? {
  claim (result is not none) == (angle.in_tenths() <= 90 * tenths_per_degree)
  claim if result is some(bearing) { bearing.quadrant == quadrant and bearing.angle == angle }
  claim never allocates

  if angle <= Angle(90) { Bearing { quadrant, angle } } else { none }
}

// This azimuth as a quadrant bearing. The cardinal points are N 0° E, N 90° E, S 0° E and N 90° W.
pub fn Angle.bearing(self) -> Bearing {
  claim result.azimuth() == self
  claim if self == Angle(0) or self == Angle(90) { result.quadrant == :north_east }
  claim if self == Angle(180) { result.quadrant == :south_east }
  claim if self == Angle(270) { result.quadrant == :north_west }
  claim never allocates

  if self <= Angle(90) {
    Bearing { quadrant: :north_east, angle: self }
  } else if self <= Angle(180) {
    Bearing { quadrant: :south_east, angle: Angle(180).minus(self) }
  } else if self < Angle(270) {
    Bearing { quadrant: :south_west, angle: @minus(Angle(180)) }
  } else {
    Bearing { quadrant: :north_west, angle: Angle(0).minus(self) }
  }
}

pub fn Bearing.azimuth(self) -> Angle {
  spec turned = @angle.in_tenths()

  claim result.in_tenths() == match @quadrant {
    :north_east => turned
    :south_east => 180 * tenths_per_degree - turned
    :south_west => 180 * tenths_per_degree + turned
    :north_west => (tenths_per_turn - turned) % tenths_per_turn
  }

  claim never allocates

  match @quadrant {
    :north_east => @angle
    :south_east => Angle(180).minus(@angle)
    :south_west => Angle(180).plus(@angle)
    :north_west => Angle(0).minus(@angle)
  }
}

// A bearing comes back from its azimuth as it was written, unless it's a cardinal point, which can
// be written from either side.
pub proof fn bearing_comes_back(bearing: Bearing) {
  spec back = bearing.azimuth().bearing()

  claim back.angle == bearing.angle
  claim if Angle(0) < bearing.angle < Angle(90) { back.quadrant == bearing.quadrant }

  order_is_by_size(back.angle, bearing.angle)
  order_is_by_size(Angle(0), bearing.angle)
}
