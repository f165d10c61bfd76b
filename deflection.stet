// Deflections, such as 12°30'00.0" R, which turn from straight ahead.

part of bearings

// A turn of less than 180° to either side. One to the left is negative, so zero has just one form.
pub type Deflection { pub readonly in_tenths: Int }
  claim -180 * tenths_per_degree < @in_tenths < 180 * tenths_per_degree

Deflection is Equal

// Returns none if the angle is 180° or more.
pub fn Deflection.of(angle: Angle, hand: Hand) -> Deflection? {
  claim (result is not none) == (angle.in_tenths() < 180 * tenths_per_degree)
  claim if result is some(deflection) {
    deflection.in_tenths == if hand == :right { angle.in_tenths() } else { -angle.in_tenths() }
  }

  claim never allocates

  size: Int = angle.in_tenths()
  if size >= tenths_per_half_turn { return none }
  Deflection { in_tenths: if hand == :right { size } else { -size } }
}

// How far it turns, whichever its side.
pub fn Deflection.angle(self) -> Angle {
  claim result.in_tenths() == @in_tenths.abs()
  claim never allocates

  Angle.from_tenths(@in_tenths.abs())
}

// The side that it turns to. Zero counts as right.
pub fn Deflection.hand(self) -> Hand {
  claim (result == :left) == (@in_tenths < 0)
  claim never allocates

  if @in_tenths < 0 { :left } else { :right }
}

// Prints as 12°30'00.0" R.
Deflection is Shown {
  fn text(self) -> Text {
    claim result.bytes == in_marks(@in_tenths.abs()) + if @in_tenths < 0 { " L" } else { " R" }
    claim has_no_sixty_in_marks(result.bytes[..result.size - 2])

    "{@angle()} {if @hand() == :left { "L" } else { "R" }}"
  }
}
