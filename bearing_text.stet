// Prints a bearing exactly, in marks or in words.

part of bearings

// Prints as S 46°34'47.8" E.
Bearing is Shown {
  fn text(self) -> Text {
    claim result.bytes == bearing_in_marks(self)
    claim has_no_sixty_in_marks(result.bytes[..result.size - 2])

    @quadrant.with_initials(@angle.text())
  }
}

// Puts the initials around an angle's text, whether it's exact or rounded.
fn Quadrant.with_initials(self, angle: Str) -> Text {
  "{initial_of(@from)} {angle} {initial_of(@toward)}"
}

// Spells the bearing out as a deed does: South 46 degrees 34 minutes 47.8 seconds East.
pub fn Bearing.in_words(self) -> Text {
  claim result.bytes == bearing_in_words(self)
  claim has_no_sixty_in_words(result.bytes)

  degrees = @angle.degrees().with_noun("degree", "degrees")
  minutes = @angle.minutes().with_noun("minute", "minutes")
  seconds = "{@angle.seconds()}.{@angle.tenths()} seconds"
  "{@quadrant.from} {degrees} {minutes} {seconds} {@quadrant.toward}"
}

// How a bearing is written. These don't use Quadrant's table, so they check it too.
pub spec fn bearing_in_marks(bearing: Bearing) -> [u8] {
  between_initials(bearing.quadrant, in_marks(bearing.angle.in_tenths()))
}

pub spec fn between_initials(quadrant: Quadrant, angle: [u8]) -> [u8] {
  match quadrant {
    :north_east => "N " + angle + " E"
    :south_east => "S " + angle + " E"
    :south_west => "S " + angle + " W"
    :north_west => "N " + angle + " W"
  }
}

pub spec fn bearing_in_words(bearing: Bearing) -> [u8] {
  count = bearing.angle.in_tenths()
  angle = counted(count / 36_000, " degree")
    + " "
    + counted(count / 600 % 60, " minute")
    + " {count / 10 % 60}.{count % 10} seconds"

  between_names(bearing.quadrant, angle)
}

pub spec fn between_names(quadrant: Quadrant, angle: [u8]) -> [u8] {
  match quadrant {
    :north_east => "North " + angle + " East"
    :south_east => "South " + angle + " East"
    :south_west => "South " + angle + " West"
    :north_west => "North " + angle + " West"
  }
}

spec fn counted(n: Int, noun: [u8]) -> [u8] {
  "{n}" + noun + if n == 1 { "" } else { "s" }
}
