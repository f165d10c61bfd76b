// Reads quadrant bearings.

part of bearings

// Reads a bearing in letters or in words, with its angle in any form that Angle.parse reads. It
// also reads Due North, Due East, Due South and Due West. A period may follow the last word.
pub fn Bearing.parse(text: Str) -> Bearing fails ReadError {
  claim if succeeds { is_bearing_typed_as(trimmed(text.bytes), result) }
  claim never allocates

  var scanner = Scanner(text)
  if scanner.accept("due") { return scanner.cardinal_point() }
  from_north = scanner.is_first_of("north", "south")
  angle = scanner.angle_before_point()
  ending = scanner.rest
  toward_east = scanner.is_first_of("east", "west") catch _ { fail refusal_of(ending) }
  if not scanner.rest.is_empty() { fail refusal_of(ending) }

  // The ending is just a compass point, so the angle took in every number and mark.
  prove not is_at_stray_letter(ending)
  prove is_typed_as(trimmed(text.bytes), angle)
  prove not ends_in_blank(ending)
  Bearing.of(quadrant_of(from_north, toward_east), angle) else fail ReadError.past_ninety_degrees
}

// Reads all that follows "Due", which has to be a blank and then a compass point's whole name.
fn Scanner.cardinal_point(edit self) -> Bearing fails ReadError {
  claim if succeeds { is_cardinal_point(after_blanks(old @rest), result) }

  size_with_blanks = @rest.size
  @skip_blanks()
  if @rest.size == size_with_blanks { fail ReadError.not_a_bearing }
  word = @rest.strip_suffix(".") else @rest
  for (name, degrees) in [("north", 0), ("east", 90), ("south", 180), ("west", 270)] {
    if word.equals_no_case_ascii(name) { return Angle(degrees).bearing() }
  }

  fail ReadError.not_a_bearing
}

// Why what follows the angle isn't just a compass point. If it ends in one, the slip comes earlier.
fn refusal_of(ending: [u8]) -> ReadError {
  points = ["east", "east.", "e", "e.", "west", "west.", "w", "w."]
  has_point = points.any(point => ending.last_items(point.size).equals_no_case_ascii(point))
  if has_point { :not_an_angle } else { :not_a_bearing }
}

table quadrant_of(from_north: Bool, toward_east: Bool) -> Quadrant {
  true  | true  => :north_east
  false | true  => :south_east
  false | false => :south_west
  true  | false => :north_west
}

// Reads one of two compass points, and says whether it was the first.
fn Scanner.is_first_of(edit self, first: Str, second: Str) -> Bool fails ReadError {
  proved require is_word(first.bytes) and is_word(second.bytes)
  claim if succeeds {
    skips_point(old @rest, @rest, if result { first.bytes } else { second.bytes })
  }

  if @accept_point(first) { return true }
  if @accept_point(second) { return false }
  fail ReadError.not_a_bearing
}

// Moves past a compass point's name, or its initial with or without a period. A period after the
// name has to end the text.
fn Scanner.accept_point(edit self, name: Str) -> Bool {
  proved require is_word(name.bytes)
  claim if result {
    skips_point(old @rest, @rest, name.bytes)
  } else {
    @rest == after_blanks(old @rest) and from_first_digit(@rest) == from_first_digit(old @rest)
  }

  @skip_blanks()
  if @accept(name) {
    if @rest.size == 1 { _ = @accept(".") }
  } else {
    if not @accept(name.first_chars(1)) { return false }
    _ = @accept(".")
  }

  @skip_blanks()
  true
}

// Reads an angle as Scanner.angle does, except that a comma after a mark may end it.
fn Scanner.angle_before_point(edit self) -> Angle fails ReadError {
  claim if succeeds and has_no_more_parts(@rest) { is_typed_as(old @rest, result) }
  claim (old @rest).ends_with(@rest)

  first = @first_part()
  spec after_first = @rest
  var part = first, angle = first.angle()
  loop {
    invariant is_read_up_to(first, after_first, part, @rest, angle)
    invariant (old @rest).ends_with(@rest)
    decreases Int(part.column)

    if part.mark is not none and @accept_comma_before_point() { return angle }
    part = @part_after(part) else return angle
    angle = angle.plus(part.angle())
  }
}

// Moves past the comma of "North 45 degrees, East", which has no number after it.
fn Scanner.accept_comma_before_point(edit self) -> Bool {
  claim skips_to(old @rest, @rest)

  var ahead = copy self
  if not ahead.accept(",") { return false }
  ahead.skip_blanks()
  if ahead.rest.first() is not some('e' | 'E' | 'w' | 'W') { return false }
  @rest = ahead.rest
  true
}
