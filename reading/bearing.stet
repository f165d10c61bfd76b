// Reads quadrant bearings.

part of bearings

const north_or_south = [Point.north, Point.south]
const east_or_west = [Point.east, Point.west]

// Reads a bearing in letters or in words, with its angle in any form that Angle.parse reads. It
// also reads Due North, Due East, Due South and Due West. A period may follow the last word.
pub fn Bearing.parse(text: Str) -> Bearing fails ReadError {
  claim if succeeds { is_bearing_typed_as(trimmed(text.bytes), result) }
  claim never allocates

  var scanner = Scanner(text)
  if scanner.accept("due") { return Angle(scanner.due_point().degrees).bearing() }
  from = scanner.opening_point()
  angle = scanner.angle_before_point()
  toward = scanner.closing_point()
  quadrant = quadrant_of(from_north: from == :north, toward_east: toward == :east)
  Bearing.of(quadrant, angle) else fail ReadError.past_ninety_degrees
}

table quadrant_of(from_north: Bool, toward_east: Bool) -> Quadrant {
  true  | true  => :north_east
  false | true  => :south_east
  false | false => :south_west
  true  | false => :north_west
}

// Reads all that follows "Due", which has to be a blank and then a point's whole word.
fn Scanner.due_point(edit self) -> Point fails ReadError {
  claim if succeeds {
    is_cardinal_point(after_blanks(old @rest), Angle(result.degrees).bearing())
  }

  size_with_blanks = @rest.size
  @skip_blanks()
  if @rest.size == size_with_blanks { fail ReadError.not_a_bearing }
  ending = @ending()
  for point in Point.all {
    if ending.equals_no_case_ascii(point.word) { return point }
  }

  fail ReadError.not_a_bearing
}

// Reads north or south, as a word or an initial. A period straight after an initial belongs to it.
fn Scanner.opening_point(edit self) -> Point fails ReadError {
  claim if succeeds {
    skips_to(old @rest, @rest)
      and ((result == :north and begins(old @rest, "n"))
        or (result == :south and begins(old @rest, "s")))
  }

  for point in north_or_south {
    if not @accept(point.word) {
      if not @accept(initial_of(point.word)) { continue }
      _ = @accept(".")
    }

    @skip_blanks()
    return point
  }

  fail ReadError.not_a_bearing
}

// Reads all that follows the angle, which has to be east or west, as a word or an initial.
fn Scanner.closing_point(edit self) -> Point fails ReadError {
  claim if succeeds {
    has_no_more_parts(old @rest)
      and ((result == :east and ends_in_point(old @rest, "east"))
        or (result == :west and ends_in_point(old @rest, "west")))
  }

  @skip_blanks()
  ending = @ending()
  for point in east_or_west {
    for spelling in [initial_of(point.word), point.word] {
      if not ending.ends_with_no_case_ascii(spelling) { continue }

      // Both compass points are there, so whatever is left over is a slip in the angle.
      if ending.size > spelling.size { fail ReadError.not_an_angle }
      return point
    }
  }

  fail ReadError.not_a_bearing
}

// The rest of the bearing, without the one period that may end it.
fn Scanner.ending(self) -> [u8] { @rest.strip_suffix(".") else @rest }

// Reads an angle as Scanner.angle does, except that a comma after a mark may end it.
fn Scanner.angle_before_point(edit self) -> Angle fails ReadError {
  claim if succeeds and has_no_more_parts(@rest) { is_typed_as(old @rest, result) }
  claim (old @rest).ends_with(@rest)

  first = @first_part()
  spec after_first = @rest
  var part = first, angle = first.angle()
  loop {
    invariant is_read_up_to(first, after_first, part, @rest, angle)
    invariant (old @rest).ends_with(@rest)
    decreases Int(part.column)

    if part.mark is not none and @accept_comma_before_point() { return angle }
    part = @part_after(part) else return angle
    angle = angle.plus(part.angle())
  }
}

// Moves past the comma of "North 45 degrees, East", which has no number after it.
fn Scanner.accept_comma_before_point(edit self) -> Bool {
  claim skips_to(old @rest, @rest)

  var ahead = copy self
  if not ahead.accept(",") { return false }
  ahead.skip_blanks()
  letter = ahead.rest.first() else return false
  if not east_or_west.any(point => letter.upper_ascii() == point.word[0]) { return false }
  @rest = ahead.rest
  true
}
