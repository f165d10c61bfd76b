// Reads degrees, minutes and seconds as people write them. Each part is found, and then its size is
// judged, before the next is looked at. So a text is refused for its first bad part.
//
// The steps are inline, since reading takes about a tenth more instructions if they're called.

part of bearings

// Reads degrees, minutes and seconds, as in 47°38'52.7", 47-38-52.7, 47 38 52.7 or
// 47 degrees 38 minutes. Parts may be left off the end, or anywhere if the others have their marks.
// A bare number is degrees, so read a tolerance with Angle.parse_tolerance.
pub fn Angle.parse(text: Str) -> Angle fails ReadError {
  claim if succeeds { is_typed_as(trimmed(text.bytes), result) }
  claim never allocates

  var scanner = Scanner(text)
  angle = scanner.angle()
  scanner.finish()
  angle
}

// Reads as many parts as there are, and leaves whatever follows them.
fn Scanner.angle(edit self) -> Angle fails ReadError {
  claim if succeeds and has_no_more_parts(@rest) { is_typed_as(old @rest, result) }
  claim (old @rest).ends_with(@rest)

  first = @first_part()
  @angle_from(first)
}

// Reads the rest of the angle that begins with this part.
inline fn Scanner.angle_from(edit self, first: Part) -> Angle fails ReadError {
  claim if succeeds and has_no_more_parts(@rest) {
    said_from(first, old @rest) == said_by(result) and not is_at_stray_letter(old @rest)
  }

  claim (old @rest).ends_with(@rest)

  var part = first, angle = first.angle()
  loop {
    invariant is_read_up_to(first, old @rest, part, @rest, angle)
    invariant (old @rest).ends_with(@rest)
    decreases Int(part.column)

    part = @part_after(part) else return angle
    angle = angle.plus(part.angle())
  }
}

// One number of an angle. Its column is that of its mark, or else the one that comes next.
type Part { number: Numeral, mark: Mark?, column: Column }
  claim @column != :tenths

inline fn Scanner.first_part(edit self) -> Part fails ReadError {
  @part(after: none, place: :degrees)
}

// Reads a separator and the next part, or returns none if the angle has ended.
inline fn Scanner.part_after(edit self, previous: Part) -> Part? fails ReadError {
  claim if succeeds and result is some(part) {
    Int(part.column) < Int(previous.column)
      and not is_at_stray_letter(old @rest)
      and is_first_in(old @rest, column_after(previous.column), part, @rest)
  }

  claim if succeeds and result is none {
    skips_to(old @rest, @rest) and (if is_at_stray_letter(old @rest) { @rest == old @rest })
  }

  claim (old @rest).ends_with(@rest)

  if previous.column == :seconds { return none }
  is_bare = previous.mark is none
  separator = if is_bare { @separator_after_number() } else { @separator_after_mark() }
  @skip_blanks()
  if separator == :missing and not @is_at_digit() { return none }

  place: Column = if previous.column == :degrees { :minutes } else { :seconds }
  part = @part(after: previous.mark, place)
  if separator == :before_marked_number and part.mark is none { fail ReadError.not_an_angle }

  // The parts go from large to small. A column may be left out only after a mark, since in 12 15"
  // the 12 could be degrees or minutes.
  if Int(part.column) > Int(place) { fail ReadError.not_an_angle }
  if is_bare and part.column != place { fail ReadError.not_an_angle }
  part
}

// Reads a number and any mark that it has. Without one, it goes in the column `place`.
inline fn Scanner.part(edit self, after: Mark?, place: Column) -> Part fails ReadError {
  proved require place != :tenths
  claim if succeeds {
    is_first_in(old @rest, place, result, @rest) and from_first_digit(old @rest) == old @rest
  }

  claim (old @rest).ends_with(@rest)

  number = @numeral()
  mark = @unit_mark(previous: after) else return Part { number, mark: none, column: place }

  // 47 deg.5 may mean 47.5°.
  if mark.spelling.ends_with(".") and @is_at_digit() { fail ReadError.not_an_angle }
  Part { number, mark, column: mark.column }
}

// The angle of this part alone, if it fits its column.
inline fn Part.angle(self) -> Angle fails ReadError {
  claim if succeeds { @said() == said_by(result) }

  match @column {
    :degrees => {
      degrees = @amount(below: 360, too_large: :whole_turn_or_more)

      // 0030 is 0°30' to those who pack their digits.
      if @number.whole.size > 3 { fail ReadError.not_an_angle }
      Angle(degrees.whole)
    }
    :minutes => Angle(0, @amount(below: 60, too_large: :sixty_minutes_or_more).whole)
    else => {
      seconds = @amount(below: 60, too_large: :sixty_seconds_or_more)
      Angle(0, 0, seconds.whole, seconds.tenths)
    }
  }
}

// How many of its unit a part has. Only seconds can have tenths.
data Amount { whole: Int, tenths: Tenths }

inline fn Part.amount(self, below: Int, too_large: ReadError) -> Amount fails ReadError {
  // 45.30 is 45°18' to some people, and 45°30' to a calculator, so only seconds have a fraction.
  if @column != :seconds and not @number.fraction.is_empty() { fail ReadError.not_an_angle }
  whole = @number.whole_below(below) else fail too_large
  tenths = @number.exact_tenths() else fail ReadError.finer_than_a_tenth
  Amount { whole, tenths }
}

// What has to come after a separator.
type Separator = missing | before_number | before_marked_number

fn Scanner.separator_after_number(edit self) -> Separator {
  claim skips_to(old @rest, @rest)
  claim if is_at_stray_letter(old @rest) { result == :missing and @rest == old @rest }

  if @accept("-") or @accept(":") { :before_number } else { :missing }
}

fn Scanner.separator_after_mark(edit self) -> Separator {
  claim skips_to(old @rest, @rest)

  if @accept("-") { return :before_marked_number }

  // 47°38',5 is 38.5 minutes to those who write a decimal comma, and 47°38',5" has five seconds.
  has_comma = @accept(",")
  if has_comma and @is_at_digit() { return :before_marked_number }
  @skip_blanks()
  if @accept("and") { :before_marked_number } else if has_comma { :before_number } else { :missing }
}
