// Reads angles as people write them.

part of bearings

pub type ReadError =
  | not_an_angle
  | whole_turn_or_more
  | sixty_minutes_or_more
  | sixty_seconds_or_more
  | finer_than_a_tenth
  | not_a_bearing
  | past_ninety_degrees
  | tolerance_without_mark
  | deflection_without_side
  | half_turn_or_more

ReadError is Shown {
  fn text(self) -> Text {
    match self {
      :not_an_angle => "that isn't an angle in this notation"
      :whole_turn_or_more => "an angle must be less than a whole turn"
      :sixty_minutes_or_more => "the minutes must be less than sixty"
      :sixty_seconds_or_more => "the seconds must be less than sixty"
      :finer_than_a_tenth => "the seconds can't be finer than a tenth"
      :not_a_bearing => "a bearing must begin with north or south, and end with east or west"
      :past_ninety_degrees => "a bearing's angle can't be more than ninety degrees"
      :tolerance_without_mark => `a tolerance's first number must have a mark, as in 30"`
      :deflection_without_side => "a deflection must end with its side, such as R or L"
      :half_turn_or_more => "a deflection must be less than 180°"
    }
  }
}

// Reads degrees, minutes and seconds, as in 47°38'52.7", 47-38-52.7, 47 38 52.7 or
// 47 degrees 38 minutes. Parts may be left off the end, or anywhere if the others have their marks.
// A bare number is degrees, so read a tolerance with Angle.parse_tolerance.
pub fn Angle.parse(text: Str) -> Angle fails ReadError {
  claim if succeeds { is_typed_as(trimmed(text.bytes), result) }
  claim never allocates

  var scanner = Scanner(text)
  angle = scanner.angle()
  scanner.finish()
  angle
}

// The marks that may follow a number. One that begins with another has to come before it.
const unit_marks: [(Str, Column)] = [
  ("°", :degrees),
  ("''", :seconds),
  ("'", :minutes),
  ("\"", :seconds),
  ("º", :degrees),
  ("’’", :seconds),
  ("’", :minutes),
  ("”", :seconds),
  ("′", :minutes),
  ("\u{2033}", :seconds),
  ("degrees", :degrees),
  ("degree", :degrees),
  ("deg.", :degrees),
  ("deg", :degrees),
  ("d", :degrees),
  ("minutes", :minutes),
  ("minute", :minutes),
  ("min.", :minutes),
  ("min", :minutes),
  ("m", :minutes),
  ("seconds", :seconds),
  ("second", :seconds),
  ("sec.", :seconds),
  ("sec", :seconds),
  ("s", :seconds),
]

type Mark { spelling: Str, column: Column }

// The letters m and s are only marks in a run such as 47d38m52s, so the S of N 45 SE isn't one.
fn may_follow(spelling: Str, previous: Mark?) -> Bool {
  match spelling {
    "m" => previous?.spelling == "d"
    "s" => previous?.spelling == "m"
    else => true
  }
}

const digit_set = ascii_set("0123456789")

// Pasted text has these, and `trim` doesn't count them as blanks.
const non_breaking_space = "\u{a0}"

// The text that hasn't been read yet.
type Scanner { rest: [u8] }

// The digits on each side of a decimal point. Without a point, the fraction is empty.
type Numeral { whole: [u8], fraction: [u8] }
  claim every byte in @fraction { byte.is_digit() }

// Leaves out the blanks at both ends of the text.
fn Scanner.new(text: Str) -> Scanner {
  claim result.rest == trimmed(text.bytes)

  var rest = text.bytes.trim_end()
  while rest.strip_suffix(non_breaking_space) is some(before) {
    invariant before_blanks(rest) == before_blanks(text.bytes) and rest == rest.trim_end()

    rest = before.trim_end()
  }

  var scanner = Scanner { rest }
  scanner.skip_blanks()
  scanner
}

fn Scanner.angle(edit self) -> Angle fails ReadError {
  claim if succeeds and from_first_digit(@rest).size == 0 and not is_at_stray_letter(@rest) {
    is_typed_as(old @rest, result)
  }

  claim (old @rest).ends_with(@rest)

  var degrees: Degrees = 0, minutes: Minutes = 0, seconds: Seconds = 0, tenths: Tenths = 0
  var next = Column.degrees, may_skip = true, needs_mark = false
  var mark: Mark? = none
  for done in 0..3 {
    invariant Int(next) <= Int(Column.degrees) - done and seconds == 0 and tenths == 0
    invariant is_read_up_to(old @rest, @rest, next, degrees, minutes)
    invariant (old @rest).ends_with(@rest)

    number = @numeral()
    mark = @unit_mark(previous: mark)
    if needs_mark and mark is none { fail ReadError.not_an_angle }

    // 47 deg.5 may mean 47.5°.
    if mark is some(found) and found.spelling.ends_with(".") and @is_at_digit() {
      fail ReadError.not_an_angle
    }

    column = mark?.column else next
    if Int(column) > Int(next) or (column != next and not may_skip) { fail ReadError.not_an_angle }

    // 45.30 is 45°18' to some people, and 45°30' to a calculator, so only seconds have a fraction.
    if column != :seconds and not number.fraction.is_empty() { fail ReadError.not_an_angle }

    match column {
      :degrees => {
        degrees = number.whole_below(360) else fail ReadError.whole_turn_or_more

        // 0030 is 0°30' to those who pack their digits.
        if number.whole.size > 3 { fail ReadError.not_an_angle }
        next = :minutes
      }
      :minutes => {
        minutes = number.whole_below(60) else fail ReadError.sixty_minutes_or_more
        next = :seconds
      }
      else => {
        seconds = number.whole_below(60) else fail ReadError.sixty_seconds_or_more
        tenths = number.exact_tenths() else fail ReadError.finer_than_a_tenth
      }
    }

    if mark is not none and @accept_comma_before_point() { break }
    if column == :seconds { break }

    // In 12 15", the 12 could be degrees or minutes.
    may_skip = mark is not none
    separator = if mark is none { @separator_after_number() } else { @separator_after_mark() }
    needs_mark = separator == :before_marked_number
    @skip_blanks()
    if separator == :missing and not @is_at_digit() { break }
  }

  Angle(degrees, minutes, seconds, tenths)
}

// What has to come after a separator.
type Separator = missing | before_number | before_marked_number

fn Scanner.separator_after_number(edit self) -> Separator {
  claim skips_to(old @rest, @rest)
  claim if is_at_stray_letter(old @rest) { result == :missing and @rest == old @rest }

  if @accept("-") or @accept(":") { :before_number } else { :missing }
}

fn Scanner.separator_after_mark(edit self) -> Separator {
  claim skips_to(old @rest, @rest)

  if @accept("-") { return :before_marked_number }

  // 47°38',5 is 38.5 minutes to those who write a decimal comma, and 47°38',5" has five seconds.
  has_comma = @accept(",")
  if has_comma and @is_at_digit() { return :before_marked_number }
  @skip_blanks()
  if @accept("and") { :before_marked_number } else if has_comma { :before_number } else { :missing }
}

fn Scanner.numeral(edit self) -> Numeral fails ReadError {
  claim if succeeds {
    result.whole == digits_in(old @rest)
      and result.fraction == fraction_in(old @rest)
      and from_first_digit(old @rest) == old @rest
      and (old @rest).size > 0
      and @rest == after_number(old @rest)
  }

  claim (old @rest).ends_with(@rest)

  whole = @digits()
  fraction = if @accept(".") { @digits() } else { whole[..0] }
  Numeral { whole, fraction }
}

fn Scanner.digits(edit self) -> [u8] fails ReadError {
  claim if succeeds {
    every byte in result { byte.is_digit() }
  }

  claim if succeeds {
    result == digits_in(old @rest) and @rest == (old @rest)[result.size..]
  }

  end = @rest.skip(0, digit_set)
  if end == 0 { fail ReadError.not_an_angle }
  digits = @rest[..end]
  @rest = @rest[end..]
  digits
}

fn Scanner.unit_mark(edit self, previous: Mark?) -> Mark? {
  claim result?.column == column_marked(after_blanks(old @rest))
    or (result is none and is_at_stray_letter(@rest))
  claim (old @rest).ends_with(@rest)
  claim from_first_digit(@rest) == from_first_digit(old @rest)

  @skip_blanks()
  initial = (try @rest.first()).lower_ascii()
  for (spelling, column) in unit_marks {
    if spelling[0] != initial { continue }
    if may_follow(spelling, previous) and @accept(spelling) { return Mark { spelling, column } }
  }

  none
}

// Moves past the word if it comes next, in either case.
inline fn Scanner.accept(edit self, word: Str) -> Bool {
  claim result == begins(old @rest, word.bytes)
  claim @rest == if result { (old @rest)[word.size..] } else { old @rest }
  claim if every byte in word.bytes { not byte.is_digit() } {
    from_first_digit(@rest) == from_first_digit(old @rest)
  }

  if word.size > @rest.size or not @rest[..word.size].equals_no_case_ascii(word) { return false }
  proof skips_no_number(@rest, word.size)
  @rest = @rest[word.size..]
  true
}

fn Scanner.is_at_digit(self) -> Bool { @rest.first() is some(byte) and byte.is_digit() }

inline fn Scanner.skip_blanks(edit self) {
  claim @rest == after_blanks(old @rest)
  claim skips_to(old @rest, @rest)

  proof blanks_have_no_number(@rest)
  @rest = @rest.trim_start()
  while @rest.strip_prefix(non_breaking_space) is some(after) {
    invariant after_blanks(@rest) == after_blanks(old @rest) and @rest == @rest.trim_start()

    @rest = after.trim_start()
  }
}

fn Scanner.finish(self) fails ReadError {
  if not @rest.is_empty() { fail ReadError.not_an_angle }
}

fn Numeral.whole_below(self, limit: Int) -> Int? {
  claim if result is some(n) { 0 <= n < limit and n == value_of_digits(@whole, 10) }

  n = try @whole.parse_digits(10)
  if n < limit { n } else { none }
}

// The first digit of the fraction, or none if rounding off the rest would lose something.
fn Numeral.exact_tenths(self) -> Tenths? {
  claim (result is not none) == every i in 1..@fraction.size { @fraction[i] == '0' }
  claim if result is some(tenths) { tenths == digit_of(@fraction.first() else '0') }

  first = @fraction.first() else return 0
  if @fraction[1..].any(digit => digit != '0') { return none }
  Tenths.of(try first.to_digit(10))
}
