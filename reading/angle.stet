// Reads degrees, minutes and seconds as people write them.

part of bearings

// Reads degrees, minutes and seconds, as in 47°38'52.7", 47-38-52.7, 47 38 52.7 or
// 47 degrees 38 minutes. Parts may be left off the end, or anywhere if the others have their marks.
// A bare number is degrees, so read a tolerance with Angle.parse_tolerance.
pub fn Angle.parse(text: Str) -> Angle fails ReadError {
  claim if succeeds { is_typed_as(trimmed(text.bytes), result) }
  claim never allocates

  var scanner = Scanner(text)
  angle = scanner.angle()
  scanner.finish()
  angle
}

// The marks that may follow a number. One that begins with another has to come before it.
const unit_marks: [(Str, Column)] = [
  ("°", :degrees),
  ("''", :seconds),
  ("'", :minutes),
  ("\"", :seconds),
  ("º", :degrees),
  ("’’", :seconds),
  ("’", :minutes),
  ("”", :seconds),
  ("′", :minutes),
  ("\u{2033}", :seconds),
  ("degrees", :degrees),
  ("degree", :degrees),
  ("deg.", :degrees),
  ("deg", :degrees),
  ("d", :degrees),
  ("minutes", :minutes),
  ("minute", :minutes),
  ("min.", :minutes),
  ("min", :minutes),
  ("m", :minutes),
  ("seconds", :seconds),
  ("second", :seconds),
  ("sec.", :seconds),
  ("sec", :seconds),
  ("s", :seconds),
]

type Mark { spelling: Str, column: Column }

// The letters m and s are only marks in a run such as 47d38m52s, so the S of N 45 SE isn't one.
fn may_follow(spelling: Str, previous: Mark?) -> Bool {
  match spelling {
    "m" => previous?.spelling == "d"
    "s" => previous?.spelling == "m"
    else => true
  }
}

fn Scanner.angle(edit self) -> Angle fails ReadError {
  claim if succeeds and from_first_digit(@rest).size == 0 and not is_at_stray_letter(@rest) {
    is_typed_as(old @rest, result)
  }

  claim (old @rest).ends_with(@rest)

  var degrees: Degrees = 0, minutes: Minutes = 0, seconds: Seconds = 0, tenths: Tenths = 0
  var next = Column.degrees, may_skip = true, needs_mark = false
  var mark: Mark? = none
  for done in 0..3 {
    invariant Int(next) <= Int(Column.degrees) - done and seconds == 0 and tenths == 0
    invariant is_read_up_to(old @rest, @rest, next, degrees, minutes)
    invariant (old @rest).ends_with(@rest)

    number = @numeral()
    mark = @unit_mark(previous: mark)
    if needs_mark and mark is none { fail ReadError.not_an_angle }

    // 47 deg.5 may mean 47.5°.
    if mark is some(found) and found.spelling.ends_with(".") and @is_at_digit() {
      fail ReadError.not_an_angle
    }

    column = mark?.column else next
    if Int(column) > Int(next) or (column != next and not may_skip) { fail ReadError.not_an_angle }

    // 45.30 is 45°18' to some people, and 45°30' to a calculator, so only seconds have a fraction.
    if column != :seconds and not number.fraction.is_empty() { fail ReadError.not_an_angle }

    match column {
      :degrees => {
        degrees = number.whole_below(360) else fail ReadError.whole_turn_or_more

        // 0030 is 0°30' to those who pack their digits.
        if number.whole.size > 3 { fail ReadError.not_an_angle }
        next = :minutes
      }
      :minutes => {
        minutes = number.whole_below(60) else fail ReadError.sixty_minutes_or_more
        next = :seconds
      }
      else => {
        seconds = number.whole_below(60) else fail ReadError.sixty_seconds_or_more
        tenths = number.exact_tenths() else fail ReadError.finer_than_a_tenth
      }
    }

    if mark is not none and @accept_comma_before_point() { break }
    if column == :seconds { break }

    // In 12 15", the 12 could be degrees or minutes.
    may_skip = mark is not none
    separator = if mark is none { @separator_after_number() } else { @separator_after_mark() }
    needs_mark = separator == :before_marked_number
    @skip_blanks()
    if separator == :missing and not @is_at_digit() { break }
  }

  Angle(degrees, minutes, seconds, tenths)
}

// What has to come after a separator.
type Separator = missing | before_number | before_marked_number

fn Scanner.separator_after_number(edit self) -> Separator {
  claim skips_to(old @rest, @rest)
  claim if is_at_stray_letter(old @rest) { result == :missing and @rest == old @rest }

  if @accept("-") or @accept(":") { :before_number } else { :missing }
}

fn Scanner.separator_after_mark(edit self) -> Separator {
  claim skips_to(old @rest, @rest)

  if @accept("-") { return :before_marked_number }

  // 47°38',5 is 38.5 minutes to those who write a decimal comma, and 47°38',5" has five seconds.
  has_comma = @accept(",")
  if has_comma and @is_at_digit() { return :before_marked_number }
  @skip_blanks()
  if @accept("and") { :before_marked_number } else if has_comma { :before_number } else { :missing }
}

fn Scanner.unit_mark(edit self, previous: Mark?) -> Mark? {
  claim result?.column == column_marked(after_blanks(old @rest))
    or (result is none and is_at_stray_letter(@rest))
  claim (old @rest).ends_with(@rest)
  claim from_first_digit(@rest) == from_first_digit(old @rest)

  @skip_blanks()
  initial = (try @rest.first()).lower_ascii()
  for (spelling, column) in unit_marks {
    if spelling[0] != initial { continue }
    if may_follow(spelling, previous) and @accept(spelling) { return Mark { spelling, column } }
  }

  none
}
