// What every reader is built from: blanks, words and numbers.

part of bearings

const digit_set = ascii_set("0123456789")

// Pasted text has these, and `trim` doesn't count them as blanks.
const non_breaking_space = "\u{a0}"

// The text that hasn't been read yet.
type Scanner { rest: [u8] }

// Leaves out the blanks at both ends of the text.
fn Scanner.new(text: Str) -> Scanner {
  claim result.rest == trimmed(text.bytes)

  var rest = text.bytes.trim_end()
  while rest.strip_suffix(non_breaking_space) is some(before) {
    invariant before_blanks(rest) == before_blanks(text.bytes) and rest == rest.trim_end()

    rest = before.trim_end()
  }

  var scanner = Scanner { rest }
  scanner.skip_blanks()
  scanner
}

// Moves past the word if it comes next, in either case.
inline fn Scanner.accept(edit self, word: Str) -> Bool {
  claim result == begins(old @rest, word.bytes)
  claim @rest == if result { (old @rest)[word.size..] } else { old @rest }
  claim if every byte in word.bytes { not byte.is_digit() } {
    from_first_digit(@rest) == from_first_digit(old @rest)
  }

  if word.size > @rest.size or not @rest[..word.size].equals_no_case_ascii(word) { return false }
  proof skips_no_number(@rest, word.size)
  @rest = @rest[word.size..]
  true
}

fn Scanner.is_at_digit(self) -> Bool { @rest.first() is some(byte) and byte.is_digit() }

inline fn Scanner.skip_blanks(edit self) {
  claim @rest == after_blanks(old @rest)
  claim skips_to(old @rest, @rest)

  proof blanks_have_no_number(@rest)
  @rest = @rest.trim_start()
  while @rest.strip_prefix(non_breaking_space) is some(after) {
    invariant after_blanks(@rest) == after_blanks(old @rest) and @rest == @rest.trim_start()

    @rest = after.trim_start()
  }
}

fn Scanner.finish(self) fails ReadError {
  if not @rest.is_empty() { fail ReadError.not_an_angle }
}

// The digits on each side of a decimal point. Without a point, the fraction is empty.
type Numeral { whole: [u8], fraction: [u8] }
  claim every byte in @fraction { byte.is_digit() }

fn Scanner.numeral(edit self) -> Numeral fails ReadError {
  claim if succeeds {
    result.whole == digits_in(old @rest)
      and result.fraction == fraction_in(old @rest)
      and from_first_digit(old @rest) == old @rest
      and (old @rest).size > 0
      and @rest == after_number(old @rest)
  }

  claim (old @rest).ends_with(@rest)

  whole = @digits()
  fraction = if @accept(".") { @digits() } else { whole[..0] }
  Numeral { whole, fraction }
}

fn Scanner.digits(edit self) -> [u8] fails ReadError {
  claim if succeeds {
    every byte in result { byte.is_digit() }
  }

  claim if succeeds {
    result == digits_in(old @rest) and @rest == (old @rest)[result.size..]
  }

  end = @rest.skip(0, digit_set)
  if end == 0 { fail ReadError.not_an_angle }
  digits = @rest[..end]
  @rest = @rest[end..]
  digits
}

fn Numeral.whole_below(self, limit: Int) -> Int? {
  claim if result is some(n) { 0 <= n < limit and n == value_of_digits(@whole, 10) }

  n = try @whole.parse_digits(10)
  if n < limit { n } else { none }
}

// The first digit of the fraction, or none if rounding off the rest would lose something.
fn Numeral.exact_tenths(self) -> Tenths? {
  claim (result is not none) == every i in 1..@fraction.size { @fraction[i] == '0' }
  claim if result is some(tenths) { tenths == digit_of(@fraction.first() else '0') }

  first = @fraction.first() else return 0
  if @fraction[1..].any(digit => digit != '0') { return none }
  Tenths.of(try first.to_digit(10))
}
