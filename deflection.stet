// Deflections, such as 12°30'00.0" R, which turn from straight ahead.

part of bearings

const tenths_per_half_turn = tenths_per_turn / 2

// A turn of less than 180° to either side. One to the left is negative, so zero has just one form.
pub type Deflection { pub readonly in_tenths: Int }
  claim -180 * tenths_per_degree < @in_tenths < 180 * tenths_per_degree

Deflection is Equal

// Returns none if the angle is 180° or more.
pub fn Deflection.of(angle: Angle, hand: Hand) -> Deflection? {
  claim (result is not none) == (angle.in_tenths() < 180 * tenths_per_degree)
  claim if result is some(deflection) {
    deflection.in_tenths == if hand == :right { angle.in_tenths() } else { -angle.in_tenths() }
  }

  claim never allocates

  size: Int = angle.in_tenths()
  if size >= tenths_per_half_turn { return none }
  Deflection { in_tenths: if hand == :right { size } else { -size } }
}

// How far it turns, whichever its side.
pub fn Deflection.angle(self) -> Angle {
  claim result.in_tenths() == @in_tenths.abs()
  claim never allocates

  Angle.from_tenths(@in_tenths.abs())
}

// The side that it turns to. Zero counts as right.
pub fn Deflection.hand(self) -> Hand {
  claim (result == :left) == (@in_tenths < 0)
  claim never allocates

  if @in_tenths < 0 { :left } else { :right }
}

// Prints as 12°30'00.0" R.
Deflection is Shown {
  fn text(self) -> Text {
    claim result.bytes == in_marks(@in_tenths.abs()) + if @in_tenths < 0 { " L" } else { " R" }
    claim ends_under_sixty(result.bytes[..result.size - 2])

    "{@angle()} {if @hand() == :left { "L" } else { "R" }}"
  }
}

// Reads an angle in any form that Angle.parse does, and then its side, as in 12°30' R.
pub fn Deflection.parse(text: Str) -> Deflection fails ReadError {
  claim if succeeds { is_deflection_typed_as(trimmed(text.bytes), result) }
  claim never allocates

  var scanner = Scanner(text)
  hand = scanner.cut_side() else fail ReadError.deflection_without_side
  angle = scanner.angle()
  scanner.skip_blanks()
  scanner.finish()
  Deflection.of(angle, hand) else fail ReadError.half_turn_or_more
}

// None of these ends in another, so their order doesn't matter.
const side_words: [(Str, Hand)] = [
  ("r", :right),
  ("rt", :right),
  ("rt.", :right),
  ("right", :right),
  ("l", :left),
  ("lt", :left),
  ("lt.", :left),
  ("left", :left),
]

// Takes a deflection's side off the end of the text.
fn Scanner.cut_side(edit self) -> Hand? {
  claim if result is some(hand) {
    (old @rest).starts_with(@rest) and names_side((old @rest)[@rest.size..], hand)
  }

  for (word, hand) in side_words {
    if @rest.last_items(word.size).equals_no_case_ascii(word) {
      before = @rest[..@rest.size - word.size]

      // The r of 12 degr may be "degrees" cut short.
      if ends_in_word_mark(before) { return none }
      @rest = before
      return hand
    }
  }

  none
}

// Whether the text ends in a mark such as deg, and not in a period, a symbol or a lone letter.
fn ends_in_word_mark(text: [u8]) -> Bool {
  last = text.last() else return false
  last.is_letter() and unit_marks.any(((spelling, _)) => {
    spelling.size > 1 and text.last_items(spelling.size).equals_no_case_ascii(spelling)
  })
}
