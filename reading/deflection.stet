// Reads deflections.

part of bearings

// Reads an angle in any form that Angle.parse does, and then its side, as in 12°30' R.
pub fn Deflection.parse(text: Str) -> Deflection fails ReadError {
  claim if succeeds { is_deflection_typed_as(trimmed(text.bytes), result) }
  claim never allocates

  var scanner = Scanner(text)
  hand = scanner.cut_side() else fail ReadError.deflection_without_side
  angle = scanner.angle()
  scanner.skip_blanks()
  scanner.finish()
  Deflection.of(angle, hand) else fail ReadError.half_turn_or_more
}

// None of these ends in another, so their order doesn't matter.
const side_words: [(Str, Hand)] = [
  ("r", :right),
  ("rt", :right),
  ("rt.", :right),
  ("right", :right),
  ("l", :left),
  ("lt", :left),
  ("lt.", :left),
  ("left", :left),
]

// Takes a deflection's side off the end of the text.
fn Scanner.cut_side(edit self) -> Hand? {
  claim if result is some(hand) {
    (old @rest).starts_with(@rest) and names_side((old @rest)[@rest.size..], hand)
  }

  for (word, hand) in side_words {
    if @rest.last_items(word.size).equals_no_case_ascii(word) {
      before = @rest[..@rest.size - word.size]

      // The r of 12 degr may be "degrees" cut short.
      if ends_in_word_mark(before) { return none }
      @rest = before
      return hand
    }
  }

  none
}

// Whether the text ends in a mark such as deg, and not in a period, a symbol or a lone letter.
fn ends_in_word_mark(text: [u8]) -> Bool {
  last = text.last() else return false
  last.is_letter() and unit_marks.any(((spelling, _)) => {
    spelling.size > 1 and text.last_items(spelling.size).equals_no_case_ascii(spelling)
  })
}
