// What the readers promise, which is what a typed text says. This doesn't judge its punctuation. It
// just finds each number, and goes by the mark after it, or else by its place.

part of bearings

// Whether each of the angle's parts is the number that was typed for it, or 0 if none was.
pub spec fn is_typed_as(text: [u8], angle: Angle) -> Bool {
  is_unambiguous(text, :degrees)
    and angle.degrees() == part_typed(text, :degrees, :degrees)
    and angle.minutes() == part_typed(text, :minutes, :degrees)
    and angle.seconds() == part_typed(text, :seconds, :degrees)
    and angle.tenths() == part_typed(text, :tenths, :degrees)
}

// Whether the first number has a mark, and the tolerance is as large as all the parts together.
pub spec fn is_tolerance_typed_as(text: [u8], tolerance: Angle) -> Bool {
  column_marked(after_blanks(after_number(text))) is not none
    and is_unambiguous(text, :degrees)
    and tolerance.in_tenths()
      == part_typed(text, :degrees, :degrees) * 36_000
        + part_typed(text, :minutes, :degrees) * 600
        + part_typed(text, :seconds, :degrees) * 10
        + part_typed(text, :tenths, :degrees)
}

// Whether the text begins and ends with the bearing's compass points, and has its angle, or else
// names it as a cardinal point.
pub spec fn is_bearing_typed_as(text: [u8], bearing: Bearing) -> Bool {
  if begins(text, "due") { return is_cardinal_point(after_blanks(text[3..]), bearing) }
  is_typed_as(text, bearing.angle) and match bearing.quadrant {
    :north_east => begins(text, "n") and ends_in_point(text, "east")
    :south_east => begins(text, "s") and ends_in_point(text, "east")
    :south_west => begins(text, "s") and ends_in_point(text, "west")
    :north_west => begins(text, "n") and ends_in_point(text, "west")
  }
}

spec fn is_cardinal_point(text: [u8], bearing: Bearing) -> Bool {
  name = text.strip_suffix(".") else text
  written = (bearing.quadrant, bearing.angle)
  (spells(name, "north") and written == (:north_east, Angle(0)))
    or (spells(name, "east") and written == (:north_east, Angle(90)))
    or (spells(name, "south") and written == (:south_east, Angle(0)))
    or (spells(name, "west") and written == (:north_west, Angle(90)))
}

// Whether the text has the deflection's angle, and ends with its side. Zero may have either.
pub spec fn is_deflection_typed_as(text: [u8], deflection: Deflection) -> Bool {
  any at in 0..text.size {
    is_typed_as(text[..at], deflection.angle())
      and ((names_side(text[at..], :right) and deflection.in_tenths >= 0)
        or (names_side(text[at..], :left) and deflection.in_tenths <= 0))
  }
}

spec fn names_side(word: [u8], hand: Hand) -> Bool {
  match hand {
    :right =>
      spells(word, "R") or spells(word, "Rt") or spells(word, "Rt.") or spells(word, "right")
    :left => spells(word, "L") or spells(word, "Lt") or spells(word, "Lt.") or spells(word, "left")
  }
}

// Whether the text is a decimal that's less than a turn, with nothing else but its own unit, and
// this is the nearest angle.
pub spec fn is_decimal_of(text: [u8], unit_tenths: Int, symbol: [u8], angle: Angle) -> Bool {
  whole = value_of_digits(digits_in(text), 10)
  digits_in(text).size > 0
    and is_unit_or_nothing(after_blanks(after_number(text)), symbol)
    and whole * unit_tenths < 12_960_000
    and angle.in_tenths() == nearest_product(whole, fraction_in(text), unit_tenths) % 12_960_000
}

// A unit that's a word may be plural.
spec fn is_unit_or_nothing(text: [u8], symbol: [u8]) -> Bool {
  text.size == 0 or spells(text, symbol) or (is_word(symbol) and spells(text, symbol + "s"))
}

pub spec fn nearest_product(whole: Int, fraction: [u8], factor: Int) -> Int {
  scale = 10.power(fraction.size)
  nearest_to((whole * scale + value_of_digits(fraction, 10)) * factor, scale)
}

// What the text gives for one part. Its first number is in the column `next`, unless it has a mark.
spec fn part_typed(text: [u8], part: Column, next: Column) -> Int {
  decreases text.size

  number = from_first_digit(text)
  if number.size == 0 { return 0 }
  column = column_typed(number, next)
  here = if part == :tenths {
    digit_of(fraction_in(number).first() else '0')
  } else if part == column {
    value_of_digits(digits_in(number), 10)
  } else {
    0
  }

  here + part_typed(after_number(number), part, column_after(column))
}

// Whether the parts are in order, none comes twice, and the only fraction is in tenths of a second.
// The degrees have at most three digits, since a longer number may have minutes packed into it.
spec fn is_unambiguous(text: [u8], next: Column) -> Bool {
  decreases text.size

  number = from_first_digit(text)
  if number.size == 0 { return true }
  column = column_typed(number, next)
  fraction = fraction_in(number)
  if column == :seconds {
    (every i in 1..fraction.size { fraction[i] == '0' })
      and from_first_digit(after_number(number)).size == 0
  } else {
    unit_of(column) <= unit_of(next)
      and fraction.size == 0
      and (column != :degrees or digits_in(number).size <= 3)
      and is_unambiguous(after_number(number), column_after(column))
  }
}

spec fn column_typed(number: [u8], next: Column) -> Column {
  column_marked(after_blanks(after_number(number))) else next
}

spec fn column_after(column: Column) -> Column {
  if column == :degrees { :minutes } else { :seconds }
}

const ascii_blanks = ascii_set(" \t\n\r\u{c}")

// The text without the blanks at its ends. A non-breaking space is a blank.
pub spec fn trimmed(text: [u8]) -> [u8] { after_blanks(before_blanks(text)) }

spec fn after_blanks(text: [u8]) -> [u8] {
  decreases text.size
  claim text.ends_with(result)
  claim every i in 0..text.size - result.size {
    ascii_blanks.has(text[i]) or text[i] == 0xc2 or text[i] == 0xa0
  }

  claim result.size == 0 or not (ascii_blanks.has(result[0]) or result.starts_with("\u{a0}"))
  claim if result.size == 0 and text.size > 0 { ends_in_blank(text) }

  rest = text.trim_start_chars(ascii_blanks)
  if rest.starts_with("\u{a0}") { after_blanks(rest[2..]) } else { rest }
}

spec fn before_blanks(text: [u8]) -> [u8] {
  decreases text.size
  claim not ends_in_blank(result)

  rest = text.trim_end_chars(ascii_blanks)
  if rest.ends_with("\u{a0}") { before_blanks(rest[..rest.size - 2]) } else { rest }
}

spec fn ends_in_blank(text: [u8]) -> Bool {
  text.ends_with("\u{a0}") or (text.size > 0 and ascii_blanks.has(text[text.size - 1]))
}

spec fn column_marked(text: [u8]) -> Column? {
  opaque

  claim result != some(Column.tenths)

  if begins(text, "°") or begins(text, "º") or begins(text, "d") { return :degrees }
  if begins(text, "\"")
      or begins(text, "''")
      or begins(text, "’’")
      or begins(text, "\u{2033}")
      or begins(text, "”")
      or begins(text, "s") {
    return :seconds
  }

  if begins(text, "'") or begins(text, "′") or begins(text, "’") or begins(text, "m") {
    return :minutes
  }

  none
}

spec fn begins(text: [u8], word: [u8]) -> Bool {
  word.size <= text.size
    and every i in 0..word.size { text[i].lower_ascii() == word[i].lower_ascii() }
}

spec fn spells(text: [u8], word: [u8]) -> Bool { text.size == word.size and begins(text, word) }

// Whether the text ends in this name or its initial, with or without a period.
spec fn ends_in_point(text: [u8], name: [u8]) -> Bool {
  name.size > 0
    and (ends(text, name)
      or ends(text, name + ".")
      or ends(text, [name[0]])
      or ends(text, [name[0], '.']))
}

spec fn ends(text: [u8], word: [u8]) -> Bool {
  word.size <= text.size and begins(text[text.size - word.size..], word)
}

spec fn is_word(name: [u8]) -> Bool {
  name.size > 0 and every byte in name { byte.is_letter() }
}

spec fn from_first_digit(text: [u8]) -> [u8] {
  claim result.size <= text.size
  claim result.size == 0 or result[0].is_digit()

  if text.size == 0 or text[0].is_digit() { text } else { from_first_digit(text[1..]) }
}

// The digits that the text begins with.
spec fn digits_in(text: [u8]) -> [u8] { text[..text.skip(0, ascii_set("0123456789"))] }

// The digits after the point, in the number that the text begins with.
spec fn fraction_in(text: [u8]) -> [u8] {
  after = text[digits_in(text).size..]
  if after.starts_with(".") { digits_in(after[1..]) } else { [] }
}

spec fn after_number(text: [u8]) -> [u8] {
  after = text[digits_in(text).size..]
  if after.starts_with(".") { after[1 + fraction_in(text).size..] } else { after }
}
