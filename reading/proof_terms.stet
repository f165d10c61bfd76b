// Terms and lemmas that only the proofs of the readers need. No public claim depends on what they
// mean. typed.stet has what the readers promise.

part of bearings

// An m or an s that wasn't taken as a mark. The readers have to refuse a text that has one.
spec fn is_at_stray_letter(rest: [u8]) -> Bool { begins(rest, "m") or begins(rest, "s") }

// Whether the text has no number before its rest.
spec fn skips_to(text: [u8], rest: [u8]) -> Bool {
  text.ends_with(rest) and from_first_digit(rest) == from_first_digit(text)
}

// Whether a reader that stops here has left no number, and no mark of the last one.
spec fn has_no_more_parts(rest: [u8]) -> Bool {
  from_first_digit(rest).size == 0 and not is_at_stray_letter(rest)
}

// All that is_typed_as asks of a text, as one value.
spec data Said { is_unambiguous: Bool, degrees: Int, minutes: Int, seconds: Int, tenths: Int }

spec fn said_by(angle: Angle) -> Said {
  Said {
    is_unambiguous: true,
    degrees: angle.degrees(),
    minutes: angle.minutes(),
    seconds: angle.seconds(),
    tenths: angle.tenths(),
  }
}

// What a text says, if its first number is in the column `next` unless it has a mark.
spec fn said_in(text: [u8], next: Column) -> Said {
  Said {
    is_unambiguous: is_unambiguous(text, next),
    degrees: part_typed(text, :degrees, next),
    minutes: part_typed(text, :minutes, next),
    seconds: part_typed(text, :seconds, next),
    tenths: part_typed(text, :tenths, next),
  }
}

// What's said by an angle that has been read as far as this column, and by the text after it.
spec fn said_after(so_far: Said, column: Column, rest: [u8]) -> Said {
  later = said_in(rest, column_after(column))
  Said {
    is_unambiguous: so_far.is_unambiguous
      and if column == :seconds { from_first_digit(rest).size == 0 } else { later.is_unambiguous },
    degrees: so_far.degrees + later.degrees,
    minutes: so_far.minutes + later.minutes,
    seconds: so_far.seconds + later.seconds,
    tenths: so_far.tenths + later.tenths,
  }
}

// What a part says alone.
spec fn Part.said(self) -> Said {
  Numeral { whole, fraction } = @number
  value = value_of_digits(whole, 10)
  Said {
    is_unambiguous: if @column == :seconds {
      every i in 1..fraction.size { fraction[i] == '0' }
    } else {
      fraction.size == 0 and (@column != :degrees or whole.size <= 3)
    },
    degrees: if @column == :degrees { value } else { 0 },
    minutes: if @column == :minutes { value } else { 0 },
    seconds: if @column == :seconds { value } else { 0 },
    tenths: digit_of(fraction.first() else '0'),
  }
}

spec fn said_from(part: Part, rest: [u8]) -> Said { said_after(part.said(), part.column, rest) }

// Whether the text says what this part and then the rest do, provided that the part is in order.
spec fn is_first_in(text: [u8], next: Column, part: Part, rest: [u8]) -> Bool {
  is_at_stray_letter(rest)
    or Int(part.column) > Int(next)
    or said_in(text, next) == said_from(part, rest)
}

// Whether the angle is the sum of the parts from the first to the latest. `text` is what followed
// the first, and `rest` is what follows the latest.
spec fn is_read_up_to(first: Part, text: [u8], latest: Part, rest: [u8], angle: Angle) -> Bool {
  (latest.column != :degrees or angle.minutes() == 0)
    and (latest.column == :seconds or (angle.seconds() == 0 and angle.tenths() == 0))
    and (is_at_stray_letter(rest)
      or (not is_at_stray_letter(text)
        and said_from(first, text) == said_after(said_by(angle), latest.column, rest)))
}

proof fn skips_no_number(text: [u8], count: Int) {
  require 0 <= count <= text.size
  claim if every i in 0..count { not text[i].is_digit() } {
    from_first_digit(text[count..]) == from_first_digit(text)
  }

  if count > 0 { skips_no_number(text[1..], count - 1) }
}

proof fn blanks_have_no_number(text: [u8]) { claim skips_to(text, after_blanks(text)) }

proof fn first_digit_leads(digits: [u8]) {
  require digits.size > 0
  claim value_of_digits(digits, 10)
    == digit_of(digits[0]) * 10.power(digits.size - 1) + value_of_digits(digits[1..], 10)
}
