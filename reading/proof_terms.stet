// Terms and lemmas that only the proofs of the readers need. No public claim depends on what they
// mean. typed.stet has what the readers promise.

part of bearings

// An m or an s that wasn't taken as a mark. The readers have to refuse a text that has one.
spec fn is_at_stray_letter(rest: [u8]) -> Bool { begins(rest, "m") or begins(rest, "s") }

// Whether the text has no number before its rest.
spec fn skips_to(text: [u8], rest: [u8]) -> Bool {
  text.ends_with(rest) and from_first_digit(rest) == from_first_digit(text)
}

// Whether the text has this compass point and no number before its rest.
spec fn skips_point(text: [u8], rest: [u8], name: [u8]) -> Bool {
  name.size > 0
    and skips_to(text, rest)
    and begins(after_blanks(text), [name[0]])
    and if rest.size == 0 and not ends_in_blank(text) { ends_in_point(text, name) }
}

// Whether these degrees and minutes are all that the text says before its rest.
spec fn is_read_up_to(text: [u8], rest: [u8], next: Column, degrees: Int, minutes: Int) -> Bool {
  next != :tenths
    and (next != :degrees or degrees == 0)
    and (next == :seconds or minutes == 0)
    and is_unambiguous(text, :degrees) == is_unambiguous(rest, next)
    and part_typed(text, :degrees, :degrees) == degrees + part_typed(rest, :degrees, next)
    and part_typed(text, :minutes, :degrees) == minutes + part_typed(rest, :minutes, next)
    and part_typed(text, :seconds, :degrees) == part_typed(rest, :seconds, next)
    and part_typed(text, :tenths, :degrees) == part_typed(rest, :tenths, next)
}

proof fn skips_no_number(text: [u8], count: Int) {
  require 0 <= count <= text.size
  claim if every i in 0..count { not text[i].is_digit() } {
    from_first_digit(text[count..]) == from_first_digit(text)
  }

  if count > 0 { skips_no_number(text[1..], count - 1) }
}

proof fn blanks_have_no_number(text: [u8]) { claim skips_to(text, after_blanks(text)) }

proof fn first_digit_leads(digits: [u8]) {
  require digits.size > 0
  claim value_of_digits(digits, 10)
    == digit_of(digits[0]) * 10.power(digits.size - 1) + value_of_digits(digits[1..], 10)
}
