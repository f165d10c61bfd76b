// The rule that no printed angle shows sixty minutes or sixty seconds, for each way of printing.
// These look only at the text, so they hold the printers to it even if their other specs are wrong.

part of bearings

// Whether the text ends in MM'SS.T", and neither MM nor SS is sixty or more.
spec fn has_no_sixty_in_marks(text: [u8]) -> Bool {
  at = text.size - 8
  is_under_sixty_at(text, at, '\'') and is_under_sixty_at(text, at + 3, '.') and text[at + 7] == '"'
}

// The same for a rounded figure, which ends in MM'SS" or MM'.
spec fn has_no_sixty_in_whole_marks(text: [u8], precision: Precision) -> Bool {
  at = text.size - if precision == :second { 6 } else { 3 }
  is_under_sixty_at(text, at, '\'')
    and if precision == :second { is_under_sixty_at(text, at + 3, '"') }
}

// Whether neither the minutes nor the whole seconds of "34 minutes 47.8 seconds" are sixty or more.
spec fn has_no_sixty_in_words(text: [u8]) -> Bool {
  not has_sixty_before(text, " m") and not has_sixty_before(text, ".")
}

// The same for a rounded figure, such as "34 minutes 48 seconds".
spec fn has_no_sixty_in_whole_words(text: [u8]) -> Bool {
  not has_sixty_before(text, " m") and not has_sixty_before(text, " s")
}

// Whether the two places here begin with a digit from 0 to 5, and have this mark after them.
spec fn is_under_sixty_at(text: [u8], at: Int, mark: u8) -> Bool {
  0 <= at < text.size - 2 and text[at] is '0'..='5' and text[at + 2] == mark
}

// Whether two digits that make sixty or more come just before the mark.
spec fn has_sixty_before(text: [u8], mark: [u8]) -> Bool {
  any at in 2..text.size { appears_at(text, mark, at) and text[at - 2] is '6'..='9' }
}
