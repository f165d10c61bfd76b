// What a printed Working has to say. It's worked out from the two counts of tenths alone, so it
// shares no carry, radix or wording with the code that prints it.

part of bearings

pub spec fn page_on_paper(operation: Operation, top: Int, bottom: Int) -> [u8] {
  figures_on_paper(operation, top, bottom)
    + line_on_paper(operation, top, bottom, :tenths)
    + line_on_paper(operation, top, bottom, :seconds)
    + line_on_paper(operation, top, bottom, :minutes)
    + line_on_paper(operation, top, bottom, :degrees)
}

spec fn figures_on_paper(operation: Operation, top: Int, bottom: Int) -> [u8] {
  sign = if operation == :addition { "+" } else { "-" }
  answer = answer_on_paper(operation, top, bottom)
  "  " + figure(top) + "\n{sign} " + figure(bottom) + "\n= " + figure(answer)
}

spec fn answer_on_paper(operation: Operation, top: Int, bottom: Int) -> Int {
  (if operation == :addition { top + bottom } else { top - bottom }).floor_mod(12_960_000)
}

spec fn figure(count: Int) -> [u8] {
  opaque

  in_marks(count).pad_start(12, ' ')
}

spec fn line_on_paper(operation: Operation, top: Int, bottom: Int, column: Column) -> [u8] {
  (a, b) = (digit_in(top, column), digit_in(bottom, column))
  has_carry = carries_into(operation, top, bottom, column)
  label_of(column) + match operation {
    :addition => added(a, b, has_carry, column)
    :subtraction => subtracted(a, b, has_carry, column)
  }
}

spec fn added(a: Int, b: Int, has_carry: Bool, column: Column) -> [u8] {
  opaque

  total = a + b + Int(has_carry)
  excess = total - radix_of(column)
  carry = if column == :degrees { "drop a whole turn" } else { "carry 1" }
  "{a} + {b}"
    + (if has_carry { " + 1 carried" } else { "" })
    + " = {total}"
    + if excess >= 0 { ", so write {excess} and {carry}" } else { "" }
}

spec fn subtracted(a: Int, b: Int, has_lent: Bool, column: Column) -> [u8] {
  opaque

  left = a - Int(has_lent) - b
  radix = radix_of(column)
  source = if column == :degrees { "for a whole turn" } else { "borrowed" }
  "{a}"
    + (if has_lent { " - 1 lent" } else { "" })
    + if left < 0 { " + {radix} {source} - {b} = {left + radix}" } else { " - {b} = {left}" }
}

// Whether a column gets a carry, or has lent one. That depends on all that's to its right.
spec fn carries_into(operation: Operation, top: Int, bottom: Int, column: Column) -> Bool {
  unit = unit_of(column)
  match operation {
    :addition => top % unit + bottom % unit >= unit
    :subtraction => top % unit < bottom % unit
  }
}

spec fn digit_in(count: Int, column: Column) -> Int { count / unit_of(column) % radix_of(column) }

spec fn radix_of(column: Column) -> Int {
  match column {
    :tenths => 10
    :seconds | :minutes => 60
    :degrees => 360
  }
}

spec fn label_of(column: Column) -> [u8] {
  match column {
    :tenths => "\ntenths:  "
    :seconds => "\nseconds: "
    :minutes => "\nminutes: "
    :degrees => "\ndegrees: "
  }
}
