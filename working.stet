// The working of a sum or a difference, for teaching. Its carries are read from the packed addition
// that gave the answer, so the lesson can't disagree with the result.

part of bearings

// The columns, in the order that they're worked.
pub table Column | radix: Int {
  tenths         | 10
  seconds        | 60
  minutes        | 60
  degrees        | 360
}

pub type Operation = addition | subtraction

// What one column holds. No column has a larger radix than the degrees.
pub type Digit = Degrees

// A sum or a difference, as it's set out on paper.
pub type Working {
  pub readonly operation: Operation,
  pub readonly top: Angle,
  pub readonly bottom: Angle,
  pub readonly answer: Angle,
  carries: u32,
}
  claim match @operation {
    :addition => is_column_sum(@top, @bottom, @carries, @answer)
    :subtraction => is_column_sum(@answer, @bottom, @carries, @top)
  }

// One column of a Working. In a subtraction each carry is a borrow: carry_in was lent to the column
// on the right, and carry_out was borrowed from the left. For the degrees, that's a whole turn.
pub data Step { top: Digit, bottom: Digit, carry_in: Bool, written: Digit, carry_out: Bool }

// Adds as `plus` does, and keeps the carries.
pub fn Angle.show_plus(self, other: Angle) -> Working {
  claim result.operation == :addition and result.top == self and result.bottom == other
  claim result.answer == @plus(other)
  claim never allocates

  Carried { angle, carries } = add_words(self, other)
  Working { operation: :addition, top: self, bottom: other, answer: angle, carries }
}

// Subtracts as `minus` does, and keeps the borrows.
pub fn Angle.show_minus(self, other: Angle) -> Working {
  claim result.operation == :subtraction and result.top == self and result.bottom == other
  claim result.answer == @minus(other)
  claim never allocates

  Carried { angle, carries } = subtract_words(self, other)
  Working { operation: :subtraction, top: self, bottom: other, answer: angle, carries }
}

pub fn Working.step(self, column: Column) -> Step {
  claim result.balances(@operation, column)

  // It's what anyone would get from the two angles, without seeing how they're packed.
  claim result.top == digit_in(@top.in_tenths(), column)
  claim result.bottom == digit_in(@bottom.in_tenths(), column)
  claim result.carry_in == carries_into(@operation, @top.in_tenths(), @bottom.in_tenths(), column)
  claim never allocates

  (in_shift, out_shift) = match column {
    :tenths => (0, seconds_shift)
    :seconds => (seconds_shift, minutes_shift)
    :minutes => (minutes_shift, degrees_shift)
    :degrees => (degrees_shift, turn_shift)
  }

  Step {
    top: @top.in_column(column),
    bottom: @bottom.in_column(column),
    carry_in: column != :tenths and ((@carries >> in_shift) & 1) == 1,
    written: @answer.in_column(column),
    carry_out: ((@carries >> out_shift) & 1) == 1,
  }
}

// Whether the column balances, and what's written fits in it.
spec fn Step.balances(self, operation: Operation, column: Column) -> Bool {
  carried = Int(@carry_out) * radix_of(column) - Int(@carry_in)
  0 <= @written < radix_of(column) and match operation {
    :addition => @top + @bottom == @written + carried
    :subtraction => @top + carried - @bottom == @written
  }
}

// The steps are about the angles' own parts, and each takes up the carry of the one before.
pub proof fn steps_join_up(working: Working) {
  spec tenths = working.step(:tenths)
  spec seconds = working.step(:seconds)
  spec minutes = working.step(:minutes)
  spec degrees = working.step(:degrees)

  claim has_parts(working.top, degrees.top, minutes.top, seconds.top, tenths.top)
  claim has_parts(working.bottom, degrees.bottom, minutes.bottom, seconds.bottom, tenths.bottom)
  claim has_parts(working.answer, degrees.written, minutes.written, seconds.written, tenths.written)
  claim not tenths.carry_in and seconds.carry_in == tenths.carry_out
  claim minutes.carry_in == seconds.carry_out and degrees.carry_in == minutes.carry_out
}

spec fn has_parts(angle: Angle, degrees: Int, minutes: Int, seconds: Int, tenths: Int) -> Bool {
  angle.degrees() == degrees
    and angle.minutes() == minutes
    and angle.seconds() == seconds
    and angle.tenths() == tenths
}

fn Angle.in_column(self, column: Column) -> Digit {
  match column {
    :tenths => @tenths()
    :seconds => @seconds()
    :minutes => @minutes()
    :degrees => @degrees()
  }
}

// Prints the calculation in columns, and then a line that explains each one.
Working is Shown {
  fn text(self) -> Text {
    claim result.bytes == page_on_paper(@operation, @top.in_tenths(), @bottom.in_tenths())

    var text = @set_out()
    for column in Column.all { text.add(@line(column)) }
    text
  }
}

fn Working.set_out(self) -> Text {
  claim result.bytes == figures_on_paper(@operation, @top.in_tenths(), @bottom.in_tenths())

  prove @answer.in_tenths() == answer_on_paper(@operation, @top.in_tenths(), @bottom.in_tenths())
  sign = if @operation == :addition { "+" } else { "-" }
  "  {aligned(@top)}\n{sign} {aligned(@bottom)}\n= {aligned(@answer)}"
}

fn aligned(angle: Angle) -> Text {
  claim result.bytes == figure(angle.in_tenths())

  "{angle}".pad_start(12)
}

fn Working.line(self, column: Column) -> Text {
  claim result.bytes == line_on_paper(@operation, @top.in_tenths(), @bottom.in_tenths(), column)

  step = @step(column)
  words = match @operation {
    :addition => explain_addition(step, column)
    :subtraction => explain_subtraction(step, column)
  }

  label(column) + words
}

fn label(column: Column) -> Text {
  claim result.bytes == label_of(column)

  "\n{"{column.name}:".pad_end(8)} "
}

fn explain_addition(step: Step, column: Column) -> Text {
  proved require step.balances(:addition, column)
  claim result.bytes == added(step.top, step.bottom, step.carry_in, column)

  var text = "{step.top} + {step.bottom}"
  if step.carry_in { text.add(" + 1 carried") }
  text.add(" = {step.top + step.bottom + Int(step.carry_in)}")
  if step.carry_out {
    text.add(", so write {step.written} and ")
    text.add(if column == :degrees { "drop a whole turn" } else { "carry 1" })
  }

  text
}

fn explain_subtraction(step: Step, column: Column) -> Text {
  proved require step.balances(:subtraction, column)
  claim result.bytes == subtracted(step.top, step.bottom, step.carry_in, column)

  var text = "{step.top}"
  if step.carry_in { text.add(" - 1 lent") }
  if step.carry_out {
    text.add(" + {column.radix} {if column == :degrees { "for a whole turn" } else { "borrowed" }}")
  }

  text + " - {step.bottom} = {step.written}"
}
