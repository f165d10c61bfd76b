// A page from an apprentice's practice book.

import bearings { Angle, Arc, Bearing, Notation, balance }

fn show_carries() {
  Console.print("Turn 85°46'19.5\" to the right of N 47°38'52.7\" E")
  working = Bearing.parse("N 47-38-52.7 E").azimuth().show_plus(Angle.parse("85-46-19.5"))
  Console.print("{working}")

  Console.print("\nThe new direction, in each notation")
  for notation in Notation.all {
    Console.print("{notation.name.pad_end(16)} {working.answer.text_in(notation)}")
  }
}

fn show_arcs() {
  from_window = Arc(Angle(340), Angle(25, 30))
  clear_of_trees = Arc(Angle(355, 15), Angle(80))
  Console.print("\nThrough the window  {from_window}")
  Console.print("Clear of the trees  {clear_of_trees}")
  Console.print("In sight            {from_window.intersect(clear_of_trees)}")
}

fn show_loop(field_book: [Str], tolerance: Angle) {
  Console.print("\nBalance a loop, with a tolerance of {tolerance}")
  measured = field_book.map(entry => Angle.parse(entry))
  var adjusted = copy measured
  closing = balance(edit adjusted, :interior, tolerance) catch e {
    Console.print("Refused: {e}")
    return
  }

  print_row("Corner", "Measured", "Correction", "Adjusted")
  for at, corner in measured {
    print_row("{at + 1}", "{corner}", "{closing.correction(at)}", "{adjusted[at]}")
  }

  print_row("Total", "{closing.measured}", "", "{closing.required}")
}

fn print_row(label: Str, measured: Str, correction: Str, adjusted: Str) {
  cells = [measured, correction, adjusted].map(cell => cell.pad_start(14))
  Console.print(label.pad_end(6) + cells.join(""))
}

fn main() {
  show_carries()
  show_arcs()
  field_book = ["92-14-37", "131-23-43", "97-12-59", "89-03-01", "130-05-51.2"]
  show_loop(field_book, Angle.parse_tolerance(`15"`))
  show_loop(field_book, Angle.parse_tolerance(`10"`))
}
