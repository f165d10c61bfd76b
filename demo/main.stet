// A page from an apprentice's practice book.

import bearings {
  Angle, Arc, Bearing, Deflection, Notation, balance, balance_deflections, carry_deflections,
  carry_loop, tolerance_for,
}

fn show_carries() {
  Console.print("Turn 85°46'19.5\" to the right of N 47°38'52.7\" E")
  working = Bearing.parse("N 47-38-52.7 E").azimuth().show_plus(Angle.parse("85-46-19.5"))
  Console.print("{working}")

  Console.print("\nThe new direction, in each notation")
  for notation in Notation.all {
    Console.print("{notation.name.pad_end(16)} {working.answer.text_in(notation)}")
  }
}

fn show_arcs() {
  from_window = Arc(Angle(340), Angle(25, 30))
  clear_of_trees = Arc(Angle(355, 15), Angle(80))
  Console.print("\nThrough the window  {from_window}")
  Console.print("Clear of the trees  {clear_of_trees}")
  Console.print("In sight            {from_window.intersect(clear_of_trees)}")
}

fn show_loop(field_book: [Str], tolerance: Angle) {
  Console.print("\nBalance a loop, with a tolerance of {tolerance}")
  measured = field_book.map(entry => Angle.parse(entry))
  var adjusted = copy measured
  closing = balance(edit adjusted, :interior, tolerance) catch e {
    Console.print("Refused: {e}")
    return
  }

  print_row("Corner", ["Measured", "Correction", "Adjusted"])
  for at, corner in measured {
    print_row("{at + 1}", ["{corner}", "{closing.correction(at)}", "{adjusted[at]}"])
  }

  print_row("Total", ["{closing.measured}", "", "{closing.required}"])
  show_bearings(adjusted)
}

fn show_bearings(corners: [Angle]) {
  Console.print("\nIts bearings, walked counterclockwise, exact and to the nearest second")
  first_leg = Bearing.parse("N 47-38-52.7 E").azimuth()
  for at, leg in carry_loop(corners, :interior, :counterclockwise, first_leg).list() {
    label = if leg is :check(_) { "Check" } else { "{at + 1} to {(at + 1) % corners.size + 1}" }
    bearing = leg.direction().bearing()
    exact = "{bearing}".pad_end(18)
    Console.print("{label.pad_end(7)} {exact} {bearing.text_to_nearest(:second)}")
  }
}

fn show_route(field_book: [Str], start: Angle, end: Angle, k: Angle) {
  tolerance = tolerance_for(field_book.size, k)
  Console.print("\nBalance a route from {start} to {end}, with a tolerance of {tolerance}")
  measured = field_book.map(entry => Deflection.parse(entry))
  var adjusted = copy measured
  closing = balance_deflections(edit adjusted, start, end, tolerance)

  print_row("Point", ["Measured", "Correction", "Adjusted", "Leaving"], 16)
  for at, leg in carry_deflections(adjusted, start).list() {
    cells = ["{measured[at]}", "{closing.correction(at)}", "{adjusted[at]}", "{leg.answer}"]
    print_row("{at + 1}", cells, 16)
  }

  print_row("Total", ["{closing.measured}", "", "{closing.required}"], 16)
}

fn print_row(label: Str, cells: [Text], width: Size = 14) {
  Console.print(label.pad_end(6) + cells.map(cell => cell.pad_start(width)).join(""))
}

fn main() {
  show_carries()
  show_arcs()
  route = ["15-20-10 R", "29-54-15 L", "24-34-12 R"]
  show_route(route, start: Angle(350), end: Angle(359, 59, 57), k: Angle.parse_tolerance(`10"`))
  field_book = ["92-14-37", "131-23-43", "97-12-59", "89-03-01", "130-05-51.2"]
  show_loop(field_book, Angle.parse_tolerance(`15"`))
  show_loop(field_book, Angle.parse_tolerance(`10"`))
}
