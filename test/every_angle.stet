// Prints each of the 12,960,000 angles, and reads it back from every notation. They're counted out
// in four loops, which share nothing with the packed arithmetic.

import bearings { Angle, Notation }
import parallel

// Returns what's wrong with the first bad angle of this degree, if there is one.
fn check_degree(degrees: Int) -> Text? {
  var angle = Angle(degrees)
  for minutes in 0..60 {
    for seconds in 0..60 {
      for tenths in 0..10 {
        expected = "{degrees}°{minutes / 10}{minutes % 10}'{seconds / 10}{seconds % 10}.{tenths}\""
        if "{angle}" != expected { return "{expected} was printed as {angle}" }
        for notation in Notation.all {
          text = angle.text_in(notation)
          read_back = Angle.parse_in(text, notation) catch e { return "{text} was refused: {e}" }
          if read_back != angle { return "{angle} came back from {text} as {read_back}" }
        }

        angle = angle.plus(Angle(0, 0, 0, 1))
      }
    }
  }

  none
}

fn main() -> u8 {
  problems = parallel.map(List.filled_by(360, i => i), check_degree).filter_map(found => found)
  for problem in problems { Console.print(problem) }
  u8(not problems.is_empty())
}
