// Prints each of the 12,960,000 angles to the nearest second and minute, and compares it with a
// figure that's rounded as it would be by hand, by looking at the parts that are left off. It
// also prints each as an azimuth, and types that back in.

import bearings { Angle, Precision }
import parallel

// The expected text is counted up a column at a time, so it shares no division with the package.
fn by_hand(angle: Angle, precision: Precision) -> Text {
  var degrees: Int = angle.degrees(), minutes: Int = angle.minutes(), seconds: Int = angle.seconds()
  match precision {
    :second => seconds += Int(rounds_up(seconds, left_off: angle.tenths(), half: 5))
    :minute =>
      minutes += Int(rounds_up(minutes, left_off: seconds * 10 + angle.tenths(), half: 300))
  }

  if seconds == 60 { (minutes, seconds) = (minutes + 1, 0) }
  if minutes == 60 { (degrees, minutes) = (degrees + 1, 0) }
  to_minute = "{degrees}°{minutes / 10}{minutes % 10}'"
  if precision == :minute { to_minute } else { "{to_minute}{seconds / 10}{seconds % 10}\"" }
}

fn rounds_up(last_part: Int, left_off: Int, half: Int) -> Bool {
  left_off > half or (left_off == half and last_part % 2 == 1)
}

// Returns what's wrong with the first bad angle of this degree, if there is one.
fn check_degree(degrees: Int) -> Text? {
  for tenths in 0..36_000 {
    angle = Angle.from_tenths(degrees * 36_000 + tenths)
    for precision in Precision.all {
      text = angle.text_to_nearest(precision)
      if text != by_hand(angle, precision) { return "{angle} was printed as {text}" }

      azimuth = angle.azimuth_text_to_nearest(precision)
      read_back = Angle.parse_in(azimuth, :azimuth) catch e { return "{azimuth} was refused: {e}" }
      gap = min(read_back.minus(angle).in_tenths(), angle.minus(read_back).in_tenths())
      if gap > if precision == :second { 5 } else { 300 } { return "{angle} became {azimuth}" }
    }
  }

  none
}

fn main() -> u8 {
  problems = parallel.map(List.filled_by(360, i => i), check_degree).filter_map(found => found)
  for problem in problems { Console.print(problem) }
  u8(not problems.is_empty())
}
