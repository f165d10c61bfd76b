// Starts from an angle whose size is known, and writes it in each way that people do. It has to be
// read at that size, or refused. This knows nothing of what the readers accept, so it can't share a
// mistake in their grammar.

import bearings { Angle, AngleInTenths, Bearing, Deflection, Notation }

// The point may be a comma, the mark may come before it, and a whole part of 0 may be left off.
fn ways_to_write(whole: Int, fraction: Str, mark: Str) -> List<Text> {
  var ways = List<Text>()
  for point in [".", ","] {
    ways.push("{whole}{point}{fraction}")
    ways.push("{whole}{point}{fraction}{mark}")
    ways.push("{whole}{mark}{point}{fraction}")
  }

  // Those who write a decimal comma keep the 0, so 47°,38' is two parts and not a fraction.
  if whole == 0 { ways.push(".{fraction}{mark}") }
  ways
}

// The size is in thousandths of a second, and what's read has to be the nearest tenth.
fn expect_true_or_refused(text: Str, notation: Notation, size: Int) {
  angle = Angle.parse_in(text, notation) catch _ { return }
  expect (angle.in_tenths() * 100 - size).abs() <= 50
}

// Tries each fraction of up to two places. The earlier parts' size and the unit are in tenths.
fn expect_fractions_after(before: Str, size_before: Int, unit: Int, marks: [Str]) {
  for whole in [0, 5, 38] {
    // The entry is good without its fraction, so that's the only thing to refuse.
    for mark in marks {
      expect Angle.parse("{before}{whole}{mark}").in_tenths() == size_before + whole * unit
    }

    for hundredths in 0..100 {
      size = size_before * 100 + (whole * 100 + hundredths) * unit
      fraction = hundredths.zero_pad(2).trim_suffix("0")
      for text in marks.flat_map(mark => ways_to_write(whole, fraction, mark)) {
        expect_true_or_refused(before + text, :azimuth, size)
        expect_true_or_refused("N {before}{text} E", :quadrant, size)
      }
    }
  }
}

test "a fraction of a degree is read at its true size, or refused" {
  expect_fractions_after("", 0, 36_000, ["°", "º", " degrees", " deg", " deg.", "d"])
}

test "a fraction of a minute is read at its true size, or refused" {
  before = each("47°", "47-", "47 degrees, ")
  expect_fractions_after(before, Angle(47).in_tenths(), 600, [
    "'", "′", "’", " minutes", " min", " min.",
  ])
}

test "a fraction of a second is read at its true size, or refused" {
  before = each("47°38'", "47 38 ")
  expect_fractions_after(before, Angle(47, 38).in_tenths(), 10, [
    `"`,
    "''",
    "”",
    " seconds",
    "’’",
    " sec",
    " sec.",
  ])
}

test "a fraction of a part that a letter marks is read at its true size, or refused" {
  expect_fractions_after("47d", Angle(47).in_tenths(), 600, ["m"])
  expect_fractions_after("47d38m", Angle(47, 38).in_tenths(), 10, ["s"])
}

test "a fraction of a decimal unit is read at its true size, or refused" (whole: u8, places: u8) {
  (notation, unit, mark) =
    each((Notation.decimal_degrees, 36_000, "°"), (:gons, 32_400, " gon"), (:mils, 2025, " mil"))
  hundredths = Int(places % 100)
  for text in ways_to_write(whole, hundredths.zero_pad(2), mark) {
    expect_true_or_refused(text, notation, (Int(whole) * 100 + hundredths) * unit)
  }
}

// Some field books pack their digits, and write 0°30' as 0030. The shortest packed form, such as
// 130 for 1°30', can't be told from whole degrees.
test "no angle that's packed into four digits or more is read, by any reader" {
  degrees = each(0..360)
  for minutes in 0..60 {
    for seconds in ["", "00", "59"] {
      for width in 1..=3 {
        packed = "{degrees.zero_pad(width)}{minutes.zero_pad(2)}{seconds}"
        if packed.size < 4 { continue }
        for text in [packed, "{packed}°"] {
          expect Angle.parse(text) fails _
          expect Angle.parse_in(text, :south_azimuth) fails _
          expect Angle.parse_tolerance(text) fails _
          expect Bearing.parse("N {text} E") fails _
          expect Deflection.parse("{text} R") fails _
        }
      }
    }
  }
}

test "a tolerance in one unit is read at its size with a mark, and refused without one" (
  size: AngleInTenths,
) {
  (unit, marks) =
    each((36_000, ["°", " degrees"]), (600, ["'", " minutes"]), (10, [`"`, " seconds"]))
  count = size / unit
  for mark in marks {
    expect Angle.parse_tolerance("{count}{mark}").in_tenths() == count * unit
  }

  expect Angle.parse_tolerance("{size / 10}.{size % 10}\"").in_tenths() == size
  expect Angle.parse_tolerance("{count}") fails :tolerance_without_mark
}
