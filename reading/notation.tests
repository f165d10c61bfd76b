expect Angle.parse_in(each("100", "100gon", "100 Gons"), :gons) == Angle(90)
expect Angle.parse_in("4800 mils", :mils) == Angle(270)

test "a non-breaking space is a blank in every notation" (
  count: AngleInTenths,
  notation: Notation,
) {
  angle = Angle.from_tenths(count)
  blanks = each("\u{a0}", " \u{a0}\t\u{a0} ")
  spaced = " {angle.text_in(notation)} ".replace("°", " ° ").replace(" ", blanks)
  expect Angle.parse_in(spaced, notation) == angle
}

expect Angle.parse_in("50\u{a0}gon", :gons) == Angle(45)
expect Bearing.parse(`N 47° 38' 52" E`.replace(" ", "\u{a0}")).azimuth() == Angle(47, 38, 52)

// The bytes of à end as a non-breaking space's do, and U+202F is a narrow one.
expect Angle.parse(each("47à", "47\u{202f}38", "\u{a0}")) fails :not_an_angle

test "rounding carries, and never leaves sixty seconds" {
  expect "{Angle.parse_in("29.999999", :decimal_degrees)}" == `30°00'00.0"`
  expect "{Angle.parse_in("29.4999999", :decimal_degrees)}" == `29°30'00.0"`
  expect "{Angle.parse_in("359.999999", :decimal_degrees)}" == `0°00'00.0"`
}

test "a tie goes to the even tenth, and any later digit breaks it" {
  // These are 4.5 and 13.5 tenths of a second.
  expect Angle.parse_in("0.000125", :decimal_degrees).in_tenths() == 4
  expect Angle.parse_in("0.000375", :decimal_degrees).in_tenths() == 14
  expect Angle.parse_in("0.000125{"0".repeat(50)}1", :decimal_degrees).in_tenths() == 5
  expect Angle.parse_in("0.000374{"9".repeat(50)}", :decimal_degrees).in_tenths() == 13
}

type Billionths = Int where 0 <= it < 1_000_000_000

test "a decimal is read as exact division rounds it" (whole: Degrees, fraction: Billionths) {
  (notation, per_turn) = each((Notation.decimal_degrees, 360), (:gons, 400), (:mils, 6400))
  nearest =
    (whole * 1_000_000_000 + fraction).mul_div(12_960_000, per_turn * 1_000_000_000, :half_even)
  angle = Angle.parse_in("{whole}.{fraction.zero_pad(9)}", notation)
  expect some(angle.in_tenths()) == nearest.map(count => count % 12_960_000)
}

test "every whole number of a unit is read, up to a turn" {
  (notation, per_turn, symbol) =
    each((Notation.decimal_degrees, 360, "°"), (:gons, 400, "gon"), (:mils, 6400, "mil"))
  for whole in 0..per_turn {
    for text in [
      "{whole}",
      " 0{whole}.0 ",
      "{whole}{symbol}",
      "{whole}.00 {symbol.upper_ascii()}",
    ] {
      expect Angle.parse_in(text, notation).in_tenths() * per_turn == whole * 12_960_000
    }
  }
}

test "a decimal with another unit, or with more after it, is refused" {
  expect Angle.parse_in(
    each("1°", "1 mil", "1 gonss", "1 gon 2", "1 2", "1.2.3"),
    :gons,
  ) fails :not_an_angle
  expect Angle.parse_in(each("1°", "1 gon", "1 mile", ".5"), :mils) fails :not_an_angle
  expect Angle.parse_in("1°s", :decimal_degrees) fails :not_an_angle
}

test "º marks degrees in an angle, but not in a decimal" {
  expect Angle.parse("45º30'") == Angle(45, 30)
  expect Angle.parse_in("45.5º", :decimal_degrees) fails :not_an_angle
}

test "a decimal with a sign, a comma or a compass point is refused" {
  text = each("45.5° W", "45.5-", "45.5,", "+45.5")
  expect Angle.parse_in(text, :decimal_degrees) fails :not_an_angle
  expect Angle.parse_in("50 gon W", :gons) fails :not_an_angle
  expect Angle.parse_in("800 W", :mils) fails :not_an_angle
}

test "no stray character is passed over, wherever it is around a decimal" {
  (notation, symbol) = each(
    (Notation.decimal_degrees, "°"),
    (:gons, "gon"),
    (:gons, "gons"),
    (:mils, "mil"),
    (:mils, "mils"),
  )

  for byte in u8('!')..=u8('~') {
    if byte.is_digit() { continue }
    for blank in ["", " "] {
      stray = "{blank}{Char(byte)}{blank}"
      for text in [
        "{stray}45.5",
        "{stray}45.5{symbol}",
        "45.5{stray}",
        "45{stray}",
        "45.5{stray}{symbol}",
        "45.5{symbol}{stray}",
      ] {
        if text.lower_ascii() is "45.5gons" | "45.5mils" { continue }
        expect Angle.parse_in(text, notation) fails :not_an_angle
      }
    }
  }
}

test "what isn't a decimal of this unit is refused" {
  expect Angle.parse_in(
    each("", "-1", "1e2", "1.", "1,5", "1 gon", "1°30'"),
    :decimal_degrees,
  ) fails :not_an_angle

  expect Angle.parse_in("360", :decimal_degrees) fails :whole_turn_or_more
  expect Angle.parse_in("400.0", :gons) fails :whole_turn_or_more
  expect Angle.parse_in("6400", :mils) fails :whole_turn_or_more
}

test "every notation reads back the same" (count: AngleInTenths, notation: Notation) {
  angle = Angle.from_tenths(count)
  expect Angle.parse_in(angle.text_in(notation), notation) == angle
}
