test "one direction in every notation" {
  (notation, text) = each(
    (Notation.azimuth, `133°25'12.2"`),
    (Notation.south_azimuth, `313°25'12.2"`),
    (Notation.quadrant, `S 46°34'47.8" E`),
    (Notation.words, "South 46 degrees 34 minutes 47.8 seconds East"),
    (Notation.decimal_degrees, "133.42006°"),
    (Notation.gons, "148.24451 gon"),
    (Notation.mils, "2371.9121 mil"),
  )

  expect Angle(133, 25, 12, 2).text_in(notation) == text
  expect Angle.parse_in(text, notation) == Angle(133, 25, 12, 2)
}

expect Angle(359, 59, 59, 9).text_in(:decimal_degrees) == "359.99997°"
