// Every public call, for test/importer.sh, which declares the arguments. They may have any value,
// except that the lists have at most max_angles items. Each line has to stand alone.
Console.print("{Angle(a.degrees(), a.minutes(), a.seconds(), a.tenths())}")
Console.print("{Angle.of(n, n, n, n) else a} {Angle.from_tenths(a.in_tenths())}")
Console.print("{a.plus(b)} {a.minus(b)} {a.reversed()} {a < b}")
Console.print("{a.show_plus(b)} {a.show_minus(b)} {a.show_plus(b).step(column).written}")
Console.print("{Arc(a, b).width()} {Arc(a, b).contains(a)} {Arc(a, b).intersect(Arc(b, a))}")
Console.print("{Sweep.total(angles)} {Sweep { in_tenths: n }.wrapped()}")
if Bearing.of(quadrant, a) is some(bearing) { Console.print("{bearing} {bearing.in_words()}") }
if Deflection.of(a, hand) is some(turn) { Console.print("{turn} {turn.angle()} {turn.hand()}") }

// Reading
Console.print("{Angle.parse(text)}")
Console.print("{Angle.parse_tolerance(text)}")
Console.print("{Angle.parse_in(text, notation)}")
Console.print("{Bearing.parse(text).azimuth()}")
Console.print("{Deflection.parse(text)}")

// Printing
Console.print(a.text_in(notation))
Console.print(a.text_to_nearest(precision))
Console.print(a.azimuth_text_to_nearest(precision))
Console.print(Sweep { in_tenths: n }.text_to_nearest(precision))
Console.print(a.bearing().text_to_nearest(precision))
Console.print(a.bearing().in_words_to_nearest(precision))
Console.print(Deflection.parse(text).text_to_nearest(precision))

// Checking and balancing
Console.print("{tolerance_for(n, a)}")
Console.print("{Closing.of(angles, side).misclosure()}")
Console.print("{Closing.of_angles(angles, hand, a, b).misclosure()}")
Console.print("{Closing.of_deflections(turns, a, b).misclosure()}")
Console.print("{balance(edit angles, side, a).correction(0)}")
Console.print("{balance_angles(edit angles, hand, a, b, a).correction(0)}")
Console.print("{balance_deflections(edit turns, a, b, a).correction(0)}")

// Any index of the list is in range for its corrections.
c1 = Closing.of(angles, side); for i in 0..angles.size { _ = c1.correction(i) }
c2 = Closing.of_angles(angles, hand, a, b); for i in 0..angles.size { _ = c2.correction(i) }
c3 = Closing.of_deflections(turns, a, b); for i in 0..turns.size { _ = c3.correction(i) }
c4 = balance(edit angles, side, a); for i in 0..angles.size { _ = c4.correction(i) }
c5 = balance_angles(edit angles, hand, a, b, a); for i in 0..angles.size { _ = c5.correction(i) }
c6 = balance_deflections(edit turns, a, b, a); for i in 0..turns.size { _ = c6.correction(i) }

// A refusal's index is in range for the list.
_ = balance(edit angles, side, a) catch :corner_out_of_range(i) { _ = angles[i] }
_ = balance_angles(edit angles, hand, a, b, a) catch :station_out_of_range(i) { _ = angles[i] }
_ = balance_deflections(edit turns, a, b, a) catch :station_out_of_range(i) { _ = turns[i] }

// Carrying
Console.print("{a.turned(b, hand)} {a.deflected(Deflection.parse(text))}")
for working in carry_angles(angles, hand, a) { Console.print("{working}") }
for working in carry_deflections(turns, a) { Console.print("{working}") }
for leg in carry_loop(angles, side, walk, a) { Console.print("{leg.direction()}") }
