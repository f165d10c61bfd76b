# Bearings and Arcs in Words

This is a Stet package of exact angles, for software that an apprentice surveyor practices with. It works in degrees, minutes, seconds and tenths of a second, with no floating point, so it agrees with a hand calculation.

Its main job is to read the corners of a loop from a field book, balance them, and print the bearings of the legs. It does the same for a traverse between known lines. It also shows each carry of a sum, converts between notations, and intersects arcs across north. It prints exactly, unless you ask for the nearest second or minute.

## From a field book to bearings

Add this folder to your project with `stet add DIR survey/bearings`. This program balances a loop of five corners, and prints the bearing of each leg:

```stet
import survey/bearings { Angle, Bearing, balance, carry_loop }

fn main() {
  // These are the interior corners, in the order that they were walked.
  field_book = ["92-14-37", "131-23-43", "97-12-59", "89-03-01", "130-05-51.2"]
  var corners = field_book.map(entry => Angle.parse(entry))

  // Share out the closing error, or fail if it's more than 15".
  closing = balance(edit corners, :interior, Angle.parse_tolerance(`15"`))
  Console.print("Misclosure: {closing.misclosure()}")
  for at, corner in corners { Console.print("Corner {at + 1}: {corner}") }

  // The first leg runs from the first corner to the second.
  first_leg = Bearing.parse("N 47-38-52.7 E").azimuth()
  for at, leg in carry_loop(corners, :interior, :counterclockwise, first_leg).list() {
    label = if leg is :check(_) { "Check" } else { "Leg {at + 1}" }
    Console.print("{label}: {leg.direction().bearing()}")
  }
}
```

It prints:

```text
Misclosure: 0°00'11.2"
Corner 1: 92°14'34.7"
Corner 2: 131°23'40.7"
Corner 3: 97°12'56.8"
Corner 4: 89°02'58.8"
Corner 5: 130°05'49.0"
Leg 1: N 47°38'52.7" E
Leg 2: N 0°57'26.6" W
Leg 3: N 83°44'29.8" W
Leg 4: S 5°18'29.0" W
Leg 5: S 44°35'42.0" E
Check: N 47°38'52.7" E
```

The misclosure is the total of the measured corners, less the total that the loop should have. The check is the first leg again, carried all the way around the loop and through the first corner. An entry that can't be read fails with a `ReadError`, and a loop that can't be balanced fails with a `LoopError`. Each prints as a message for the user.

**A loop's check passes even if you give its walk wrongly.** Three interior corners of 60°, with a first leg of 0°, give the other legs 120° and 240° if they're walked clockwise, and 240° and 120° if counterclockwise. The check is 0° both times. The corners can't show this slip, so take the walk from your sketch.

## Other jobs

You can turn angles, intersect arcs and show the working of a sum:

```stet
import survey/bearings { Angle, Arc, Bearing }

fn main() {
  // Turn an angle from a bearing.
  ahead = Bearing.parse("N 47-38-52.7 E").azimuth().plus(Angle.parse("85-46-19.5"))
  Console.print("{ahead} is {ahead.bearing()}")  // 133°25'12.2" is S 46°34'47.8" E
  Console.print(ahead.bearing().text_to_nearest(:second))  // S 46°34'48" E

  // Intersect two arcs that pass through north.
  overlap = Arc(Angle(340), Angle(25, 30)).intersect(Arc(Angle(355), Angle(80)))
  Console.print("{overlap}")  // 355°00'00.0" to 25°30'00.0"

  Console.print("{Angle(47, 38, 52, 7).show_plus(Angle(85, 6, 19, 5))}")
}
```

The last line prints the working:

       47°38'52.7"
    +  85°06'19.5"
    = 132°45'12.2"
    tenths:  7 + 5 = 12, so write 2 and carry 1
    seconds: 52 + 19 + 1 carried = 72, so write 12 and carry 1
    minutes: 38 + 6 + 1 carried = 45
    degrees: 47 + 85 = 132

A traverse starts from the direction that arrives at its first station, and closes on the known direction that leaves its last:

```stet
import survey/bearings { Angle, Deflection, balance_deflections, carry_deflections, tolerance_for }

fn main() {
  var route = ["15-20-10 R", "29-54-15 L", "24-34-12 R"].map(entry => Deflection.parse(entry))
  (start, end) = (Angle(350), Angle(359, 59, 57))
  tolerance = tolerance_for(route.size, k: Angle.parse_tolerance(`10"`))  // 0°00'17.3"
  closing = balance_deflections(edit route, start, end, tolerance)
  Console.print("{closing.misclosure()} out")  // 0°00'10.0" out
  for working in carry_deflections(route, start) {
    Console.print("{working.answer}")  // 5°20'06.6", 335°25'48.3" and 359°59'57.0"
  }

  Console.print(end.azimuth_text_to_nearest(:minute))  // 0°00'
  Console.print(end.reversed().azimuth_text_to_nearest(:minute))  // 180°00', from south
}
```

demo/main.stet is a longer example. Build and run it with `stet build demo/main.stet -o tmp/demo && tmp/demo`.

## The calls

| To | Do this |
|-|-|
| Make an angle, from 0° to 359°59'59.9" | `Angle(47, 38, 52, 7)` panics if a part is out of range. For a user's input, `Angle.of(…)` returns none, and `Angle.parse(text)` fails with a `ReadError`. |
| Add and subtract, wrapping through north | Call `a.plus(b)` or `a.minus(b)`, or `a.reversed()` for a back azimuth. Angles compare with `==` and `<`. |
| Add without wrapping | `Sweep.total(angles)` gives a `Sweep`, which has a sign and any number of turns. |
| Show the carries or borrows | `a.show_plus(b)` and `a.show_minus(b)` give a working. Print it, or lay out each `step(column)` yourself. |
| Use quadrant bearings | Make one with `a.bearing()`, `Bearing.of(quadrant, angle)` or `Bearing.parse(text)`. It has `azimuth()` and `in_words()`. |
| Convert notations | Call `a.text_in(notation)` or `Angle.parse_in(text, notation)`. The notation is `:azimuth`, `:south_azimuth`, `:quadrant`, `:words`, `:decimal_degrees`, `:gons` or `:mils`. |
| Print as a plat does | Call `x.text_to_nearest(precision)` on an `Angle`, `Bearing`, `Deflection` or `Sweep`, or a bearing's `in_words_to_nearest(precision)`. The precision is `:second` or `:minute`. Totals, misclosures and corrections are `Sweep`s. |
| Print an azimuth as a plat does | Call `a.azimuth_text_to_nearest(precision)` from north, or `a.reversed().azimuth_text_to_nearest(precision)` from south. |
| Use arcs | `Arc(from, to)` runs clockwise and includes both ends. It has `width()`, `contains(a)` and `intersect(other)`, which gives `:apart`, `:one(arc)` or `:two(first, second)`. |
| Check a loop | `Closing.of(corners, side)` has `measured`, `required`, `misclosure()` and `correction(index)`. The side is `:interior` or `:exterior`. |
| Read a tolerance | `Angle.parse_tolerance(text)` refuses `30`, which `Angle.parse` would take for 30°. It also reads `90"` and `75'`. |
| Balance a loop in place | `balance(edit corners, side, tolerance)` returns that `Closing`, or fails with a `LoopError`. |
| Let a tolerance grow | `tolerance_for(station_count, k)` is k times the count's square root, or fails with a `ToleranceError`. |
| Use deflections | Make one with `Deflection.parse("12°30' R")` or `Deflection.of(angle, hand)`, where the hand is `:right` or `:left`. It has `angle()`, `hand()` and a signed `in_tenths`. |
| Carry a direction through one station | `arriving.turned(angle, hand)` or `arriving.deflected(deflection)` gives a working, whose `answer` is the leaving direction. |
| Carry it along a traverse | Loop over `carry_angles(angles, hand, start)` or `carry_deflections(deflections, start)`, for each station's working. |
| Carry it around a loop | Loop over `carry_loop(corners, side, walk, first_leg)`, where the walk is `:clockwise` or `:counterclockwise`. It gives `:first(direction)`, a `:carried(working)` for each other leg, and then `:check(working)`. Each has a `direction()`. |
| Check a traverse | Call `Closing.of_angles(angles, hand, start, end)` or `Closing.of_deflections(deflections, start, end)`. The result's `corner_count` is the number of stations. |
| Balance a traverse in place | `balance_angles(edit angles, hand, start, end, tolerance)` or `balance_deflections(edit deflections, start, end, tolerance)` returns that `Closing`, or fails with a `TraverseError`. For a loop of deflections, give its start as the end too. |

## Typing, limits and warnings

Angles, bearings, deflections and tolerances may be typed as plats and deeds write them: `N 47°-38'-52" E`, `N47d38m52sE`, `N. 47 deg. 38 min. 52 sec. E.` or `North 47 degrees, 38 minutes, and 52 seconds, East`. `Due North` and the other three are bearings too, and a period may follow the last word, as at the end of a sentence. NOTES.md has the exact rules.

Packed digits aren't read. In degrees, minutes and seconds, the degrees may have at most three digits, so `0030` and `4530` are refused. But `030` and `130` are whole degrees, and not 0°30' and 1°30'.

A deflection's side can't touch a mark that's a word. Type `12 deg R` or `12°R`, since `12 degr` is refused.

Rounding changes only the text, so rounded corners or corrections may not add up to their total. Print a direction with `azimuth_text_to_nearest`, which gives `0°00'00"` for 359°59'59.7". `text_to_nearest` is for a corner or a total, and gives `360°00'00"`.

A loop of deflections closes at any whole number of turns, since one that crosses itself can truly total 0°. If your loop doesn't cross itself, look at `closing.required`. It should be 360° or -360°, and any other total means a slip in the booking.

A program that says `must not panic` may make any of these calls. Its release has to see that their arguments are in range. So make an angle from a user's numbers with `Angle.of`. And if a list's size isn't known, refuse one of more than `max_angles` (2^39) before you total, check or balance it.

## How it works

An angle is one 32-bit `word`, and an arc is two. Each field holds its value plus a bias, so that it overflows exactly when its column would carry: 59 seconds is stored as 63, in six bits. One addition then makes all four carries, and a mask gives the bias back to the fields that carried. angle.stet has the layout.

On one x86-64 core, bench/main.stet measures about 2 ns for a sum (10 ns by counting tenths and dividing), 4 ns to intersect two arcs, 60 ns to balance 12 corners, 4 ms to balance a million, and 6 ms to carry a direction through a million.

## What's proved

Stet's compiler proves these for every input, from the claims in the source.

### Arithmetic and arcs
- Sums and differences are exact, apart from wrapping through north. In a working, each column balances and takes up the carry of the one before, and the columns give that same answer.
- An azimuth that's turned into a `Bearing` and back is unchanged, and the bearing's angle is at most 90°. A bearing that's turned into an azimuth and back is unchanged too, except that a cardinal point may be written from its other side.
- An overlap has every direction that's in both arcs and no other, and its two pieces share none. Each piece starts where one of the arcs starts, and ends where one ends.

### Printing
- Every character of a printed working is what its two angles give on paper. on_paper.stet says what that is.
- A printed `Angle`, `Sweep`, `Arc`, `Deflection` or `Bearing` has the right digits, words, sign, side and compass points. It never shows sixty minutes or sixty seconds, whether it's exact or rounded.
- The same holds in every notation of `text_in`. Its decimals are rounded to the nearest last place.
- A figure that's printed to the nearest second or minute is the exact value rounded once, so it's never more than half a second or half a minute out. A tie goes to the even one, whatever its sign or side.
- A rounded azimuth is less than 360°, since one that rounds up to a whole turn prints as 0°. It's as close as any other figure, measured around the circle.
- A rounded bearing keeps its compass points. A figure that rounds to zero has no minus sign, and a deflection that does has `R`.

### Reading
The proofs are about text that's accepted. Which texts are accepted is only tested.

It's proved that accepted decimal degrees, gons and mils are less than a whole turn, and have nothing with them but blanks and their own unit. They're read to the nearest tenth of a second, however many digits they have. A tie goes to the even tenth, and one that rounds up to a whole turn is 0°.

For text in degrees, minutes and seconds, the proofs cover only its numbers, the marks straight after them, and its compass points or side. That a stray decimal point, comma, sign, mark or letter is refused is only tested. So the proofs alone would let `.5"` be read as 5", `"30` as 30°, or a text with no number as 0°. Within that limit, these are proved:

- Each part of an angle, a bearing or a deflection is the number that was typed with that mark or in that place. None is carried, dropped or rounded. reading/typed.stet says what that means.
- A bearing has the quadrant that was typed. `Due North` and the like give the point that they name.
- A deflection is less than 180°. Unless it's zero, it turns to the side that its text ends with.
- A tolerance's first number has a mark. The tolerance is exactly as large as the parts that were typed, each in the unit of its mark or its place.
- In any of those, the degrees were typed with at most three digits.

### Loops and traverses
- A `Closing` has the true measured total, required total and misclosure. Its corrections add up to exactly the opposite of that misclosure, differ by at most a tenth of a second, and never go the wrong way. The odd tenths go to the first corners.
- A traverse's required total is the one nearest its measured total that reaches the closing direction. Of two equally near, it's the smaller.
- Balancing moves each corner, angle or deflection by its correction, so they add up exactly to the required total.
- `balance` refuses a loop if and only if it has fewer than three corners, is outside the tolerance, or has a corner that its correction would take below 0° or up to 360°.
- Balancing refuses a traverse if and only if it has no stations, is outside the tolerance, or has a station that its correction would take out of range.
- A refusal changes no measurement. It gives the true misclosure, or the index of the first corner or station that would go out of range.
- Carrying gives one working for each station, in order, and its answer is the direction that arrives at the next. For an angle, that's the arriving line's back azimuth plus one to the right or minus one to the left. For a deflection, it's the arriving azimuth plus a right one or minus a left one.
- `carry_loop` gives the first leg, the other legs and then the check, turned the way that the loop's side and walk call for. It refuses a loop if and only if it has fewer than three corners.
- Carrying a balanced traverse lands exactly on the closing direction, and a balanced loop's check is exactly its first leg. The claims are in proved.stet.
- `tolerance_for` is rounded down exactly. It refuses if and only if the count is below one or the result would be a whole turn or more.

### Memory and panics
- Arithmetic, steps, arcs, reading, carrying and balancing allocate nothing. Printing does. The compiler checks this in the package's own native builds, and not in a program that imports it. To have it checked there, put `claim never allocates` on the function that calls the package.
- No call panics if its arguments are in range, whatever text it's given.

## What's only tested, or checked as it runs

- The tests check which texts are accepted, and the reason that's given for refusing one. The proofs would allow a reader that refused good text, or that took `m` or `s` for a mark anywhere. The readers' tests are all in reading/.
  - reading/model.tests compares angles, bearings and tolerances with a model, and deflections with angles. It tries every way of joining up to three numbers from a list of marks and separators, and generated entries with slips. It also checks that cutting an angle short never gives it a side.
  - reading/meaning.tests checks that a fraction is read at its true size or refused, whether it has a point or a comma, before or after its mark. It also checks that angles whose digits are packed are refused, and tries tolerances of generated sizes.
  - Each reader has examples beside it. For decimals, every whole number of each unit is read, and the refusals are checked by examples, including a point with no digits after it.
- It's only tested that what's printed exactly is accepted again, and gives the same direction. test/every_angle.stet prints all 12,960,000 angles, and reads each back from every notation. Of the rounded forms, test/every_rounding.stet reads back every azimuth, and generated bearings are read back too. A corner that rounds up to 360°, or a deflection that rounds up to 180°, is refused if it's typed in.
- Examples check how an `Overlap` is printed, and the message of each error. Of the messages, only the one that gives a loop's misclosure is proved.
- The proofs are about the source, and not the optimized vector loops. So test/large_loop.sh balances loops of up to half a million corners in an optimized build.
- It's only tested that carrying and balancing take time in proportion to the number of stations. Balancing makes three passes over them, and carrying makes one. test/large_traverse.sh balances and carries a million of each kind, which has to take less than 20 seconds.
- It's only tested that a program which says `must not panic` is released. test/importer.sh adds the package to a separate project, and releases a program that makes every public call. It also runs the field book's example from this page. slow/each_call.sh releases each call alone, and has to be run by hand.
- Arguments are checked as the program runs, and one that's out of range panics. That can be a part given to `Angle(…)`, a count given to `Angle.from_tenths`, an index given to `correction`, or a list of more than 2^39 angles.
