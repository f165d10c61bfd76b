# Notes

## Open questions about the spec
- **Which corners get the odd tenths?** Hand methods differ, and some go by the lengths of the sights, which this package isn't given. Here the first corners in the list get them.
- **Which bearing notations?** The spec names none. Here they are azimuths from north and from south, quadrant bearings in marks and in words, decimal degrees, gons and mils.
- **Which loops?** Here a loop's corners are all interior or all exterior angles. Deflection angles have to be turned into one of those first.
- **Is `N.5E` five degrees, or half of one?** Here it's five, since old deeds write `N.45E.`. Refusing it would be safer for someone who meant a fraction, and would refuse those deeds.
- **Should more of the ways that deeds and plats are written be read?** `N 47°-38'-52" E`, `N47d38m52sE`, `47 deg 38 min`, `North 45 degrees, East`, `Due North`, and text with a non-breaking space or `’’` for seconds are all refused.
- **Should a typed tolerance need its mark?** `Angle.parse("30")` is 30°, so a user who means 30" gets a triangle that's 20° out balanced. `balance` sets no upper limit on a tolerance.
- **Is an arc of the whole circle needed?** There's none. An arc from north to north is that one direction, so someone who means "all around" gets almost no overlaps.
- **Should a corner at 0° stop a loop that's within the tolerance?** Here it does if its correction is negative, as with 90°, 90°00'00.4" and 0°. The other corners could take its share, but the corrections might then differ by more than a tenth.

## Rules that must always hold
1. My sums and differences agree with the hand calculation to the last tenth of a second, and the carries that I'm shown are the ones I'd make on paper.
2. No printed angle ever shows sixty minutes or sixty seconds.
3. A bearing that I convert to another notation and back is the bearing that I started with.
4. The overlap of two arcs has every direction that's in both and no other, even across north.
5. My adjusted corners add up exactly to the loop's required total, and their corrections differ by at most a tenth of a second.
6. A loop outside my tolerance is refused, and a refusal leaves my measurements as they were.
7. Ordinary arithmetic allocates nothing.

## Other rules that a user would notice
- A misclosure that's exactly the tolerance is accepted. The tolerance is for the whole loop, and not for each corner.
- A misclosure is the measured total less the required one, and isn't wrapped, so a loop that's out by a whole turn is refused.
- A loop is refused if a corner's correction would take it below 0° or up to 360°. No other way of sharing the error is tried. The error holds the corner's index from 0, and its message counts from 1.
- Sixty minutes, sixty seconds and 360° are refused on input, and not carried. So are seconds that are finer than a tenth.
- In degrees, minutes and seconds, only the seconds may have a fraction, since 45.30 has two common meanings. A bare number is degrees, so a tolerance in seconds needs its mark, as in `30"`.
- A dash or a colon may follow a bare number, and a comma may come straight after a mark, if another number comes next. That number needs a blank before it or a mark after it, since `47°38',5` is 38.5' to those who write a decimal comma.
- A period straight after a compass initial belongs to it, so `N.5E` is N 5° E.
- Decimal degrees and gons are printed to five places, and mils to four.
- Decimal degrees, gons and mils (6400 to the turn) are rounded to the nearest tenth of a second, with a tie going to the even tenth. One that rounds up to a whole turn is north.
- The cardinal points are printed as N 0° E, N 90° E, S 0° E and N 90° W, and are read from either side. `==` compares bearings as they're written, so N 90° E and S 90° E differ. Their azimuths are equal.
- A bearing with a slip in its angle is refused for the same reason as that angle alone.
- An arc whose ends are equal is one direction, and not the whole circle. Arcs that only touch overlap in that one direction.
- A working shows a column's total before it's carried, as in "59 + 1 = 60, so write 0 and carry 1". That's a bare number, and is never printed as an angle.
