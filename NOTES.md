# Notes

## Open questions about the spec
None.

## Rules that must always hold
1. My sums and differences agree with the hand calculation to the last tenth of a second, and the carries that I'm shown are the ones I'd make on paper.
2. No printed angle ever shows sixty minutes or sixty seconds.
3. A bearing that I convert to another notation and back is the bearing that I started with.
4. The overlap of two arcs has every direction that's in both and no other, even across north.
5. My adjusted corners add up exactly to the loop's required total, and their corrections differ by at most a tenth of a second.
6. A loop outside my tolerance is refused, and a refusal leaves my measurements as they were.
7. Ordinary arithmetic allocates nothing, and neither does reading.
8. What I type is read at the size that I wrote, or refused. A tolerance is never taken in a unit that I didn't type.
9. A text that's accepted gives the same angle or bearing as it did in earlier versions.
10. Carrying my adjusted angles lands exactly on the closing direction, or, around a loop, back on its first leg.
11. A traverse's corrections differ by at most a tenth of a second. One outside my tolerance is refused, and any refusal leaves my measurements as they were.
12. Carrying and balancing allocate nothing, and take time in proportion to the number of stations.
13. A rounded figure is never more than half a second, or half a minute, from the exact one. A rounded azimuth is measured around the circle, and can always be typed back in.
14. Unless I ask for rounding, everything prints exactly, as it did before. Rounded printing changes none of my angles.
15. My program that says `must not panic` is released, whichever public calls it makes, if their arguments are in range.

## Other rules that a user would notice
- A loop's corners are all interior or all exterior. A loop of deflections is balanced as a traverse that closes on its own starting direction.
- A loop of deflections closes at any whole number of turns, since one that crosses itself can truly total 0°.
- The first corners or stations in the list get the odd tenths.
- A misclosure that's exactly the tolerance is accepted. The tolerance is for the whole loop or traverse, and not for each corner or station.
- A misclosure is the measured total less the required one, and isn't wrapped, so a loop of corners that's out by a whole turn is refused.
- A loop is refused if a corner's correction would take it below 0° or up to 360°, even if it's within the tolerance. No other way of sharing the error is tried. The error holds the corner's index from 0, and its message counts from 1.
- A traverse starts from the direction of the line that arrives at its first station. Each station has one angle, in the order walked, and all are of one kind. They needn't be balanced to be carried.
- The azimuth that leaves a station is the arriving line's back azimuth plus an angle to the right, or minus an angle to the left. For a deflection, it's the arriving azimuth plus a right one, or minus a left one.
- A traverse's required total is the one nearest its measured total that reaches the closing direction. Of two equally near it's the smaller, so a misclosure may be 180°, and never -180°.
- Left deflections count as negative in totals and corrections, so a correction may change a deflection's side.
- A traverse is refused if a correction would take a deflection to 180° or more, or another angle below 0° or up to 360°. The first such station is named, as a loop's corner is. Being outside the tolerance is reported before that.
- A traverse with no stations can't be balanced. Carrying it gives no directions.
- A loop of three or more corners is carried from the direction of the leg from its first corner to its second. That leg is given first, then the others, and then the check, which is the first leg again, carried through the first corner.
- Interior corners walked counterclockwise, and exterior ones walked clockwise, are angles to the right. The others are angles to the left.
- A tolerance that grows is k times the square root of the number of stations, rounded down exactly to a tenth of a second. A count below one is refused, and so is a result of a whole turn or more.
- A deflection is less than 180°, and prints as `12°30'00.0" R`. Zero is the same from either side. It prints with `R`, and its working is a sum.
- A deflection is typed as any angle is, and then `R`, `L`, `Rt`, `Lt`, `Rt.`, `Lt.`, `right` or `left`, with only blanks between. So `12° R.` and `12°, R` are refused. A text that doesn't end with a side is refused for that, whatever else is wrong with it.
- A side may touch a number, a symbol, a mark of one letter or a mark's own period, as in `12R`, `12°R`, `12dR` and `12 deg.R`. It may not touch a mark that's a word, so `12 degr` is refused for having no side. A compass point may, as in `N45degE`.
- Sixty minutes, sixty seconds and 360° are refused in an angle or a bearing, and not carried. So are seconds that are finer than a tenth.
- In degrees, minutes and seconds, only the seconds may have a fraction, since 45.30 has two common meanings. In an angle, a bare number is degrees.
- In degrees, minutes and seconds, a number of degrees with more than three digits is refused, with or without its mark. It's refused as not an angle if it's below 360, and otherwise as a whole turn or more. The tolerance `0030` is refused for having no mark, as `30` is.
- A typed tolerance is read as an angle is, with two differences. Its first number must have a mark, as in `30"`. And a single number of seconds or of minutes may be sixty or more, and is carried, if it's less than a whole turn. `balance` itself takes any tolerance.
- A tolerance's later numbers need no marks, and go by their place. So `1'30` is 1'30", and `0°30` is 30'.
- A dash or a colon may follow a bare number, and a comma may come straight after a mark, if another number comes next. That number needs a blank before it or a mark after it, since `47°38',5` is 38.5' to those who write a decimal comma.
- A dash may come straight after a mark, if the next number has its own mark, as in `47°-38'`.
- `and` may come between two parts that both have marks. A comma before it goes straight after the mark, like any other.
- `deg`, `min` and `sec` are marks, with or without a period. No number may touch that period, since `47 deg.5` may mean 47.5°.
- `d` marks degrees. `m` marks minutes only if the part before was marked `d`, and `s` marks seconds only if the part before was marked `m`. So `N 45 SE` is refused, and `N 47d38m52 SE` is N 47°38'52" E.
- `’’` marks seconds, as `''` does.
- Letters may be in either case, and a non-breaking space is a blank, in every notation.
- In a bearing, a comma may come straight after the last mark, before east or west. `N 45, E` is refused.
- `Due North`, `Due East`, `Due South` and `Due West` are N 0° E, N 90° E, S 0° E and N 90° W. They're two whole words, so `Due N` and `DueNorth` are refused. So is `North` alone, which may be an unfinished entry.
- A period straight after a compass initial belongs to it, so `N.5E` is N 5° E.
- One period may come straight after a bearing's last compass word, as in `North 45 degrees West.` and `Due North.`. So `North. 45° W`, `N 45° West .` and `N 45° West..` are refused.
- There are seven notations: azimuths from north and from south, quadrant bearings in marks and in words, decimal degrees, gons and mils.
- A decimal has nothing before it, and may be followed only by its own unit.
- An angle, an azimuth, a bearing, a deflection, a total, a misclosure or a correction may be printed to the nearest second, as `47°38'53"`, or minute, as `47°39'`. In words, the same parts are left off, and one of any unit is singular.
- Such a figure is rounded once, from the exact value. A tie goes to the even second or minute, whatever the sign or side.
- A rounded bearing keeps its two compass points. A figure that rounds to zero has no minus sign, and a deflection that does prints with `R`.
- Rounding carries, and only an azimuth wraps: from north or from south, one that rounds up to a whole turn prints as 0°. So a corner or a total may print as `360°00'00"`, and a deflection as `180°00'00" L`, though neither can be typed.
- Decimal degrees and gons are printed to five places, and mils to four.
- Decimal degrees, gons and mils (6400 to the turn) are rounded to the nearest tenth of a second, with a tie going to the even tenth. One that rounds up to a whole turn is north.
- The cardinal points are printed as N 0° E, N 90° E, S 0° E and N 90° W, and are read from either side. `==` compares bearings as they're written, so N 90° E and S 90° E differ. Their azimuths are equal.
- A bearing or a deflection with a slip in its angle is refused for the same reason as that angle alone. So `400° R` is refused as a whole turn or more.
- An arc whose ends are equal is one direction, and no arc is the whole circle. Arcs that only touch overlap in that one direction.
- A working shows a column's total before it's carried, as in "59 + 1 = 60, so write 0 and carry 1". That's a bare number, and is never printed as an angle.
