# Notes

## Open questions about the spec
None.

## Rules that must always hold
- My sums and differences agree with the hand calculation to the last tenth of a second, and the carries that I'm shown are the ones I'd make on paper.
- The overlap of two arcs has every direction that's in both and no other, even across north.
- What I type is read at the size that I wrote, or refused. A tolerance is never taken in a unit that I didn't type.
- No printed angle ever shows sixty minutes or sixty seconds.
- A bearing that I convert to another notation and back is the bearing that I started with.
- Everything prints exactly unless I ask for rounding, which changes none of my angles. A rounded figure is never more than half a second, or half a minute, from the exact one. A rounded azimuth is measured around the circle, and can always be typed back in.
- My adjusted loop or traverse adds up exactly to its required total, and its corrections differ by at most a tenth of a second. One that's outside my tolerance is refused, and any refusal leaves my measurements as they were.
- Carrying my adjusted angles lands exactly on the closing direction, or, around a loop, back on its first leg.
- Ordinary arithmetic, reading, carrying and balancing allocate nothing. Carrying and balancing take time in proportion to the number of stations.
- My program that says `must not panic` is released, whichever public calls it makes, if their arguments are in range.

## Other rules that a user would notice

### Arcs and workings
- An arc whose ends are equal is one direction, and no arc is the whole circle. Arcs that only touch overlap in that one direction.
- A working shows a column's total before it's carried, as in "59 + 1 = 60, so write 0 and carry 1". That's a bare number, and is never printed as an angle.

### Reading any text
- Letters may be in either case, and the non-breaking space U+00A0 is a blank, in every notation.
- A bearing or a deflection with a slip in its angle is refused for the same reason as that angle alone. So `400° R` is refused as a whole turn or more.

### Reading degrees, minutes and seconds
- Sixty minutes, sixty seconds and 360° are refused in an angle or a bearing, and not carried. So are seconds that are finer than a tenth.
- Only the seconds may have a fraction, since 45.30 has two common meanings.
- Degrees with more than three digits, with or without their mark, are refused as not an angle if they're below 360, and otherwise as a whole turn or more.
- A dash or a colon may follow a bare number, and a comma may come straight after a mark, if another number comes next. That number needs a blank before it or a mark after it, since `47°38',5` is 38.5' to those who write a decimal comma.
- A dash may come straight after a mark, if the next number has its own mark, as in `47°-38'`.
- `and` may come between two parts that both have marks. A comma before it goes straight after the mark, like any other.
- `deg`, `min` and `sec` are marks, with or without a period. No number may touch that period, since `47 deg.5` may mean 47.5°.
- `d` marks degrees. `m` marks minutes only if the part before was marked `d`, and `s` marks seconds only if the part before was marked `m`. So `N 45 SE` is refused, and `N 47d38m52 SE` is N 47°38'52" E.
- `’’` marks seconds, as `''` does.

### Reading decimals
- A decimal has nothing before it, and may be followed only by its own unit. There are 6400 mils to the turn.

### Bearings
- The cardinal points are printed as N 0° E, N 90° E, S 0° E and N 90° W, and are read from either side. `==` compares bearings as they're written, so N 90° E and S 90° E differ. Their azimuths are equal.
- `Due North`, `Due East`, `Due South` and `Due West` give those four bearings. They're two whole words, so `Due N` and `DueNorth` are refused. So is `North` alone, which may be an unfinished entry.
- A comma may come straight after the last mark, before east or west. `N 45, E` is refused.
- A period straight after a compass initial belongs to it, so `N.5E` is N 5° E. A whole compass word may have one only if it's the last, and only straight after it. So `North. 45° W`, `N 45° West .` and `N 45° West..` are refused.

### Deflections
- A deflection prints as `12°30'00.0" R`. Zero is the same from either side. It prints with `R`, and its working is a sum.
- A deflection is typed as any angle is, and then `R`, `L`, `Rt`, `Lt`, `Rt.`, `Lt.`, `right` or `left`, with only blanks between. So `12° R.` and `12°, R` are refused. A text that doesn't end with a side is refused for that, whatever else is wrong with it.
- A side may touch a number, a symbol, a mark of one letter or a mark's own period, as in `12R`, `12°R`, `12dR` and `12 deg.R`. One that touches a mark that's a word counts as no side. A compass point may touch one, as in `N45degE`.

### Tolerances
- A tolerance is typed as an angle is, except that its first number must have a mark. So `0030` is refused for having no mark, as `30` is. Later numbers need no marks, and go by their place. So `1'30` is 1'30", and `0°30` is 30'.
- A tolerance that's a single number of seconds or of minutes may be sixty or more, and is carried, if it's less than a whole turn.
- Balancing takes any tolerance, and accepts a misclosure that's exactly that. The tolerance is for the whole loop or traverse, and not for each corner or station.

### Printing
- Decimal degrees and gons are printed to five places, and mils to four.
- A rounded figure prints as `47°38'53"` or `47°39'`. In words, the same parts are left off, and one of any unit is singular.
- Rounding carries, and only an azimuth wraps. So a deflection may print as `180°00'00" L`.

### Balancing
- A loop's corners are all interior or all exterior. A traverse has one angle at each station, in the order walked, and all are of one kind.
- A misclosure is the measured total less the required one, and isn't wrapped, so a loop of corners that's out by a whole turn is refused. A traverse's misclosure may be 180°, and never -180°.
- Left deflections count as negative in totals and corrections, so a correction may change a deflection's side.
- A corner or a station is out of range if its correction would take a deflection to 180° or more, or another angle below 0° or up to 360°. No other way of sharing the error is tried. The error holds its index from 0, and the message counts from 1. Being outside the tolerance is reported before that.

### Carrying
- Angles needn't be balanced to be carried. Carrying a traverse with no stations gives no directions.
- Interior corners walked counterclockwise, and exterior ones walked clockwise, are angles to the right. The others are angles to the left.
