# Notes

## Open questions about the spec
- **Which corners get the odd tenths?** Hand methods differ, and some go by the lengths of the sights, which this package isn't given. Here the first corners in the list get them.
- **Which bearing notations?** The spec names none. Here they are azimuths from north and from south, quadrant bearings in marks and in words, decimal degrees, gons and mils.
- **Which loops?** Here a loop's corners are all interior or all exterior angles. Deflection angles have to be turned into one of those first.

## Rules that must always hold
1. My sums and differences agree with the hand calculation to the last tenth of a second, and the carries that I'm shown are the ones I'd make on paper.
2. No printed angle ever shows sixty minutes or sixty seconds.
3. A bearing that I convert to another notation and back is the bearing that I started with.
4. The overlap of two arcs has every direction that's in both and no other, even across north.
5. My adjusted corners add up exactly to the loop's required total, and their corrections differ by at most a tenth of a second.
6. A loop outside my tolerance is refused, and a refusal leaves my measurements as they were.
7. Ordinary arithmetic allocates nothing.
