# Reviews

## 2027-01-07, at 9a69d01

**No bug found.**

### What I tried
All of it went through optimized builds of callers that import the package.
- README.md's two examples and the demo print what they say.
- 345,000 cases agreed with a separate model in exact arithmetic. They covered rounded printing (ties, both signs, the cardinal points, and the largest and smallest totals), decimals at and beside a tie, growing tolerances, and arcs that touch or cross north. They also covered loops and traverses built from a known misclosure, at the tolerance and a tenth over it, with corners near 0° and 360°.
- A loop and each kind of traverse with two million stations were right, and took half a second each. Texts of up to 10 MB took under a tenth of a second.
- 414,000 typed entries, with mixed marks, separators and slips, were each read as an angle, a bearing, a deflection and a tolerance. The four readers differ only as NOTES.md says. Three earlier versions give the same angle or bearing for every entry that both they and this one accept.
- About 150 entries by hand: decimal commas, stray points, look-alike marks, other units, and rounded text typed back in.
- An importer can't build an `Angle` or a `Deflection` that's out of range, and can claim that its own calls never allocate.

### For the owner to decide
None of these breaks a rule, but each could hurt a user.
1. **Rounded corners needn't close.** The demo's balanced corners print as `92°14'35"`, `131°23'41"`, `97°12'57"`, `89°02'59"` and `130°05'49"`, which add up to 540°00'01". To the minute they add up to 540°01'. README.md warns of it, but an apprentice who copies them out has a loop that doesn't close. Should there be a way to balance in whole seconds?
2. **A digit straight after the minutes' mark is seconds.** `N 47°38'5 E` is read as N 47°38'05" E. Some charts and tables write 38.5' that way, which is 25" more. `47°38',5` is refused for that very reason. Should this be too?
3. **A side may touch a mark that's a word.** The deflection `12 degr`, which is "degrees" cut short and has no side, is read as 12° R. Should a side need a blank after `deg`?
4. **Some rounded text can't be typed back in.** 359°59'59.7" prints as `360°00'00"`, and 179°59'59.7" L as `180°00'00" L`, and both are refused. To the minute, that happens from 359°59'30" and 179°59'30" on. The first is already NOTES.md's open question.
5. **A bearing that ends a deed's sentence is refused, with a puzzling reason.** `North 45 degrees West.` gets "a bearing must begin with north or south, and end with east or west", though `N 45° W.` is read. Should a period be allowed after the whole word?

I also tried three gaps that the owner has already ruled on, and they behave as NOTES.md says. The loop 90° R, 90° R, 90° L, 90° L closes at 0°, an arc from north to north is one direction, and a corner at 0° can stop a loop that's within its tolerance.
