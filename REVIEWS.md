# Reviews

## 2027-01-07, at 9a69d01

**No bug found.**

### What I tried
All of it went through optimized builds of callers that import the package.
- README.md's two examples and the demo print what they say.
- 345,000 cases agreed with a separate model in exact arithmetic. They covered rounded printing (ties, both signs, the cardinal points, and the largest and smallest totals), decimals at and beside a tie, growing tolerances, and arcs that touch or cross north. They also covered loops and traverses built from a known misclosure, at the tolerance and a tenth over it, with corners near 0° and 360°.
- A loop and each kind of traverse with two million stations were right, and took half a second each. Texts of up to 10 MB took under a tenth of a second.
- 414,000 typed entries, with mixed marks, separators and slips, were each read as an angle, a bearing, a deflection and a tolerance. The four readers differ only as NOTES.md says. Three earlier versions give the same angle or bearing for every entry that both they and this one accept.
- About 150 entries by hand: decimal commas, stray points, look-alike marks, other units, and rounded text typed back in.
- An importer can't build an `Angle` or a `Deflection` that's out of range, and can claim that its own calls never allocate.

### For the owner to decide
None of these breaks a rule, but each could hurt a user.
1. **Rounded corners needn't close.** The demo's balanced corners print as `92°14'35"`, `131°23'41"`, `97°12'57"`, `89°02'59"` and `130°05'49"`, which add up to 540°00'01". To the minute they add up to 540°01'. README.md warns of it, but an apprentice who copies them out has a loop that doesn't close. Should there be a way to balance in whole seconds?
2. **A digit straight after the minutes' mark is seconds.** `N 47°38'5 E` is read as N 47°38'05" E. Some charts and tables write 38.5' that way, which is 25" more. `47°38',5` is refused for that very reason. Should this be too?
3. **A side may touch a mark that's a word.** The deflection `12 degr`, which is "degrees" cut short and has no side, is read as 12° R. Should a side need a blank after `deg`?
4. **Some rounded text can't be typed back in.** 359°59'59.7" prints as `360°00'00"`, and 179°59'59.7" L as `180°00'00" L`, and both are refused. To the minute, that happens from 359°59'30" and 179°59'30" on. The first is already NOTES.md's open question.
5. **A bearing that ends a deed's sentence is refused, with a puzzling reason.** `North 45 degrees West.` gets "a bearing must begin with north or south, and end with east or west", though `N 45° W.` is read. Should a period be allowed after the whole word?

I also tried three gaps that the owner has already ruled on, and they behave as NOTES.md says. The loop 90° R, 90° R, 90° L, 90° L closes at 0°, an arc from north to north is one direction, and a corner at 0° can stop a loop that's within its tolerance.

## 2027-01-07, at 1da78ad

**No bug found.** The review above used only optimized builds, so this one looked at the other ways to import and build the package.

### What I tried
All of it went through a separate project that took the package by `stet add`.
- 125,000 cases agreed with a separate exact model in each of seven builds: plain, `--dev`, `--min`, `--no-avx512`, a release, JavaScript and Wasm. They covered every line of a working, the seven notations, overlaps, refusals' messages, and totals and station counts near 2^53 and 2^63.
- 15,000 of those balanced a slice of a longer list, at every length below 140 and every offset below 18. Nothing beside the slice changed, and a refusal changed nothing at all.
- 3,000 polygons made from coordinates, with inward corners too, gave back their own legs from both sides and in both walks.
- Under `stet run`, which keeps every guard, a million stations of each kind and texts of millions of bytes took under a second together.
- Balancing twice, passing a list's own item as the start, end and tolerance, copying legs that are half read, sorting, and angles as keys. Reading on in the legs after their list has changed doesn't compile.
- About 190 entries by hand, such as packed digits, other blanks and marks, words cut short, and numbers too large for 64 bits.

### For the owner to decide
None of these breaks a rule. The five points above are still open too.
1. **An importer that says `must not panic` can't release the main calls.** A `main` that just balances 60°, 60° and 60°00'03" is refused by `stet release`, with "`balance` may panic", even with `--thorough`. So are `balance_angles`, `balance_deflections` and `Angle.parse_in`. A loop over `carry_loop` is refused with "the claim at carry.stet:127 isn't proved". I saw no call panic, and `stet prove deps` and the package's own release both pass. With no such line they all release, and `balance` and `carry_loop` also did with `must only panic explicitly`. README.md says that no call panics, so a user would expect this to work. Should it, or should README.md say that the proof doesn't carry over, as it does for allocation?
2. **Packed digits with leading zeros are read as degrees.** Some field books write 45°30' as `4530`, which is refused. But 0°30' written that way, `N 0030 E`, is read as N 30° E, and the angle `00130` (1°30') as 130°. Should more than three digits of degrees be refused? That would be an exception to rule 9 in NOTES.md.
3. **A loop's check passes when its walk is given wrongly.** From north, a triangle of 60° corners has the legs 120° and 240° if it's walked clockwise, and 240° and 120° if not. The check is north both times. The corners can't show the slip, but an apprentice may trust the check. Should README.md warn of it?
4. **Some pasted text is refused for a character that looks right.** `47° 38′ 52″` is refused if its blanks are narrow non-breaking spaces (U+202F), as typeset text may have. The ticket asked only for U+00A0, though NOTES.md says "a non-breaking space". And `º` marks degrees in `45º30'`, but `45.5º` is refused in decimal degrees. Should these be read?
