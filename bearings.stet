// Exact angles for surveying, in degrees, minutes, seconds and tenths of a second.

pub module

part angle
part arithmetic
part working
part on_paper
part reading
part tolerance
part typed
part quadrant
part notation
part arc
part sweep
part refusal
part closing
part shares
part measurement
part balance
part deflection
part carry
part rounded

// An importer that says this too proves the guards again, and can only use the short claims. So a
// size or an index that a guard needs has a claim of its own. test/importer.sh checks each call.
must not panic
