// Exact angles for surveying, in degrees, minutes, seconds and tenths of a second.

pub module

// Angles and their arithmetic
part angle
part arithmetic
part sweep
part arc
part working
part on_paper
part counts

// The ways of writing a direction, and printing them
part quadrant
part bearing_text
part deflection
part notation
part rounded
part no_sixty

// Reading
part reading/refusal
part reading/scanner
part reading/mark
part reading/angle
part reading/bearing
part reading/deflection
part reading/tolerance
part reading/notation
part reading/typed
part reading/proof_terms

// Loops and traverses
part refusal
part closing
part shares
part measurement
part balance
part tolerance
part carry

// An importer that says this too proves the guards again, and can only use the short claims. So a
// size or an index that a guard needs has a claim of its own. test/importer.sh checks each call.
must not panic
