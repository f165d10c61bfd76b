// Exact angles for surveying, in degrees, minutes, seconds and tenths of a second.

pub module

part angle
part arithmetic
part working
part on_paper
part reading
part tolerance
part typed
part quadrant
part notation
part arc
part sweep
part closing
part balance
part deflection
part carry
part traverse
part rounded

must not panic
