// Exact angles for surveying, in degrees, minutes, seconds and tenths of a second.

pub module

part angle, arithmetic, working, on_paper, reading, quadrant, notation, arc, sweep, closing, balance

must not panic
