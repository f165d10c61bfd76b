// Reads the tolerance that a user types for a loop.

part of bearings

pub fn Angle.parse_tolerance(text: Str) -> Angle fails ReadError { Angle.parse(text) }
