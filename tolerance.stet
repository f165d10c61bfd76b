// Reads the tolerance that a user types for a loop.

part of bearings

pub fn Angle.parse_tolerance(text: Str) -> Angle fails ReadError {
  claim if succeeds { is_tolerance_typed_as(text.bytes.trim(), result) }

  Angle.parse(text)
}
