// Amounts of turning that don't wrap around, such as totals and corrections.

part of bearings

// A signed angle of any number of turns, such as 540°00'12.0" or -0°00'02.4".
pub data Sweep { in_tenths: Int }

Sweep is Ordered

// The most angles whose total is sure to fit in a Sweep. They would take 2 TiB.
pub const max_angles = 1 << 39

// Adds up angles, and keeps the whole turns.
pub simd fn Sweep.total(angles: [Angle]) -> Sweep {
  require angles.size <= max_angles
  claim result.in_tenths == tenths_in(angles)
  claim 0 <= result.in_tenths <= angles.size * tenths_per_turn
  claim never allocates

  var sum = 0
  for at, angle in angles {
    // This is why the sum can do without an overflow guard, which would slow the vector loop.
    invariant sum == tenths_in(angles[..at]) and 0 <= sum <= at * tenths_per_turn

    sum = sum +% Int(angle.tenths_u32())
  }

  Sweep { in_tenths: sum }
}

pub spec fn tenths_in(angles: [Angle]) -> Int { angles.sum(angle => angle.in_tenths()) }

// The direction that's reached by turning this far clockwise from north.
pub fn Sweep.wrapped(self) -> Angle {
  claim result.in_tenths() == @in_tenths.floor_mod(tenths_per_turn)
  claim never allocates

  Angle.from_tenths(@in_tenths.floor_mod(tenths_per_turn))
}

Sweep is Shown {
  fn text(self) -> Text {
    claim result.bytes == in_marks(@in_tenths)
    claim has_no_sixty_in_marks(result.bytes)

    sign = if @in_tenths < 0 { "-" } else { "" }
    degrees = (@in_tenths / tenths_per_degree).abs()
    rest = Angle.from_tenths((@in_tenths % tenths_per_degree).abs())
    "{sign}{degrees}°{rest.sixtieths_text()}"
  }
}
