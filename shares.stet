// Each station's share of a misclosure, and how a list of stations takes its shares.

part of bearings

// The first larger_count corners get the larger correction, and the rest get the smaller.
data Shares { larger_count: Size, larger: Sweep, smaller: Sweep }

fn Shares.of(self, corner: Int) -> Sweep {
  if corner < @larger_count { @larger } else { @smaller }
}

fn Shares.new(closing: Closing) -> Shares {
  claim every i in 0..closing.corner_count {
    result.of(i).in_tenths == share_of(closing.misclosure().in_tenths, closing.corner_count, i)
  }

  claim result.larger_count < closing.corner_count
  claim (result.larger.in_tenths - result.smaller.in_tenths).abs() <= 1
  claim result.larger_count * result.larger.in_tenths
      + (closing.corner_count - result.larger_count) * result.smaller.in_tenths
    == -closing.misclosure().in_tenths

  owed = -closing.misclosure().in_tenths
  share = owed / closing.corner_count
  Shares {
    larger_count: (owed % closing.corner_count).abs(),
    larger: Sweep { in_tenths: share + owed.sign() },
    smaller: Sweep { in_tenths: share },
  }
}

spec fn Shares.total_of_first(self, count: Int) -> Int {
  larger_count = min(count, @larger_count)
  larger_count * @larger.in_tenths + (count - larger_count) * @smaller.in_tenths
}

inline fn Shares.correct(self, edit corners: [Angle]) {
  proved require @larger_count <= corners.size
  proved require every i in 0..corners.size { stays_in_range(corners[i], @of(i)) }
  claim every i in 0..corners.size { moved(old corners, corners, i) == @of(i).in_tenths }
  claim tenths_in(corners)
    == tenths_in(old corners)
      + @larger_count * @larger.in_tenths
      + (corners.size - @larger_count) * @smaller.in_tenths

  // The total is that of the two runs of corners.
  proof total_splits(corners, @larger_count)
  correct_each(edit corners[..@larger_count], @larger)
  correct_each(edit corners[@larger_count..], @smaller)
  proof total_splits(corners, @larger_count)  // The same split, of the corrected corners.
}

proof fn total_splits(angles: [Angle], at: Int) {
  require 0 <= at <= angles.size
  claim tenths_in(angles) == tenths_in(angles[..at]) + tenths_in(angles[at..])
}

spec fn stays_in_range(corner: Angle, correction: Sweep) -> Bool {
  0 <= corner.in_tenths() + correction.in_tenths < tenths_per_turn
}

inline fn Shares.first_to_wrap(self, corners: [Angle]) -> Size? {
  proved require @larger_count <= corners.size
  proved require @larger.in_tenths.abs() < tenths_per_turn
    and @smaller.in_tenths.abs() < tenths_per_turn
  claim if result is some(at) {
    at < corners.size and not stays_in_range(corners[at], @of(at))
  }

  claim every i in 0..(result else corners.size) { stays_in_range(corners[i], @of(i)) }

  if first_to_wrap(corners[..@larger_count], @larger) is some(at) { return at }
  @larger_count + try first_to_wrap(corners[@larger_count..], @smaller)
}

fn first_to_wrap(corners: [Angle], correction: Sweep) -> Size? {
  require -tenths_per_turn < correction.in_tenths < tenths_per_turn
  claim (result is none) == every corner in corners { stays_in_range(corner, correction) }
  claim if result is some(at) { at < corners.size }
  claim if result is some(at) {
    not stays_in_range(corners[at], correction)
      and every i in 0..at { stays_in_range(corners[i], correction) }
  }

  lowest = Angle.from_tenths(max(-correction.in_tenths, 0))
  highest = Angle.from_tenths(tenths_per_turn - 1 - max(correction.in_tenths, 0))
  prove every corner in corners {
    (corner < lowest or corner > highest) != stays_in_range(corner, correction)
  } by {
    order_is_by_size(corner, lowest)
    order_is_by_size(highest, corner)
  }

  corners.find_where(corner => corner < lowest or corner > highest)
}

simd fn correct_each(edit corners: [Angle], correction: Sweep) {
  proved require every corner in corners { stays_in_range(corner, correction) }
  claim every i in 0..corners.size { moved(old corners, corners, i) == correction.in_tenths }
  claim tenths_in(corners) == tenths_in(old corners) + corners.size * correction.in_tenths

  // Adding a negative correction's wrapped angle subtracts it, so one loop serves both signs.
  step = correction.wrapped()
  for at in 0..corners.size {
    invariant every i in 0..at { moved(old corners, corners, i) == correction.in_tenths }
    invariant every i in at..corners.size { corners[i] == (old corners)[i] }
    invariant tenths_in(corners) == tenths_in(old corners) + at * correction.in_tenths

    corners[at] = corners[at].plus(step)
  }
}

spec fn stays_a_deflection(deflection: Deflection, correction: Sweep) -> Bool {
  (deflection.in_tenths + correction.in_tenths).abs() < tenths_per_half_turn
}

// The first deflection that its correction would take to 180° or more.
fn Shares.first_to_reverse(self, deflections: [Deflection]) -> Size? {
  proved require @larger.in_tenths.abs() < tenths_per_turn
    and @smaller.in_tenths.abs() < tenths_per_turn
  claim if result is some(at) { at < deflections.size }
  claim if result is some(at) { not stays_a_deflection(deflections[at], @of(at)) }
  claim every i in 0..(result else deflections.size) { stays_a_deflection(deflections[i], @of(i)) }

  for at, deflection in deflections {
    if (deflection.in_tenths + @of(at).in_tenths).abs() >= tenths_per_half_turn { return at }
  }

  none
}
