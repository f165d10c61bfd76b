// All that differs between balancing angles and balancing deflections: how they're counted, what
// their range is, and the loops that check and correct them.

part of bearings

// What's measured at a station. A loop's corners are Angles.
trait Measurement {
  spec signed_tenths(self) -> Int
  spec total_tenths(stations: [Self]) -> Int
  spec is_in_range(tenths: Int) -> Bool

  // Adds each station's share to it. If that would take one out of range, this changes nothing,
  // and returns the index of the first.
  //
  // Checking and correcting are one call, since a call that only corrected would need a clause
  // about every station. As a `require` that costs an importer one more pass, and as a
  // `proved require` it stops one that says `must not panic` from releasing.
  take_shares(edit stations: [Self], shares: Shares) -> Size?
    require shares.larger_count <= stations.size
    require -tenths_per_turn < shares.larger.in_tenths < tenths_per_turn
    require -tenths_per_turn < shares.smaller.in_tenths < tenths_per_turn
    // Each type says this again, since an importer's release can't use a trait's claims.
    claim if result is some(at) { at < stations.size }
    claim if result is some(at) {
      not can_take((old stations)[at], shares.of(at).in_tenths)
        and identical(stations, old stations)
    }
    claim every i in 0..(result else stations.size) {
      can_take((old stations)[i], shares.of(i).in_tenths)
    }
    claim if result is none {
      every i in 0..stations.size { moved(old stations, stations, i) == shares.of(i).in_tenths }
    }
    claim if result is none {
      Self.total_tenths(stations)
        == Self.total_tenths(old stations) + shares.total_of_first(stations.size)
    }
}

spec fn moved<T: Measurement>(before: [T], after: [T], station: Int) -> Int {
  after[station].signed_tenths() - before[station].signed_tenths()
}

spec fn can_take<T: Measurement>(station: T, correction: Int) -> Bool {
  T.is_in_range(station.signed_tenths() + correction)
}

Deflection is Measurement {
  spec fn signed_tenths(self) -> Int { @in_tenths }
  spec fn total_tenths(stations: [Deflection]) -> Int { tenths_deflected(stations) }
  spec fn is_in_range(tenths: Int) -> Bool { tenths.abs() < 6_480_000 }

  fn take_shares(edit stations: [Deflection], shares: Shares) -> Size? {
    claim if result is some(at) { at < stations.size }

    for at, station in stations {
      if (station.in_tenths + shares.of(at).in_tenths).abs() >= tenths_per_half_turn { return at }
    }

    for at in 0..stations.size {
      // The total has moved by the corrections that have been made so far.
      invariant tenths_deflected(stations)
        == tenths_deflected(old stations) + shares.total_of_first(at)

      stations[at] = Deflection { in_tenths: stations[at].in_tenths + shares.of(at).in_tenths }
    }

    none
  }
}

Angle is Measurement {
  spec fn signed_tenths(self) -> Int { @in_tenths() }
  spec fn total_tenths(stations: [Angle]) -> Int { tenths_in(stations) }

  // An angle that wrapped around through north would put the total out by a whole turn.
  spec fn is_in_range(tenths: Int) -> Bool { 0 <= tenths < tenths_per_turn }

  // Angles have loops of their own for speed. They go in two runs, with one correction for each, so
  // they're never unpacked, and are corrected in vector lanes. It's slower if it isn't inline.
  inline fn take_shares(edit stations: [Angle], shares: Shares) -> Size? {
    claim if result is some(at) { at < stations.size }

    split = shares.larger_count
    if first_to_wrap(stations[..split], shares.larger) is some(at) { return at }
    if first_to_wrap(stations[split..], shares.smaller) is some(at) { return split + at }

    // The total is that of the two runs.
    proof total_splits(stations, split)
    correct_each(edit stations[..split], shares.larger)
    correct_each(edit stations[split..], shares.smaller)
    proof total_splits(stations, split)  // The same split, of the corrected angles.

    // The caller of an inline member isn't given the trait's claims.
    prove every i in 0..stations.size { moved(old stations, stations, i) == shares.of(i).in_tenths }
    none
  }
}

fn first_to_wrap(angles: [Angle], correction: Sweep) -> Size? {
  require -tenths_per_turn < correction.in_tenths < tenths_per_turn
  claim (result is none) == every angle in angles { can_take(angle, correction.in_tenths) }
  claim if result is some(at) { at < angles.size }
  claim if result is some(at) {
    not can_take(angles[at], correction.in_tenths)
      and every i in 0..at { can_take(angles[i], correction.in_tenths) }
  }

  lowest = Angle.from_tenths(max(-correction.in_tenths, 0))
  highest = Angle.from_tenths(tenths_per_turn - 1 - max(correction.in_tenths, 0))
  prove every angle in angles {
    (angle < lowest or angle > highest) != can_take(angle, correction.in_tenths)
  } by {
    order_is_by_size(angle, lowest)
    order_is_by_size(highest, angle)
  }

  angles.find_where(angle => angle < lowest or angle > highest)
}

simd fn correct_each(edit angles: [Angle], correction: Sweep) {
  proved require every angle in angles { can_take(angle, correction.in_tenths) }
  claim every i in 0..angles.size { moved(old angles, angles, i) == correction.in_tenths }
  claim tenths_in(angles) == tenths_in(old angles) + angles.size * correction.in_tenths

  // Adding a negative correction's wrapped angle subtracts it, so one loop serves both signs.
  step = correction.wrapped()
  for at in 0..angles.size {
    invariant every i in 0..at { moved(old angles, angles, i) == correction.in_tenths }
    invariant every i in at..angles.size { angles[i] == (old angles)[i] }
    invariant tenths_in(angles) == tenths_in(old angles) + at * correction.in_tenths

    angles[at] = angles[at].plus(step)
  }
}

proof fn total_splits(angles: [Angle], at: Int) {
  require 0 <= at <= angles.size
  claim tenths_in(angles) == tenths_in(angles[..at]) + tenths_in(angles[at..])
}
