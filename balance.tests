const arc_second = Angle(0, 0, 1)

test "a five-sided loop agrees with the hand calculation" {
  var corners = [
    Angle(100, 45, 37),
    Angle(231, 23, 43),
    Angle(17, 12, 59),
    Angle(89, 3, 28),
    Angle(101, 34, 24, 2),
  ]

  closing = balance(edit corners, :interior, Angle(0, 0, 15))
  expect "{closing.measured} {closing.misclosure()}" == `540°00'11.2" 0°00'11.2"`
  expect corners == [
    Angle(100, 45, 34, 7),
    Angle(231, 23, 40, 7),
    Angle(17, 12, 56, 8),
    Angle(89, 3, 25, 8),
    Angle(101, 34, 22),
  ]
}

test "a correction carries into the degrees" {
  var corners = [Angle(299, 59, 59, 9); 3]
  _ = balance(edit corners, :exterior, arc_second)
  expect corners == [Angle(300); 3]
}

test "exterior corners are balanced, and balancing them again changes nothing" {
  var corners = [Angle(270), Angle(270), Angle(270), Angle(269, 59, 53)]
  adjusted = `[270°00'01.8", 270°00'01.8", 270°00'01.7", 269°59'54.7"]`
  expect "{balance(edit corners, :exterior, Angle(0, 0, 10)).misclosure()}" == `-0°00'07.0"`
  expect "{corners}" == adjusted
  expect "{balance(edit corners, :exterior, Angle(0)).misclosure()}" == `0°00'00.0"`
  expect "{corners}" == adjusted
}

test "the tolerance itself is accepted, and a tenth more is refused" {
  sign = each(-1, 1)
  var corners = [Angle(60), Angle(60), Angle.from_tenths(60 * 36_000 + sign * 11)]
  measured = copy corners
  expect balance(edit corners, :interior, arc_second) fails :outside_tolerance(Sweep {
    in_tenths: sign * 11,
  })

  expect corners == measured
  expect balance(edit corners, :interior, Angle(0, 0, 1, 1)).misclosure().in_tenths == sign * 11
}

test "a loop that closes is left alone, even with no tolerance" {
  var corners = [Angle(0), Angle(0), Angle(180)]
  _ = balance(edit corners, :interior, Angle(0))
  expect corners == [Angle(0), Angle(0), Angle(180)]
}

test "corners from the wrong side are refused under any tolerance" {
  var corners = [Angle(270); 4]
  expect balance(edit corners, :interior, Angle(359, 59, 59, 9)) fails :outside_tolerance(_)
}

test "a corner isn't corrected around through north" {
  var low = [Angle(90), Angle(90, 0, 0, 4), Angle(0)]
  expect balance(edit low, :interior, arc_second) fails :corner_out_of_range(2)
  expect low == [Angle(90), Angle(90, 0, 0, 4), Angle(0)]

  var high = [Angle(359, 59, 59, 9), Angle(270), Angle(270)]
  expect balance(edit high, :exterior, arc_second) fails :corner_out_of_range(0)
}

test "a corner at 0° is no obstacle if its share is nothing" {
  var corners = [Angle(90), Angle(90, 0, 0, 2), Angle(0)]
  _ = balance(edit corners, :interior, arc_second)
  expect corners == [Angle(89, 59, 59, 9), Angle(90, 0, 0, 1), Angle(0)]
}

test "a refusal names the first corner that would wrap" {
  var corners = [Angle(180), Angle(0), Angle(0), Angle(180, 0, 1)]
  expect balance(edit corners, :interior, arc_second) fails :corner_out_of_range(1)
}

test "a loop's tolerance is reported before a corner's range" {
  (tolerance, reason) = each(
    (Angle(0, 0, 19, 9), LoopError.outside_tolerance(Sweep { in_tenths: 200 })),
    (Angle(0, 0, 20), LoopError.corner_out_of_range(2)),
  )

  var corners = [Angle(90), Angle(90, 0, 20), Angle(0)]
  expect balance(edit corners, :interior, tolerance) fails reason
  expect corners == [Angle(90), Angle(90, 0, 20), Angle(0)]
}

// Hands out the error a tenth at a time, going around the loop until it closes.
fn dealt_out(measured: [Int], required: Int) -> List<Int> {
  var corners = copy measured, at = 0
  while corners.sum() != required {
    corners[at] += if corners.sum() < required { 1 } else { -1 }
    at = (at + 1) % corners.size
  }

  corners
}

// A corner's place on the circle, and its error of measurement, in tenths.
data Sighting { place: AngleInTenths, error: i8 }

test "balancing agrees with dealing out tenths" (sightings: List<Sighting>, tolerance: u8) {
  if sightings.size < 3 { return }

  // Points on a circle make a true polygon, each of whose angles is half of the opposite arc. That
  // has corners of 0° too, where points coincide.
  places = sightings.map(sighting => sighting.place / 2).sorted()
  n = places.size
  (side, required) =
    each((Side.interior, (n - 2) * 6_480_000), (Side.exterior, (n + 2) * 6_480_000))
  measured = List.filled_by(n, i => {
    before = if i == 0 { places[n - 1] - 6_480_000 } else { places[i - 1] }
    after = if i == n - 1 { places[0] + 6_480_000 } else { places[i + 1] }
    inside = 6_480_000 - (after - before)
    exact = if side == :interior { inside } else { 12_960_000 - inside }
    (exact + sightings[i].error).clamp(0, 12_959_999)
  })

  var corners = measured.map(count => Angle.from_tenths(count))
  var expected = dealt_out(measured, required)
  limit = Angle.from_tenths(tolerance)
  error = measured.sum() - required
  if error.abs() > tolerance {
    expect balance(edit corners, side, limit) fails :outside_tolerance(Sweep { in_tenths: error })
    expected = measured
  } else if expected.find_where(count => count < 0 or count >= 12_960_000) is some(at) {
    expect balance(edit corners, side, limit) fails :corner_out_of_range(at)
    expected = measured
  } else {
    closing = balance(edit corners, side, limit)
    expect closing.misclosure().in_tenths == error
    expect (closing.measured.in_tenths, closing.required.in_tenths) == (measured.sum(), required)
  }

  expect corners.map(corner => Int(corner.in_tenths())) == expected
}
