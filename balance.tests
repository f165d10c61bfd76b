// Examples of balancing. balance_model.tests has generated loops and traverses.

const arc_second = Angle(0, 0, 1)
const ten_seconds = Angle(0, 0, 10)
const fifteen_seconds = Angle(0, 0, 15)
const adjusted_directions = [Angle(5, 20, 6, 6), Angle(335, 25, 48, 3), Angle(359, 59, 57)]

// Loops

test "a five-sided loop agrees with the hand calculation" {
  var corners = [
    Angle(100, 45, 37),
    Angle(231, 23, 43),
    Angle(17, 12, 59),
    Angle(89, 3, 28),
    Angle(101, 34, 24, 2),
  ]

  closing = balance(edit corners, :interior, Angle(0, 0, 15))
  expect "{closing.measured} {closing.misclosure()}" == `540°00'11.2" 0°00'11.2"`
  expect corners == [
    Angle(100, 45, 34, 7),
    Angle(231, 23, 40, 7),
    Angle(17, 12, 56, 8),
    Angle(89, 3, 25, 8),
    Angle(101, 34, 22),
  ]
}

test "a correction carries into the degrees" {
  var corners = [Angle(299, 59, 59, 9); 3]
  _ = balance(edit corners, :exterior, arc_second)
  expect corners == [Angle(300); 3]
}

test "exterior corners are balanced, and balancing them again changes nothing" {
  var corners = [Angle(270), Angle(270), Angle(270), Angle(269, 59, 53)]
  adjusted = `[270°00'01.8", 270°00'01.8", 270°00'01.7", 269°59'54.7"]`
  expect "{balance(edit corners, :exterior, Angle(0, 0, 10)).misclosure()}" == `-0°00'07.0"`
  expect "{corners}" == adjusted
  expect "{balance(edit corners, :exterior, Angle(0)).misclosure()}" == `0°00'00.0"`
  expect "{corners}" == adjusted
}

test "the tolerance itself is accepted, and a tenth more is refused" {
  sign = each(-1, 1)
  var corners = [Angle(60), Angle(60), Angle.from_tenths(60 * 36_000 + sign * 11)]
  measured = copy corners
  expect balance(edit corners, :interior, arc_second) fails :outside_tolerance(Sweep {
    in_tenths: sign * 11,
  })

  expect corners == measured
  expect balance(edit corners, :interior, Angle(0, 0, 1, 1)).misclosure().in_tenths == sign * 11
}

test "a loop that closes is left alone, even with no tolerance" {
  var corners = [Angle(0), Angle(0), Angle(180)]
  _ = balance(edit corners, :interior, Angle(0))
  expect corners == [Angle(0), Angle(0), Angle(180)]
}

test "corners from the wrong side are refused under any tolerance" {
  var corners = [Angle(270); 4]
  expect balance(edit corners, :interior, Angle(359, 59, 59, 9)) fails :outside_tolerance(_)
}

test "a corner isn't corrected around through north" {
  var low = [Angle(90), Angle(90, 0, 0, 4), Angle(0)]
  expect balance(edit low, :interior, arc_second) fails :corner_out_of_range(2)
  expect low == [Angle(90), Angle(90, 0, 0, 4), Angle(0)]

  var high = [Angle(359, 59, 59, 9), Angle(270), Angle(270)]
  expect balance(edit high, :exterior, arc_second) fails :corner_out_of_range(0)
}

test "a corner at 0° is no obstacle if its share is nothing" {
  var corners = [Angle(90), Angle(90, 0, 0, 2), Angle(0)]
  _ = balance(edit corners, :interior, arc_second)
  expect corners == [Angle(89, 59, 59, 9), Angle(90, 0, 0, 1), Angle(0)]
}

test "a refusal names the first corner that would wrap" {
  var corners = [Angle(180), Angle(0), Angle(0), Angle(180, 0, 1)]
  expect balance(edit corners, :interior, arc_second) fails :corner_out_of_range(1)
}

test "a loop's tolerance is reported before a corner's range" {
  (tolerance, reason) = each(
    (Angle(0, 0, 19, 9), LoopError.outside_tolerance(Sweep { in_tenths: 200 })),
    (Angle(0, 0, 20), LoopError.corner_out_of_range(2)),
  )

  var corners = [Angle(90), Angle(90, 0, 20), Angle(0)]
  expect balance(edit corners, :interior, tolerance) fails reason
  expect corners == [Angle(90), Angle(90, 0, 20), Angle(0)]
}

// Traverses of angles

test "a balanced route lands on its closing direction" {
  (hand, book, corrections, adjusted) = each(
    (Hand.right, to_right, [-34, -33, -33], ["195-20-06.6", "150-05-41.7", "204-34-08.7"]),
    (Hand.left, to_left, [34, 33, 33], ["164-39-53.4", "209-54-18.3", "155-25-51.3"]),
  )

  var angles = angles_in(book)
  closing = balance_angles(edit angles, hand, route_start, route_end, ten_seconds)
  expect closing == Closing.of_angles(angles_in(book), hand, route_start, route_end)
  expect [0, 1, 2].map(at => closing.correction(at).in_tenths) == corrections
  expect angles == angles_in(adjusted)
  expect carry_angles(angles, hand, route_start).map(leg => leg.answer) == adjusted_directions
}

test "a route outside the tolerance is refused, and left as it was" {
  (end, tolerance, in_tenths) =
    each((route_end, Angle(0, 0, 9, 9), 100), (Angle(180, 0, 7), fifteen_seconds, 6_480_000))
  var angles = angles_in(to_right)
  misclosure = Sweep { in_tenths }
  expect balance_angles(edit angles, :right, route_start, end, tolerance) fails :outside_tolerance(
    misclosure
  )
  expect angles == angles_in(to_right)
}

test "one station can be balanced, and none can't" {
  var angles = [Angle(90, 0, 4)]
  _ = balance_angles(edit angles, :right, Angle(0), Angle(270), fifteen_seconds)
  expect angles == [Angle(90)]
  expect balance_angles(
    edit angles[..0],
    :right,
    Angle(0),
    Angle(0),
    fifteen_seconds,
  ) fails :no_stations
}

test "an angle isn't corrected below 0° or up to 360°" {
  (book, end) =
    each((["180", "0-00-01"], Angle(179, 59, 57)), (["180", "359-59-59"], Angle(180, 0, 1)))

  var angles = angles_in(book)
  expect balance_angles(
    edit angles,
    :right,
    Angle(0),
    end,
    fifteen_seconds,
  ) fails :station_out_of_range(1)
  expect angles == angles_in(book)
}

test "a traverse's tolerance is reported before an angle's range" {
  (tolerance, reason) = each(
    (Angle(0, 0, 3, 9), TraverseError.outside_tolerance(Sweep { in_tenths: 40 })),
    (Angle(0, 0, 4), TraverseError.station_out_of_range(1)),
  )

  var angles = [Angle(180), Angle(0, 0, 1)]
  expect balance_angles(edit angles, :left, Angle(0), Angle(180, 0, 3), tolerance) fails reason
  expect angles == [Angle(180), Angle(0, 0, 1)]
}

// Traverses of deflections

test "a route of deflections is balanced to the same directions" {
  var route = deflections_in(deflected)
  closing = balance_deflections(edit route, route_start, route_end, ten_seconds)
  expect closing == Closing.of_deflections(deflections_in(deflected), route_start, route_end)
  expect "{route}" == `[15°20'06.6" R, 29°54'18.3" L, 24°34'08.7" R]`
  expect carry_deflections(route, route_start).map(leg => leg.answer) == adjusted_directions
}

test "a correction may change a deflection's side" {
  var route = deflections_in(["0-00-02 R", "30 L", "10-00-10 R"])
  _ = balance_deflections(edit route, Angle(90), Angle(70), fifteen_seconds)
  expect "{route}" == `[0°00'02.0" L, 30°00'04.0" L, 10°00'06.0" R]`
}

test "a left deflection that's corrected to zero is to the right" {
  var route = deflections_in(["0-00-02 L", "29-59-58 R"])
  closing = balance_deflections(edit route, Angle(10), Angle(40), ten_seconds)
  expect "{closing.misclosure()}" == `-0°00'04.0"`
  expect "{route}" == `[0°00'00.0" R, 30°00'00.0" R]`
  expect carry_deflections(route, Angle(10)).map(leg => leg.answer) == [Angle(10), Angle(40)]
}

test "a loop of deflections closes on its start" {
  var triangle = deflections_in(["120-00-01 L", "120-00-02 L", "120-00-03 L"])
  _ = balance_deflections(edit triangle, Angle(10), Angle(10), fifteen_seconds)
  expect "{triangle}" == `[119°59'59.0" L, 120°00'00.0" L, 120°00'01.0" L]`
}

test "a loop of deflections that crosses itself closes at 0°" {
  var bow_tie = deflections_in(["135-00-04 R", "135 L", "135 L", "135 R"])
  closing = balance_deflections(edit bow_tie, Angle(0), Angle(0), fifteen_seconds)
  expect "{closing.required}" == `0°00'00.0"`
  expect "{bow_tie}" == `[135°00'03.0" R, 135°00'01.0" L, 135°00'01.0" L, 134°59'59.0" R]`
}

test "deflections that are refused are left as they were" {
  (book, end, reason) = each(
    (["10 R", "179-59-59 R"], Angle(190, 0, 1), TraverseError.station_out_of_range(1)),
    (["10 L", "179-59-59 L"], Angle(169, 59, 59), TraverseError.station_out_of_range(1)),
    (["179-59-59 R", "179-59-59 R"], Angle(0), TraverseError.station_out_of_range(0)),
    (
      ["10 R", "10 L"],
      Angle(0, 0, 15, 1),
      TraverseError.outside_tolerance(Sweep { in_tenths: -151 }),
    ),
  )

  var route = deflections_in(book)
  expect balance_deflections(edit route, Angle(0), end, fifteen_seconds) fails reason
  expect route == deflections_in(book)
  expect balance_deflections(edit route[..0], Angle(0), end, fifteen_seconds) fails :no_stations
}

test "a traverse's tolerance is reported before a deflection's range" {
  (tolerance, reason) = each(
    (Angle(0, 0, 1, 9), TraverseError.outside_tolerance(Sweep { in_tenths: -20 })),
    (Angle(0, 0, 2), TraverseError.station_out_of_range(1)),
  )

  var route = deflections_in(["10 R", "179-59-59 R"])
  expect balance_deflections(edit route, Angle(0), Angle(190, 0, 1), tolerance) fails reason
  expect route == deflections_in(["10 R", "179-59-59 R"])
}
