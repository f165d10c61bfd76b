fn angles_in(book: [Str]) -> List<Angle> { book.map(entry => Angle.parse(entry)) }
fn deflections_in(book: [Str]) -> List<Deflection> { book.map(entry => Deflection.parse(entry)) }

fn figures(closing: Closing) -> Text {
  "{closing.measured} - {closing.required} = {closing.misclosure()}"
}

// One route, booked in each of the three ways.
const to_right = ["195-20-10", "150-05-45", "204-34-12"]
const to_left = ["164-39-50", "209-54-15", "155-25-48"]
const deflected = ["15-20-10 R", "29-54-15 L", "24-34-12 R"]
const route_start = Angle(350)
const route_end = Angle(359, 59, 57)

test "a route's misclosure has the sign of the way that its angles were turned" {
  expect figures(Closing.of_angles(angles_in(to_right), :right, route_start, route_end))
    == `550°00'07.0" - 549°59'57.0" = 0°00'10.0"`

  expect figures(Closing.of_angles(angles_in(to_left), :left, route_start, route_end))
    == `529°59'53.0" - 530°00'03.0" = -0°00'10.0"`

  expect figures(Closing.of_deflections(deflections_in(deflected), route_start, route_end))
    == `10°00'07.0" - 9°59'57.0" = 0°00'10.0"`
}

test "left deflections count as negative" {
  route = deflections_in(["0-00-02 R", "30 L", "10-00-10 R"])
  expect figures(Closing.of_deflections(route, start: Angle(90), end: Angle(70)))
    == `-19°59'48.0" - -20°00'00.0" = 0°00'12.0"`

  triangle = deflections_in(["120-00-01 L", "120-00-02 L", "120-00-03 L"])
  expect figures(Closing.of_deflections(triangle, start: Angle(10), end: Angle(10)))
    == `-360°00'06.0" - -360°00'00.0" = -0°00'06.0"`
}

test "of two totals that are equally near, the smaller is required" {
  end = Angle(180, 0, 7)
  expect figures(Closing.of_angles(angles_in(to_right), :right, route_start, end))
    == `550°00'07.0" - 370°00'07.0" = 180°00'00.0"`

  expect figures(Closing.of_angles(angles_in(to_left), :left, route_start, end))
    == `529°59'53.0" - 349°59'53.0" = 180°00'00.0"`

  expect figures(Closing.of_deflections(deflections_in(deflected), route_start, end))
    == `10°00'07.0" - -169°59'53.0" = 180°00'00.0"`

  expect figures(Closing.of_angles(angles_in(to_right), :right, route_start, Angle(180, 0, 6, 9)))
    == `550°00'07.0" - 730°00'06.9" = -179°59'59.9"`
}

test "a traverse needs a station" {
  expect Closing.of_angles([], each(Hand.all), route_start, route_start) fails :no_stations
  expect Closing.of_deflections([], route_start, route_start) fails :no_stations
}

const ten_seconds = Angle(0, 0, 10)
const fifteen_seconds = Angle(0, 0, 15)
const adjusted_directions = [Angle(5, 20, 6, 6), Angle(335, 25, 48, 3), Angle(359, 59, 57)]

test "a balanced route lands on its closing direction" {
  (hand, book, corrections, adjusted) = each(
    (Hand.right, to_right, [-34, -33, -33], ["195-20-06.6", "150-05-41.7", "204-34-08.7"]),
    (Hand.left, to_left, [34, 33, 33], ["164-39-53.4", "209-54-18.3", "155-25-51.3"]),
  )

  var angles = angles_in(book)
  closing = balance_angles(edit angles, hand, route_start, route_end, ten_seconds)
  expect closing == Closing.of_angles(angles_in(book), hand, route_start, route_end)
  expect [0, 1, 2].map(at => closing.correction(at).in_tenths) == corrections
  expect angles == angles_in(adjusted)
  expect carry_angles(angles, hand, route_start).map(leg => leg.answer) == adjusted_directions
}

test "a route outside the tolerance is refused, and left as it was" {
  (end, tolerance, in_tenths) =
    each((route_end, Angle(0, 0, 9, 9), 100), (Angle(180, 0, 7), fifteen_seconds, 6_480_000))
  var angles = angles_in(to_right)
  misclosure = Sweep { in_tenths }
  expect balance_angles(edit angles, :right, route_start, end, tolerance) fails :outside_tolerance(
    misclosure
  )
  expect angles == angles_in(to_right)
}

test "one station can be balanced, and none can't" {
  var angles = [Angle(90, 0, 4)]
  _ = balance_angles(edit angles, :right, Angle(0), Angle(270), fifteen_seconds)
  expect angles == [Angle(90)]
  expect balance_angles(
    edit angles[..0],
    :right,
    Angle(0),
    Angle(0),
    fifteen_seconds,
  ) fails :no_stations
}

test "an angle isn't corrected below 0° or up to 360°" {
  (book, end) =
    each((["180", "0-00-01"], Angle(179, 59, 57)), (["180", "359-59-59"], Angle(180, 0, 1)))

  var angles = angles_in(book)
  expect balance_angles(
    edit angles,
    :right,
    Angle(0),
    end,
    fifteen_seconds,
  ) fails :station_out_of_range(1)
  expect angles == angles_in(book)
}

test "a traverse's tolerance is reported before an angle's range" {
  (tolerance, reason) = each(
    (Angle(0, 0, 3, 9), TraverseError.outside_tolerance(Sweep { in_tenths: 40 })),
    (Angle(0, 0, 4), TraverseError.station_out_of_range(1)),
  )

  var angles = [Angle(180), Angle(0, 0, 1)]
  expect balance_angles(edit angles, :left, Angle(0), Angle(180, 0, 3), tolerance) fails reason
  expect angles == [Angle(180), Angle(0, 0, 1)]
}

test "a route of deflections is balanced to the same directions" {
  var route = deflections_in(deflected)
  closing = balance_deflections(edit route, route_start, route_end, ten_seconds)
  expect closing == Closing.of_deflections(deflections_in(deflected), route_start, route_end)
  expect "{route}" == `[15°20'06.6" R, 29°54'18.3" L, 24°34'08.7" R]`
  expect carry_deflections(route, route_start).map(leg => leg.answer) == adjusted_directions
}

test "a correction may change a deflection's side" {
  var route = deflections_in(["0-00-02 R", "30 L", "10-00-10 R"])
  _ = balance_deflections(edit route, Angle(90), Angle(70), fifteen_seconds)
  expect "{route}" == `[0°00'02.0" L, 30°00'04.0" L, 10°00'06.0" R]`
}

test "a left deflection that's corrected to zero is to the right" {
  var route = deflections_in(["0-00-02 L", "29-59-58 R"])
  closing = balance_deflections(edit route, Angle(10), Angle(40), ten_seconds)
  expect "{closing.misclosure()}" == `-0°00'04.0"`
  expect "{route}" == `[0°00'00.0" R, 30°00'00.0" R]`
  expect carry_deflections(route, Angle(10)).map(leg => leg.answer) == [Angle(10), Angle(40)]
}

test "a loop of deflections closes on its start" {
  var triangle = deflections_in(["120-00-01 L", "120-00-02 L", "120-00-03 L"])
  _ = balance_deflections(edit triangle, Angle(10), Angle(10), fifteen_seconds)
  expect "{triangle}" == `[119°59'59.0" L, 120°00'00.0" L, 120°00'01.0" L]`
}

test "a loop of deflections that crosses itself closes at 0°" {
  var bow_tie = deflections_in(["135-00-04 R", "135 L", "135 L", "135 R"])
  closing = balance_deflections(edit bow_tie, Angle(0), Angle(0), fifteen_seconds)
  expect "{closing.required}" == `0°00'00.0"`
  expect "{bow_tie}" == `[135°00'03.0" R, 135°00'01.0" L, 135°00'01.0" L, 134°59'59.0" R]`
}

test "deflections that are refused are left as they were" {
  (book, end, reason) = each(
    (["10 R", "179-59-59 R"], Angle(190, 0, 1), TraverseError.station_out_of_range(1)),
    (["10 L", "179-59-59 L"], Angle(169, 59, 59), TraverseError.station_out_of_range(1)),
    (["179-59-59 R", "179-59-59 R"], Angle(0), TraverseError.station_out_of_range(0)),
    (
      ["10 R", "10 L"],
      Angle(0, 0, 15, 1),
      TraverseError.outside_tolerance(Sweep { in_tenths: -151 }),
    ),
  )

  var route = deflections_in(book)
  expect balance_deflections(edit route, Angle(0), end, fifteen_seconds) fails reason
  expect route == deflections_in(book)
  expect balance_deflections(edit route[..0], Angle(0), end, fifteen_seconds) fails :no_stations
}

test "a traverse's tolerance is reported before a deflection's range" {
  (tolerance, reason) = each(
    (Angle(0, 0, 1, 9), TraverseError.outside_tolerance(Sweep { in_tenths: -20 })),
    (Angle(0, 0, 2), TraverseError.station_out_of_range(1)),
  )

  var route = deflections_in(["10 R", "179-59-59 R"])
  expect balance_deflections(edit route, Angle(0), Angle(190, 0, 1), tolerance) fails reason
  expect route == deflections_in(["10 R", "179-59-59 R"])
}
