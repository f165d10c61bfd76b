// Compares balancing with a model in plain counts of tenths, which hands out the error in rounds.
// For a traverse, it walks the stations for each direction, and searches for the required total.

import ./bearings {
  Angle, AngleInTenths, Closing, Deflection, Hand, Side, Sweep, TraverseError, balance,
  balance_angles, balance_deflections, carry_angles, carry_deflections,
}

const turn = 12_960_000
const half_turn = 6_480_000

// Hands out the error a tenth at a time, going around the stations until they close. While much is
// owed, every station gets a handful at once, since an error may be millions of tenths.
fn dealt_out(measured: [Int], required: Int) -> List<Int> {
  sign = (required - measured.sum()).sign()
  var stations = copy measured, at = 0
  for handful in [20_000, 200] {
    while (required - stations.sum()).abs() >= handful * stations.size {
      for edit station in stations { station += sign * handful }
    }
  }

  while stations.sum() != required {
    stations[at] += sign
    at = (at + 1) % stations.size
  }

  stations
}

// Loops

// A corner's place on the circle, and its error of measurement, in tenths.
data Sighting { place: AngleInTenths, error: i8 }

test "balancing agrees with dealing out tenths" (sightings: List<Sighting>, tolerance: u8) {
  if sightings.size < 3 { return }

  // Points on a circle make a true polygon, each of whose angles is half of the opposite arc. That
  // has corners of 0° too, where points coincide.
  places = sightings.map(sighting => sighting.place / 2).sorted()
  n = places.size
  (side, required) =
    each((Side.interior, (n - 2) * 6_480_000), (Side.exterior, (n + 2) * 6_480_000))
  measured = List.filled_by(n, i => {
    before = if i == 0 { places[n - 1] - 6_480_000 } else { places[i - 1] }
    after = if i == n - 1 { places[0] + 6_480_000 } else { places[i + 1] }
    inside = 6_480_000 - (after - before)
    exact = if side == :interior { inside } else { 12_960_000 - inside }
    (exact + sightings[i].error).clamp(0, 12_959_999)
  })

  var corners = measured.map(count => Angle.from_tenths(count))
  var expected = dealt_out(measured, required)
  limit = Angle.from_tenths(tolerance)
  error = measured.sum() - required
  if error.abs() > tolerance {
    expect balance(edit corners, side, limit) fails :outside_tolerance(Sweep { in_tenths: error })
    expected = measured
  } else if expected.find_where(count => count < 0 or count >= 12_960_000) is some(at) {
    expect balance(edit corners, side, limit) fails :corner_out_of_range(at)
    expected = measured
  } else {
    closing = balance(edit corners, side, limit)
    expect closing.misclosure().in_tenths == error
    expect (closing.measured.in_tenths, closing.required.in_tenths) == (measured.sum(), required)
  }

  expect corners.map(corner => Int(corner.in_tenths())) == expected
}

// Traverses

type Kind = to_right | to_left | deflections

fn direction_reached(kind: Kind, start: Int, stations: [Int]) -> Int {
  var direction = start
  for angle in stations {
    leaving = match kind {
      :to_right => direction + half_turn + angle
      :to_left => direction + half_turn - angle
      :deflections => direction + angle
    }

    direction = leaving.floor_mod(turn)
  }

  direction
}

// The smaller totals come first, so they win a tie.
fn required_total(kind: Kind, start: Int, end: Int, stations: [Int]) -> Int {
  gap = direction_reached(kind, start, stations) - end
  changes = [-turn, 0, turn]
    .flat_map(turns => [turns - gap, turns + gap])
    .sorted()
    .filter(
      change => direction_reached(kind, start, [stations[0] + change][..] + stations[1..]) == end
    )

  stations.sum() + (changes.min_by(change => change.abs()) else panic("some total closes it"))
}

fn is_in_range(kind: Kind, angle: Int) -> Bool {
  if kind == :deflections { angle.abs() < half_turn } else { 0 <= angle < turn }
}

// Balances the stations with the package. It also checks where a balanced traverse leads.
fn balance_as(
  kind: Kind,
  edit stations: List<Int>,
  start: Angle,
  end: Angle,
  limit: Angle,
) -> Closing {
  if kind == :deflections {
    var route = stations.map(deflection_of)
    closing = balance_deflections(edit route, start, end, limit) catch e {
      expect route == stations.map(deflection_of)
      fail e
    }

    expect carry_deflections(route, start).last()?.answer == end
    stations = route.map(deflection => deflection.in_tenths)
    return closing
  }

  hand: Hand = if kind == :to_right { :right } else { :left }
  var angles = stations.map(count => Angle.from_tenths(count))
  closing = balance_angles(edit angles, hand, start, end, limit) catch e {
    expect angles == stations.map(count => Angle.from_tenths(count))
    fail e
  }

  expect carry_angles(angles, hand, start).last()?.answer == end
  stations = angles.map(angle => Int(angle.in_tenths()))
  closing
}

fn deflection_of(count: Int) -> Deflection {
  hand: Hand = if count < 0 { :left } else { :right }
  Deflection.of(Angle.from_tenths(count.abs()), hand) else panic("it's under 180°")
}

// An angle that's anywhere, or else very near a limit of angles or of deflections.
type Drawn = anywhere(Angle) | near_north(i8) | near_south(i8)

fn Drawn.in_tenths(self) -> Int {
  match self {
    :anywhere(angle) => angle.in_tenths()
    :near_north(offset) => Int(offset).floor_mod(turn)
    :near_south(offset) => half_turn + offset
  }
}

// A deflection can't be 180°, so that one is booked as straight ahead.
fn booked_as(kind: Kind, count: Int) -> Int {
  if kind != :deflections { count } else if count == 0 { 0 } else { count - half_turn }
}

test "a traverse is balanced or refused as the model says" (
  first: Drawn,
  others: List<Drawn>,
  start: Angle,
  gap: Drawn,
  tolerance: Drawn,
) {
  kind = each(Kind.all)
  measured = ([first][..] + others).map(drawn => booked_as(kind, drawn.in_tenths()))
  end = (direction_reached(kind, start.in_tenths(), measured) + gap.in_tenths()) % turn
  required = required_total(kind, start.in_tenths(), end, measured)
  error = measured.sum() - required
  expected = dealt_out(measured, required)

  var stations = copy measured
  (closing_line, limit) = (Angle.from_tenths(end), Angle.from_tenths(tolerance.in_tenths()))
  if error.abs() > limit.in_tenths() {
    reason = TraverseError.outside_tolerance(Sweep { in_tenths: error })
    expect balance_as(kind, edit stations, start, closing_line, limit) fails reason
  } else if expected.find_where(angle => not is_in_range(kind, angle)) is some(at) {
    expect balance_as(kind, edit stations, start, closing_line, limit) fails :station_out_of_range(
      at
    )
  } else {
    closing = balance_as(kind, edit stations, start, closing_line, limit)
    expect stations == expected
    expect (closing.measured.in_tenths, closing.required.in_tenths) == (measured.sum(), required)
    for at, angle in measured {
      expect closing.correction(at).in_tenths == expected[at] - angle
    }
  }
}
