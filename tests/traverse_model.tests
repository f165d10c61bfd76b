// Compares traverses with a model in plain counts of tenths. It walks the traverse for each
// direction, searches for the required total, and hands out the error in rounds.

import bearings {
  Angle, Closing, Deflection, Hand, Sweep, TraverseError, balance_angles, balance_deflections,
  carry_angles, carry_deflections,
}

const turn = 12_960_000
const half_turn = 6_480_000

type Kind = to_right | to_left | deflections

fn direction_reached(kind: Kind, start: Int, stations: [Int]) -> Int {
  var direction = start
  for angle in stations {
    leaving = match kind {
      :to_right => direction + half_turn + angle
      :to_left => direction + half_turn - angle
      :deflections => direction + angle
    }

    direction = leaving.floor_mod(turn)
  }

  direction
}

// The smaller totals come first, so they win a tie.
fn required_total(kind: Kind, start: Int, end: Int, stations: [Int]) -> Int {
  gap = direction_reached(kind, start, stations) - end
  changes = [-turn, 0, turn]
    .flat_map(turns => [turns - gap, turns + gap])
    .sorted()
    .filter(
      change => direction_reached(kind, start, [stations[0] + change][..] + stations[1..]) == end
    )

  stations.sum() + (changes.min_by(change => change.abs()) else panic("some total closes it"))
}

fn dealt_out(measured: [Int], required: Int) -> List<Int> {
  rounds = (required - measured.sum()) / measured.size
  var stations = measured.map(angle => angle + rounds), at = 0
  while stations.sum() != required {
    stations[at] += if stations.sum() < required { 1 } else { -1 }
    at += 1
  }

  stations
}

fn is_in_range(kind: Kind, angle: Int) -> Bool {
  if kind == :deflections { angle.abs() < half_turn } else { 0 <= angle < turn }
}

// Balances the stations with the package. It also checks where a balanced traverse leads.
fn balance_as(
  kind: Kind,
  edit stations: List<Int>,
  start: Angle,
  end: Angle,
  limit: Angle,
) -> Closing {
  if kind == :deflections {
    var route = stations.map(deflection_of)
    closing = balance_deflections(edit route, start, end, limit) catch e {
      expect route == stations.map(deflection_of)
      fail e
    }

    expect carry_deflections(route, start).last()?.answer == end
    stations = route.map(deflection => deflection.in_tenths)
    return closing
  }

  hand: Hand = if kind == :to_right { :right } else { :left }
  var angles = stations.map(count => Angle.from_tenths(count))
  closing = balance_angles(edit angles, hand, start, end, limit) catch e {
    expect angles == stations.map(count => Angle.from_tenths(count))
    fail e
  }

  expect carry_angles(angles, hand, start).last()?.answer == end
  stations = angles.map(angle => Int(angle.in_tenths()))
  closing
}

fn deflection_of(count: Int) -> Deflection {
  hand: Hand = if count < 0 { :left } else { :right }
  Deflection.of(Angle.from_tenths(count.abs()), hand) else panic("it's under 180°")
}

// An angle that's anywhere, or else very near a limit of angles or of deflections.
type Drawn = anywhere(Angle) | near_north(i8) | near_south(i8)

fn Drawn.in_tenths(self) -> Int {
  match self {
    :anywhere(angle) => angle.in_tenths()
    :near_north(offset) => Int(offset).floor_mod(turn)
    :near_south(offset) => half_turn + offset
  }
}

// A deflection can't be 180°, so that one is booked as straight ahead.
fn booked_as(kind: Kind, count: Int) -> Int {
  if kind != :deflections { count } else if count == 0 { 0 } else { count - half_turn }
}

test "a traverse is balanced or refused as the model says" (
  first: Drawn,
  others: List<Drawn>,
  start: Angle,
  gap: Drawn,
  tolerance: Drawn,
) {
  kind = each(Kind.all)
  measured = ([first][..] + others).map(drawn => booked_as(kind, drawn.in_tenths()))
  end = (direction_reached(kind, start.in_tenths(), measured) + gap.in_tenths()) % turn
  required = required_total(kind, start.in_tenths(), end, measured)
  error = measured.sum() - required
  expected = dealt_out(measured, required)

  var stations = copy measured
  (closing_line, limit) = (Angle.from_tenths(end), Angle.from_tenths(tolerance.in_tenths()))
  if error.abs() > limit.in_tenths() {
    reason = TraverseError.outside_tolerance(Sweep { in_tenths: error })
    expect balance_as(kind, edit stations, start, closing_line, limit) fails reason
  } else if expected.find_where(angle => not is_in_range(kind, angle)) is some(at) {
    expect balance_as(kind, edit stations, start, closing_line, limit) fails :station_out_of_range(
      at
    )
  } else {
    closing = balance_as(kind, edit stations, start, closing_line, limit)
    expect stations == expected
    expect (closing.measured.in_tenths, closing.required.in_tenths) == (measured.sum(), required)
    for at, angle in measured {
      expect closing.correction(at).in_tenths == expected[at] - angle
    }
  }
}
