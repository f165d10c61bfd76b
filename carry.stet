// Carries a direction along a traverse, from each station to the next.

part of bearings

// Which way an angle was turned. To the right is clockwise.
pub type Hand = right | left

// Turns an angle from the back azimuth of this line, which arrives at a station. The working's
// answer is the direction that leaves it.
pub fn Angle.turned(self, angle: Angle, hand: Hand) -> Working {
  claim result.operation == if hand == :right { Operation.addition } else { Operation.subtraction }
  claim result.top == @reversed() and result.bottom == angle
  claim result.answer.in_tenths() == direction_after(self, 1, angle.in_tenths(), hand)
  claim never allocates

  match hand {
    :right => @reversed().show_plus(angle)
    :left => @reversed().show_minus(angle)
  }
}

// Where angles with this total lead, in tenths. The direction is also reversed at each station.
pub spec fn direction_after(start: Angle, station_count: Int, total: Int, hand: Hand) -> Int {
  turned = if hand == :right { total } else { -total }
  (start.in_tenths() + station_count * 6_480_000 + turned).floor_mod(12_960_000)
}

// One more angle leads to the same direction, whether it's turned from the latest or the start.
proof fn one_more_station(start: Angle, count: Int, total: Int, latest: Angle, hand: Hand) {
  require latest.in_tenths() == direction_after(start, count, total, hand)
  claim every turn: Int {
    direction_after(latest, 1, turn, hand) == direction_after(start, count + 1, total + turn, hand)
  }
}

// Gives a working for each station in turn, whose answer is the direction that leaves it. The start
// is the direction of the line that arrives at the first station.
pub fn carry_angles(angles: [Angle], hand: Hand, start: Angle) -> AngleLegs {
  claim result.angles == angles and result.hand == hand and result.start == start
  claim result.done == 0 and result.direction == start
  claim never allocates

  AngleLegs { angles, hand, start, done: 0, direction: start }
}

// The legs of a traverse of angles, each of which is worked out when it's asked for.
pub type AngleLegs {
  pub readonly angles: [Angle],
  pub readonly hand: Hand,
  pub readonly start: Angle,
  pub readonly done: Size,
  pub readonly direction: Angle,
}
  claim @done <= @angles.size
  claim @direction.in_tenths() == direction_after(@start, @done, tenths_in(@angles[..@done]), @hand)

pub AngleLegs is Iterator {
  fn next(edit self) -> Working? {
    spec before = old self

    claim @angles == before.angles and @hand == before.hand and @start == before.start
    claim (result is none) == (before.done == @angles.size)
    claim @done == before.done + Int(result is not none)
    claim if result is some(working) {
      working == before.direction.turned(@angles[before.done], @hand)
        and @direction == working.answer
    }

    claim never allocates

    working = @direction.turned(try @angles.get(@done), @hand)
    @direction = working.answer
    @done += 1
    working
  }
}

// Which way a loop was walked.
pub type Walk = clockwise | counterclockwise

table hand_of(side: Side, walk: Walk) -> Hand {
  :interior | :counterclockwise => :right
  :exterior | :clockwise        => :right
  :interior | :clockwise        => :left
  :exterior | :counterclockwise => :left
}

// A walk counterclockwise has the inside on its left, which is clockwise from the line behind.
pub spec fn hand_around(side: Side, walk: Walk) -> Hand {
  if (side == :interior) == (walk == :counterclockwise) { :right } else { :left }
}

// Gives each leg of a loop, and then the check. The first leg runs from the first corner to the
// second.
pub fn carry_loop(corners: [Angle], side: Side, walk: Walk, first_leg: Angle) -> LoopLegs
    fails LoopError {
  claim if corners.size < 3 { fails :too_few_corners } else { succeeds }
  claim if succeeds {
    result.corners == corners
      and result.hand == hand_around(side, walk)
      and result.first_leg == first_leg
      and result.done == 0
  }

  claim never allocates

  if corners.size < 3 { fail :too_few_corners }
  LoopLegs { corners, hand: hand_of(side, walk), first_leg, done: 0, direction: first_leg }
}

pub type LoopLeg =
  | first(Angle)
  | carried(Working)
  // The first leg again, carried through the first corner. It's unchanged if the loop closes.
  | check(Working)

pub fn LoopLeg.direction(self) -> Angle {
  claim never allocates

  match self {
    :first(direction) => direction
    :carried(working) | :check(working) => working.answer
  }
}

// The legs of a loop, each of which is worked out when it's asked for.
pub type LoopLegs {
  pub readonly corners: [Angle],
  pub readonly hand: Hand,
  pub readonly first_leg: Angle,
  pub readonly done: Size,
  pub readonly direction: Angle,
}
  claim 3 <= @corners.size and @done <= @corners.size + 1
  claim @direction.in_tenths() == direction_around(@first_leg, @corners, @done, @hand)

// The latest direction, once this many of a loop's legs have been given. The check counts as one.
pub spec fn direction_around(first_leg: Angle, corners: [Angle], done: Int, hand: Hand) -> Int {
  if done <= 0 { return first_leg.in_tenths() }
  passed = if done <= corners.size { corners[1..done] } else { corners }
  direction_after(first_leg, passed.size, tenths_in(passed), hand)
}

// Corners that add up to a loop's required total bring any direction back to itself.
pub proof fn required_total_comes_back(first_leg: Angle, count: Int, side: Side, hand: Hand) {
  claim direction_after(first_leg, count, required_tenths(count, side), hand)
    == first_leg.in_tenths()
}

pub LoopLegs is Iterator {
  fn next(edit self) -> LoopLeg? {
    spec before = old self
    spec at = before.done

    claim @corners == before.corners and @hand == before.hand and @first_leg == before.first_leg
    claim @done == at + Int(result is not none)
    claim match result {
      some(:first(direction)) => at == 0 and direction == @first_leg
      some(:carried(working)) =>
        0 < at < @corners.size and working == before.direction.turned(@corners[at], @hand)
      some(:check(working)) =>
        at == @corners.size and working == before.direction.turned(@corners[0], @hand)
      none => at > @corners.size
    }

    claim if result is some(leg) { @direction == leg.direction() }
    claim never allocates

    if @done > @corners.size { return none }
    leg: LoopLeg = if @done == 0 {
      :first(@first_leg)
    } else if @done < @corners.size {
      :carried(@direction.turned(@corners[@done], @hand))
    } else {
      :check(@direction.turned(@corners[0], @hand))
    }

    prove if 0 < @done < @corners.size {
      tenths_in(@corners[1..@done + 1])
        == tenths_in(@corners[1..@done]) + @corners[@done].in_tenths()
    }

    prove tenths_in(@corners) == @corners[0].in_tenths() + tenths_in(@corners[1..])

    // An importer's release may prove the type's claims again, and gives up sooner without this.
    proof if @done > 0 {
      one_more_station(@first_leg, @done - 1, tenths_in(@corners[1..@done]), @direction, @hand)
    }

    @direction = leg.direction()
    @done += 1
    leg
  }
}

// Turns a deflection from this line, which arrives at a station. The working's answer is the
// direction that leaves it.
pub fn Angle.deflected(self, deflection: Deflection) -> Working {
  claim (result.operation == :subtraction) == (deflection.in_tenths < 0)
  claim result.top == self and result.bottom == deflection.angle()
  claim result.answer.in_tenths() == direction_deflected(self, deflection.in_tenths)
  claim never allocates

  match deflection.hand() {
    :right => @show_plus(deflection.angle())
    :left => @show_minus(deflection.angle())
  }
}

// Where deflections with this total lead, in tenths.
pub spec fn direction_deflected(start: Angle, total: Int) -> Int {
  (start.in_tenths() + total).floor_mod(12_960_000)
}

pub spec fn tenths_deflected(deflections: [Deflection]) -> Int {
  deflections.sum(deflection => deflection.in_tenths)
}

// Does for deflections what carry_angles does for angles.
pub fn carry_deflections(deflections: [Deflection], start: Angle) -> DeflectionLegs {
  claim result.deflections == deflections and result.start == start
  claim result.done == 0 and result.direction == start
  claim never allocates

  DeflectionLegs { deflections, start, done: 0, direction: start }
}

// The legs of a traverse of deflections, each of which is worked out when it's asked for.
pub type DeflectionLegs {
  pub readonly deflections: [Deflection],
  pub readonly start: Angle,
  pub readonly done: Size,
  pub readonly direction: Angle,
}
  claim @done <= @deflections.size
  claim @direction.in_tenths()
    == direction_deflected(@start, tenths_deflected(@deflections[..@done]))

pub DeflectionLegs is Iterator {
  fn next(edit self) -> Working? {
    spec before = old self

    claim @deflections == before.deflections and @start == before.start
    claim (result is none) == (before.done == @deflections.size)
    claim @done == before.done + Int(result is not none)
    claim if result is some(working) {
      working == before.direction.deflected(@deflections[before.done])
        and @direction == working.answer
    }

    claim never allocates

    working = @direction.deflected(try @deflections.get(@done))
    @direction = working.answer
    @done += 1
    working
  }
}
