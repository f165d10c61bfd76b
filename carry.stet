// Carries a direction along a traverse, from each station to the next.

part of bearings

// Which way an angle was turned. To the right is clockwise.
pub type Hand = right | left

// Turns an angle from the back azimuth of this line, which arrives at a station. The working's
// answer is the direction that leaves it.
pub fn Angle.turned(self, angle: Angle, hand: Hand) -> Working {
  claim result.operation == if hand == :right { Operation.addition } else { Operation.subtraction }
  claim result.top == @reversed() and result.bottom == angle
  claim result.answer.in_tenths() == direction_after(self, 1, angle.in_tenths(), hand)
  claim never allocates

  match hand {
    :right => @reversed().show_plus(angle)
    :left => @reversed().show_minus(angle)
  }
}

// Where angles with this total lead, in tenths. The direction is also reversed at each station.
pub spec fn direction_after(start: Angle, station_count: Int, total: Int, hand: Hand) -> Int {
  turned = if hand == :right { total } else { -total }
  (start.in_tenths() + station_count * 6_480_000 + turned).floor_mod(12_960_000)
}

// Gives a working for each station in turn, whose answer is the direction that leaves it. The start
// is the direction of the line that arrives at the first station.
pub fn carry_angles(angles: [Angle], hand: Hand, start: Angle) -> AngleLegs {
  claim result.angles == angles and result.hand == hand and result.start == start
  claim result.done == 0 and result.direction == start
  claim never allocates

  AngleLegs { angles, hand, start, done: 0, direction: start }
}

// The legs of a traverse of angles, each of which is worked out when it's asked for.
pub type AngleLegs {
  pub readonly angles: [Angle],
  pub readonly hand: Hand,
  pub readonly start: Angle,
  pub readonly done: Size,
  pub readonly direction: Angle,
}
  claim @done <= @angles.size
  claim @direction.in_tenths() == direction_after(@start, @done, tenths_in(@angles[..@done]), @hand)

pub AngleLegs is Iterator {
  fn next(edit self) -> Working? {
    spec before = old self

    claim @angles == before.angles and @hand == before.hand and @start == before.start
    claim (result is none) == (before.done == @angles.size)
    claim @done == before.done + Int(result is not none)
    claim if result is some(working) {
      working == before.direction.turned(@angles[before.done], @hand)
        and @direction == working.answer
    }

    claim never allocates

    working = @direction.turned(try @angles.get(@done), @hand)
    @direction = working.answer
    @done += 1
    working
  }
}
