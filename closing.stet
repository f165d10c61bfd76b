// How far a loop of measured corners is from closing, and each corner's share of the correction.

part of bearings

// Which side of the loop its corners were measured on.
pub type Side = interior | exterior

// The angle check of a loop: what its corners add up to, and what they should. A traverse has one
// too, whose corners are its stations.
pub type Closing {
  pub readonly corner_count: Size,
  pub readonly measured: Sweep,
  pub readonly required: Sweep,
}
  claim 1 <= @corner_count <= max_angles
  claim (@measured.in_tenths - @required.in_tenths).abs() <= @corner_count * tenths_per_turn

Closing is Equal

// Checks a loop, and changes nothing.
pub fn Closing.of(corners: [Angle], side: Side) -> Closing fails LoopError {
  require corners.size <= max_angles
  claim if corners.size < 3 { fails :too_few_corners } else { succeeds }
  claim if succeeds {
    result.corner_count == corners.size
      and result.measured.in_tenths == tenths_in(corners)
      and result.required.in_tenths == required_tenths(corners.size, side)
  }

  claim never allocates

  if corners.size < 3 { fail :too_few_corners }
  half_turns = match side {
    :interior => corners.size - 2
    :exterior => corners.size + 2
  }

  required = Sweep { in_tenths: half_turns * (tenths_per_turn / 2) }
  Closing { corner_count: corners.size, measured: Sweep.total(corners), required }
}

// A walk around a loop turns through 360°, and each corner is 180° less or more its share of that.
pub spec fn required_tenths(corner_count: Int, side: Side) -> Int {
  degrees = corner_count * 180 + if side == :interior { -360 } else { 360 }
  degrees * 60 * 60 * 10
}

// The closing error, which is positive if the corners add up to too much.
pub fn Closing.misclosure(self) -> Sweep {
  claim result.in_tenths == @measured.in_tenths - @required.in_tenths
  claim never allocates

  Sweep { in_tenths: @measured.in_tenths - @required.in_tenths }
}

// What to add to a corner, counting from 0. Each gets an equal share of the misclosure, with the
// opposite sign, and the tenths that are left over go to the first corners, one each.
pub fn Closing.correction(self, corner: Int) -> Sweep {
  require 0 <= corner < @corner_count
  claim result.in_tenths == share_of(@misclosure().in_tenths, @corner_count, corner)
  claim never allocates

  @shares().of(corner)
}

// A corner's correction. If the error's tenths are numbered from 0 and dealt around the loop, it
// gets those whose number leaves its own as the remainder.
pub spec fn share_of(error: Int, corner_count: Int, corner: Int) -> Int {
  opaque

  require corner_count > 0

  -error.sign() * (error.abs() - corner).ceil_div(corner_count)
}

// Someone who applies the corrections by hand closes the loop exactly, and evenly.
pub proof fn corrections_close_the_loop(closing: Closing) {
  spec error = closing.misclosure().in_tenths
  spec count = closing.corner_count

  claim range_list(0, count).sum(corner => closing.correction(corner).in_tenths) == -error by {
    first_corrections(closing, count)
  }

  claim every i in 0..count {
    every j in 0..count {
      closing.correction(i).in_tenths - closing.correction(j).in_tenths <= 1
    }
  }

  claim every i in 0..count {
    min(-error, 0) <= closing.correction(i).in_tenths <= max(-error, 0)
  }
}

proof fn first_corrections(closing: Closing, count: Int) {
  require 0 <= count <= closing.corner_count

  spec shares = closing.shares()
  spec larger_count = min(count, shares.larger_count)

  claim range_list(0, count).sum(corner => closing.correction(corner).in_tenths)
    == larger_count * shares.larger.in_tenths + (count - larger_count) * shares.smaller.in_tenths

  if count > 0 { first_corrections(closing, count - 1) }
}

// The first larger_count corners get the larger correction, and the rest get the smaller.
data Shares { larger_count: Size, larger: Sweep, smaller: Sweep }

fn Shares.of(self, corner: Int) -> Sweep {
  if corner < @larger_count { @larger } else { @smaller }
}

fn Closing.shares(self) -> Shares {
  claim every i in 0..@corner_count {
    result.of(i).in_tenths == share_of(@misclosure().in_tenths, @corner_count, i)
  }

  claim result.larger_count < @corner_count
  claim (result.larger.in_tenths - result.smaller.in_tenths).abs() <= 1
  claim result.larger_count * result.larger.in_tenths
      + (@corner_count - result.larger_count) * result.smaller.in_tenths
    == -@misclosure().in_tenths

  owed = -@misclosure().in_tenths
  share = owed / @corner_count
  Shares {
    larger_count: (owed % @corner_count).abs(),
    larger: Sweep { in_tenths: share + owed.sign() },
    smaller: Sweep { in_tenths: share },
  }
}
