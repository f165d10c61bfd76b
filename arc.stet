// Arcs of the compass, which may pass through north.

part of bearings

// The directions from `from` clockwise to `to`, including both. An arc whose ends are equal is that
// one direction, so no arc is empty, and the widest is a tenth of a second short of a whole turn.
pub data Arc { from: Angle, to: Angle }

// What two arcs share. They meet in two places if each one reaches around into the other's start.
pub type Overlap = apart | one(Arc) | two(Arc, Arc)

pub fn Arc.new(from: Angle, to: Angle) -> Arc { Arc { from, to } }

// The angle that's turned from one end to the other.
pub fn Arc.width(self) -> Angle {
  claim (@from.in_tenths() + result.in_tenths()) % tenths_per_turn == @to.in_tenths()
  claim never allocates

  @to.minus(@from)
}

pub fn Arc.contains(self, direction: Angle) -> Bool {
  claim result == @covers(direction)
  claim never allocates

  distance(@from, direction) <= distance(@from, @to)
}

// The directions that are in both arcs. Two pieces come in the order of their starts' azimuths.
pub fn Arc.intersect(self, other: Arc) -> Overlap {
  claim every direction: Angle {
    result.covers(direction) == (@covers(direction) and other.covers(direction))
  }

  claim if result is :two(first, second) {
    first.from < second.from
      and every direction: Angle { not (first.covers(direction) and second.covers(direction)) }
  }

  // No piece is cut in two, or ends anywhere that the caller didn't name.
  claim match result {
    :apart => true
    :one(piece) => piece.has_ends_of(self, other)
    :two(first, second) => first.has_ends_of(self, other) and second.has_ends_of(self, other)
  }

  claim never allocates

  // Each piece begins where one arc begins inside the other.
  (early, late) = if @from <= other.from { (self, other) } else { (other, self) }
  at_early = early.from != late.from and late.contains(early.from)
  at_late = early.contains(late.from)
  match (at_early, at_late) {
    (true, true) => :two(early.stopped_at(late.to), late.stopped_at(early.to))
    (true, false) => :one(early.stopped_at(late.to))
    (false, true) => :one(late.stopped_at(early.to))
    (false, false) => :apart
  }
}

// This arc, cut short if it reaches the given direction.
fn Arc.stopped_at(self, end: Angle) -> Arc {
  Arc(@from, if @contains(end) { end } else { @to })
}

// Stands in for the clockwise angle between two directions, in comparisons from the same start.
// Words wrap around in the same order as directions do, so the gaps between them don't matter.
fn distance(from: Angle, to: Angle) -> u32 { to.word -% from.word }

// What it means for a direction to be in an arc.
pub spec fn Arc.covers(self, direction: Angle) -> Bool {
  if @from <= @to { @from <= direction <= @to } else { @from <= direction or direction <= @to }
}

pub spec fn Overlap.covers(self, direction: Angle) -> Bool {
  match self {
    :apart => false
    :one(arc) => arc.covers(direction)
    :two(first, second) => first.covers(direction) or second.covers(direction)
  }
}

spec fn Arc.has_ends_of(self, a: Arc, b: Arc) -> Bool {
  (@from == a.from or @from == b.from) and (@to == a.to or @to == b.to)
}

// It doesn't matter which arc comes first.
pub proof fn intersect_is_symmetric(a: Arc, b: Arc) { claim a.intersect(b) == b.intersect(a) }

// Prints as 350°00'00.0" to 10°00'00.0".
Arc is Shown {
  fn text(self) -> Text {
    claim result.bytes == in_marks(@from.in_tenths()) + " to " + in_marks(@to.in_tenths())

    "{@from} to {@to}"
  }
}

Overlap is Shown {
  fn text(self) -> Text {
    match self {
      :apart => "no overlap"
      :one(arc) => "{arc}"
      :two(first, second) => "{first} and {second}"
    }
  }
}
