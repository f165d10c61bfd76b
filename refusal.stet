// Why a loop or a traverse is refused.

part of bearings

pub type LoopError =
  | too_few_corners
  | outside_tolerance(Sweep)  // The misclosure.
  // The index of the first corner that would be pushed past 0° or 360°.
  | corner_out_of_range(Size)

LoopError is Shown {
  fn text(self) -> Text {
    claim if self is :outside_tolerance(misclosure) {
      result.bytes
        == "the misclosure of " + in_marks(misclosure.in_tenths) + " is outside the tolerance"
    }

    match self {
      :too_few_corners => "a loop needs at least three corners"
      :outside_tolerance(misclosure) => outside_tolerance_text(misclosure)
      :corner_out_of_range(at) => "correcting corner {at + 1} would take it past 0° or 360°"
    }
  }
}

pub type TraverseError =
  | no_stations
  | outside_tolerance(Sweep)  // The misclosure.
  // The index of the first station whose angle would be pushed past 0° or 360°, or whose
  // deflection would be pushed to 180°.
  | station_out_of_range(Size)

TraverseError is Shown {
  fn text(self) -> Text {
    match self {
      :no_stations => "a traverse with no stations has nothing to balance"
      :outside_tolerance(misclosure) => outside_tolerance_text(misclosure)
      :station_out_of_range(at) => "correcting station {at + 1} would take its angle out of range"
    }
  }
}

fn outside_tolerance_text(misclosure: Sweep) -> Text {
  "the misclosure of {misclosure} is outside the tolerance"
}
