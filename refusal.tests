test "a loop's refusal says what's wrong" {
  expect "{LoopError.too_few_corners}" == "a loop needs at least three corners"
  expect "{LoopError.outside_tolerance(Sweep { in_tenths: -612 })}"
    == `the misclosure of -0°01'01.2" is outside the tolerance`

  expect "{LoopError.corner_out_of_range(0)}" == "correcting corner 1 would take it past 0° or 360°"
}

test "a traverse's refusal says what's wrong" {
  expect "{TraverseError.no_stations}" == "a traverse with no stations has nothing to balance"
  expect "{TraverseError.outside_tolerance(Sweep { in_tenths: -612 })}"
    == `the misclosure of -0°01'01.2" is outside the tolerance`

  expect "{TraverseError.station_out_of_range(1)}"
    == "correcting station 2 would take its angle out of range"
}
