expect Angle(133, 25, 12, 2).bearing().in_words() == "South 46 degrees 34 minutes 47.8 seconds East"
expect Angle(358, 59).bearing().in_words() == "North 1 degree 1 minute 0.0 seconds West"

test "a bearing just short of a whole degree isn't rounded up to sixty" {
  bearing = Angle(269, 59, 59, 9).bearing()
  expect "{bearing}" == `S 89°59'59.9" W`
  expect bearing.in_words() == "South 89 degrees 59 minutes 59.9 seconds West"
}
