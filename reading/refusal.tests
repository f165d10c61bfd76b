test "a refusal says what's wrong" {
  expect ReadError.all.map(reason => "{reason}") == [
    "that isn't an angle in this notation",
    "an angle must be less than a whole turn",
    "the minutes must be less than sixty",
    "the seconds must be less than sixty",
    "the seconds can't be finer than a tenth",
    "a bearing must begin with north or south, and end with east or west",
    "a bearing's angle can't be more than ninety degrees",
    `a tolerance's first number must have a mark, as in 30"`,
    "a deflection must end with its side, such as R or L",
    "a deflection must be less than 180°",
  ]
}
