// Why a text is refused.

part of bearings

pub type ReadError =
  | not_an_angle
  | whole_turn_or_more
  | sixty_minutes_or_more
  | sixty_seconds_or_more
  | finer_than_a_tenth
  | not_a_bearing
  | past_ninety_degrees
  | tolerance_without_mark
  | deflection_without_side
  | half_turn_or_more

ReadError is Shown {
  fn text(self) -> Text {
    match self {
      :not_an_angle => "that isn't an angle in this notation"
      :whole_turn_or_more => "an angle must be less than a whole turn"
      :sixty_minutes_or_more => "the minutes must be less than sixty"
      :sixty_seconds_or_more => "the seconds must be less than sixty"
      :finer_than_a_tenth => "the seconds can't be finer than a tenth"
      :not_a_bearing => "a bearing must begin with north or south, and end with east or west"
      :past_ninety_degrees => "a bearing's angle can't be more than ninety degrees"
      :tolerance_without_mark => `a tolerance's first number must have a mark, as in 30"`
      :deflection_without_side => "a deflection must end with its side, such as R or L"
      :half_turn_or_more => "a deflection must be less than 180°"
    }
  }
}
