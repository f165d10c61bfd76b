// The marks that say whether a number is degrees, minutes or seconds.

part of bearings

// The marks that may follow a number. One that begins with another has to come before it.
const unit_marks: [(Str, Column)] = [
  ("°", :degrees),
  ("''", :seconds),
  ("'", :minutes),
  ("\"", :seconds),
  ("º", :degrees),
  ("’’", :seconds),
  ("’", :minutes),
  ("”", :seconds),
  ("′", :minutes),
  ("\u{2033}", :seconds),
  ("degrees", :degrees),
  ("degree", :degrees),
  ("deg.", :degrees),
  ("deg", :degrees),
  ("d", :degrees),
  ("minutes", :minutes),
  ("minute", :minutes),
  ("min.", :minutes),
  ("min", :minutes),
  ("m", :minutes),
  ("seconds", :seconds),
  ("second", :seconds),
  ("sec.", :seconds),
  ("sec", :seconds),
  ("s", :seconds),
]

type Mark { spelling: Str, column: Column }

// The letters m and s are only marks in a run such as 47d38m52s, so the S of N 45 SE isn't one.
fn may_follow(spelling: Str, previous: Mark?) -> Bool {
  match spelling {
    "m" => previous?.spelling == "d"
    "s" => previous?.spelling == "m"
    else => true
  }
}

inline fn Scanner.unit_mark(edit self, previous: Mark?) -> Mark? {
  claim result?.column == column_marked(after_blanks(old @rest))
    or (result is none and is_at_stray_letter(@rest))
  claim (old @rest).ends_with(@rest)
  claim from_first_digit(@rest) == from_first_digit(old @rest)

  @skip_blanks()
  initial = (try @rest.first()).lower_ascii()
  for (spelling, column) in unit_marks {
    if spelling[0] != initial { continue }
    if may_follow(spelling, previous) and @accept(spelling) { return Mark { spelling, column } }
  }

  none
}
