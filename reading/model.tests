// Compares what's read with a model that has no scanner. It takes the numbers out of the text, and
// looks up what's left in a list of the shapes that an angle may have.

import bearings { Angle, Bearing, Deflection, Hand, Quadrant, ReadError }

// Each shape, and the part that each of its numbers is.
const shapes = [
  ("#", "d"),
  ("#°", "d"),
  ("#'", "m"),
  (`#"`, "s"),
  ("##", "dm"),
  ("##'", "dm"),
  ("#°#", "dm"),
  ("#°#'", "dm"),
  (`#°#"`, "ds"),
  ("#'#", "ms"),
  (`#'#"`, "ms"),
  ("###", "dms"),
  (`###"`, "dms"),
  ("##'#", "dms"),
  (`##'#"`, "dms"),
  ("#°##", "dms"),
  (`#°##"`, "dms"),
  ("#°#'#", "dms"),
  (`#°#'#"`, "dms"),
]

const degree_marks = ["°", "º", "degrees", "degree", "deg.", "deg"]
const minute_marks = ["'", "′", "’", "minutes", "minute", "min.", "min"]
const second_marks = [`"`, "''", "’’", "\u{2033}", "”", "seconds", "second", "sec.", "sec"]

// The marks that are left once the longer ones are spelled one way.
const short_marks = ["°", "'", `"`, "d", "m", "s"]

type Reading = angle(Angle) | refused(ReadError) | nonsense

// The text with a # for each run of digits, and those runs.
fn without_numbers(text: Str) -> (Text, List<Text>) {
  var shape = "", numbers = List<Text>()
  for run in text.bytes.chunks_by(byte => byte.is_digit()) {
    shape.add(if run[0].is_digit() { "#" } else { run.utf8_lossy() })
    if run[0].is_digit() { numbers.push(run.utf8_lossy()) }
  }

  (shape, numbers)
}

// Spells each mark one way, and leaves out the blanks and the separators that may be there.
fn tidied(shape: Str) -> Text {
  var text = shape.lower_ascii().replace("\t", " ").replace("\u{a0}", " ").replace(" ,", "?")

  // A ? is in no shape. The seconds' fraction is gone by now, so no number may touch a period.
  text = text.replace(".#", "?").replace("and", "&")
  for mark in second_marks { text = text.replace(mark, `"`) }
  for mark in minute_marks { text = text.replace(mark, "'") }
  for mark in degree_marks { text = text.replace(mark, "°") }

  // After a mark, a dash or a comma that touches a number is as good as an "and".
  for mark in short_marks {
    text = text.replace("{mark}-", "{mark}&").replace("{mark},#", "{mark}&#")
  }

  // The number after an "and" is a ! until it's found to have a mark.
  text = text.replace(" ", "").replace(":", "-").replace(",&", "&")
  for mark in short_marks {
    text = text.replace("{mark}&#", "{mark}!").replace("{mark},#", "{mark}#")
  }

  for mark in short_marks { text = text.replace("!{mark}", "#{mark}") }
  text = text.replace("#-#", "##").replace("#-#", "##")
  text.replace("d#m#s", `°#'#"`).replace("d#m", "°#'").replace("d", "°")
}

// A part that's left out is 0, and one that's too long for an Int is over any limit.
fn number_for(part: u8, parts: Str, numbers: [Text]) -> Int {
  at = parts.find(part) else return 0
  numbers[at].to_int() else Int.max_value()
}

fn model_reading(text: Str, is_tolerance: Bool = false) -> Reading {
  var (shape, numbers) = without_numbers(text)
  var fraction = "0"
  (before, after) = shape.cut_last('#')
  has_fraction = before.ends_with("#.")
  if has_fraction {
    shape = "{before.trim_suffix(".")}{after else ""}"
    fraction = numbers.pop() else panic("a # stands for a number")
  }

  tidy = tidied(shape)
  (_, parts) = shapes.first_where(((known, _)) => known == tidy) else return :nonsense
  if has_fraction and not parts.ends_with("s") { return :nonsense }
  if is_tolerance and (tidy == "#" or tidy.starts_with("##")) {
    return :refused(:tolerance_without_mark)
  }

  var degrees = number_for('d', parts, numbers)
  var minutes = number_for('m', parts, numbers)
  var seconds = number_for('s', parts, numbers)
  if is_tolerance and parts.size == 1 {
    (minutes, seconds) = (minutes + seconds / 60, seconds % 60)
    (degrees, minutes) = (degrees + minutes / 60, minutes % 60)
  }

  if degrees >= 360 { return :refused(:whole_turn_or_more) }
  if parts.starts_with("d") and numbers[0].size > 3 { return :refused(:not_an_angle) }
  if minutes >= 60 { return :refused(:sixty_minutes_or_more) }
  if seconds >= 60 { return :refused(:sixty_seconds_or_more) }
  if fraction[1..] != "0".repeat(fraction.size - 1) { return :refused(:finer_than_a_tenth) }
  :angle(Angle(degrees, minutes, seconds, Int(fraction[0] - '0')))
}

// Reads the text as a tolerance, an angle and a deflection, and between two compass points as a
// bearing.
fn expect_as_model(
  text: Str,
  from: Str = "N",
  toward: Str = "E",
  quadrant: Quadrant = :north_east,
) {
  match model_reading(text, is_tolerance: true) {
    :angle(tolerance) => { expect Angle.parse_tolerance(text) == tolerance }
    :refused(reason) => { expect Angle.parse_tolerance(text) fails reason }
    :nonsense => { expect Angle.parse_tolerance(text) fails _ }
  }

  match model_reading(text) {
    :angle(angle) => { expect Angle.parse(text) == angle }
    :refused(reason) => { expect Angle.parse(text) fails reason }
    :nonsense => { expect Angle.parse(text) fails _ }
  }

  for side in ["L", " L"] { expect_as_deflection(text, side, :left) }
  bearing = "{from}{text}{toward}"
  match model_reading(without_closing_comma(text)) {
    :angle(angle) if angle <= Angle(90) => {
      expect Bearing.parse(bearing) == Bearing.of(quadrant, angle)
    }
    :angle(_) => { expect Bearing.parse(bearing) fails :past_ninety_degrees }
    :refused(reason) => { expect Bearing.parse(bearing) fails reason }
    :nonsense => {
      expect Bearing.parse(bearing) fails _
      expect_same_refusal(text)
    }
  }
}

const word_marks = [
  "deg", "degree", "degrees", "min", "minute", "minutes", "sec", "second", "seconds",
]

// Before a side, the text is read or refused just as it would be alone, if it's under 180°. But a
// side that touches a word doesn't count.
fn expect_as_deflection(text: Str, side: Str, hand: Hand) {
  if side[0].is_letter() and word_marks.any(word => text.lower_ascii().ends_with(word)) {
    expect Deflection.parse("{text}{side}") fails :deflection_without_side
    return
  }

  angle = Angle.parse(text) catch reason {
    expect Deflection.parse("{text}{side}") fails reason
    return
  }

  if angle >= Angle(180) {
    expect Deflection.parse("{text}{side}") fails :half_turn_or_more
  } else {
    expect Deflection.parse("{text}{side}") == Deflection.of(angle, hand)
  }
}

// A bearing's angle may end in a comma that comes straight after a mark.
fn without_closing_comma(text: Str) -> Text {
  spaced = text.replace("\u{a0}", " ")
  before = spaced.trim_end().strip_suffix(",") else return text
  last = before.bytes.last() else return text
  if last.is_digit() or last.is_space() { text } else { before }
}

// Between two good compass points, a bad angle is refused just as it would be alone.
fn expect_same_refusal(text: Str) {
  _ = Angle.parse(text) catch reason {
    for bearing in ["N{text}W", "south {text} East", "S. {text} e. "] {
      expect Bearing.parse(bearing) fails reason
    }

    return
  }
}

// What may come after a number, and some things that mayn't.
const joints = [
  "",
  " ",
  "\u{a0}",
  "-",
  " : ",
  ".",
  ",",
  "--",
  "x",
  "°",
  " ° ",
  "°,",
  "°, ",
  "°,\u{a0}",
  "° ,",
  "°-",
  "°- ",
  "° -",
  "°:",
  "°,-",
  "°-,",
  "°and",
  "° , and ",
  "°- and ",
  "° and, ",
  " and ",
  "'",
  "',",
  "', ",
  "'-",
  "', AND ",
  "''",
  "' '",
  `"`,
  `",`,
  "’’",
  " deg",
  "deg.",
  "deg. ",
  "min.",
  "min.,",
  "min.-",
  "sec.",
  "d",
  "d,",
  "d-",
  " M ",
  "m",
  "s",
]

test "up to three numbers are read as the model reads them, whatever is between them" {
  set_time_limit(120s)
  for first in joints {
    expect_as_model("47{first}")
    for second in joints {
      expect_as_model("47{first}38{second}")
      for third in joints { expect_as_model("47{first}38{second}5{third}") }
    }
  }
}

test "a fourth number can only be the seconds' fraction" {
  for first in ["-", "°", "'", "."] {
    for second in ["-", "°", "'", "."] {
      for third in joints {
        for fourth in joints { expect_as_model("47{first}38{second}52{third}7{fourth}") }
      }
    }
  }
}

test "each part is read up to its limit, and refused from there on" {
  for n in 0..=400 {
    for text in [
      "{n}",
      "{n}'",
      "{n}\"",
      "{n.zero_pad(3)}-1-2",
      "00{n}-1-2",
      "1-0{n}-2",
      "1-2-0{n}",
      "1-2-3.{n}",
      "1-2-3.0{n}",
    ] {
      expect_as_model(text)
    }
  }
}

// One part of a field book's entry. The choices wrap around their lists.
data Typed {
  is_left_out: Bool,
  value: u8,
  is_padded: Bool,
  zeros: u8,
  joint: u8,
  is_spaced: Bool,
  is_upper: Bool,
  is_lettered: Bool,
}

fn Typed.written(self, limit: Int, fraction: Str, spellings: [Str], letter: Str) -> Text {
  if @is_left_out { return "" }
  marks = if @is_lettered { [letter][..] } else { spellings }
  choices = marks.flat_map(
    mark => ["", "", ",", "-", " and", ", and"].map(after => "{mark}{after}")
  ) + ["", " ", "-", ":"]
  joint = choices[@joint % choices.size]
  blank = if @is_spaced { " \u{a0}\t" } else { "" }
  number = "{if @is_padded { "0".repeat(@zeros % 24) } else { "" }}{@value % limit}{fraction}"
  "{number}{blank}{if @is_upper { joint.upper_ascii() } else { joint }}{blank}"
}

fn entry(parts: [Typed; 3], decimals: u8?) -> Text {
  fraction = if decimals is some(n) { ".{n}" } else { "" }
  parts[0].written(100, "", degree_marks, "d")
    + parts[1].written(62, "", minute_marks, "m")
    + parts[2].written(62, fraction, second_marks, "s")
}

test "an entry is read as the model reads it" (parts: [Typed; 3], decimals: u8?) {
  expect_as_model(entry(parts, decimals))
}

test "an entry with a slip of one key is read as the model reads it" (parts: [Typed; 3], at: u8) {
  text = entry(parts, none)
  before = text.first_chars(at % (text.char_count() + 1))
  after = text[before.size..]
  for slip in ["", "0", "9", " ", "-", "+", ",", "'", "x"] {
    expect_as_model(before + slip + after)
    expect_as_model(before + slip + after[after.first_chars(1).size..])
  }
}

test "every spelling of every mark is read" {
  for degree in degree_marks {
    for minute in minute_marks {
      for second in second_marks {
        // No number may touch a period.
        text = "47{degree}38{minute}52.7{second}".replace("g.", "g. ").replace("n.", "n. ")
        expect Angle.parse(text) == Angle(47, 38, 52, 7)
        expect Angle.parse(text.upper_ascii()) == Angle(47, 38, 52, 7)
      }
    }
  }
}

fn spellings(point: Str) -> List<Text> {
  initial = point.first_chars(1)
  [point, initial, "{initial}."].flat_map(word => [
    word.lower_ascii(),
    " {word} ",
    "\u{a0}{word}\u{a0}",
    word.upper_ascii(),
  ])
}

test "a good angle that lacks a compass point is refused for that" (
  parts: [Typed; 3],
  decimals: u8?,
) {
  text = entry(parts, decimals)
  if model_reading(text) is not :angle(_) { return }
  for bearing in [text, "N {text}", "{text} E", "N {text} S", "E {text} N", "N {text} E 5"] {
    expect Bearing.parse(bearing) fails :not_a_bearing
  }
}

fn outcome_of(bearing: Str) -> Reading {
  :angle(Bearing.parse(bearing).azimuth()) catch reason { :refused(reason) }
}

// This needs no model, and covers the reason for a refusal too.
test "a period that ends the sentence makes no difference to a bearing" (
  parts: [Typed; 3],
  decimals: u8?,
) {
  text = entry(parts, decimals)
  for bearing in ["Due North", "due east", "DUE SOUTH", "Due West"]
      + joints.flat_map(joint => ["N {text}{joint}East", "South {text}{joint} WEST"]) {
    for ending in [".", ". \u{a0}"] {
      expect outcome_of("{bearing}{ending}") == outcome_of(bearing)
    }
  }
}

test "every spelling of the compass points gives their quadrant" {
  (from, toward, quadrant) = each(
    ("North", "East", Quadrant.north_east),
    ("South", "East", Quadrant.south_east),
    ("South", "West", Quadrant.south_west),
    ("North", "West", Quadrant.north_west),
  )

  for first in spellings(from) {
    for last in spellings(toward) + ["{toward}."] {
      for text in ["46", "46-34-47.8", "46 degree", "34 minute", "47.8 second", "90°", `90°0.1"`] {
        expect_as_model(text, first, last, quadrant)
      }
    }
  }
}

test "every spelling of a side is tried after every mark, and a deflection needs one" {
  (hand, words) =
    each((Hand.right, ["R", "Rt", "Rt.", "Right"]), (Hand.left, ["L", "Lt", "Lt.", "Left"]))
  sides = words.flat_map(word => [word.lower_ascii(), word.upper_ascii(), " \u{a0}{word}\u{a0} "])
  for number in ["47", "47d38", "47d38m52.7"] {
    for joint in joints[..] + degree_marks + minute_marks + second_marks {
      expect Deflection.parse("{number}{joint}") fails :deflection_without_side
      for side in sides { expect_as_deflection("{number}{joint}", side, hand) }
    }
  }
}

// This needs no model. No side was typed, so any that's found is made up.
test "an angle with no side is never a deflection, wherever it's cut short" {
  for degree in degree_marks[..] + ["d"] {
    for minute in minute_marks[..] + ["m"] {
      for second in second_marks[..] + ["s"] {
        text = "12 {degree} 30 {minute} 5 {second}"
        for length in 0..=text.char_count() {
          expect Deflection.parse(text.first_chars(length)) fails :deflection_without_side
        }
      }
    }
  }
}
