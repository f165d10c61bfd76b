test "a sum shows each carry" {
  expect "{Angle(47, 38, 52, 7).show_plus(Angle(85, 6, 19, 5))}".lines() == [
    `   47°38'52.7"`,
    `+  85°06'19.5"`,
    `= 132°45'12.2"`,
    "tenths:  7 + 5 = 12, so write 2 and carry 1",
    "seconds: 52 + 19 + 1 carried = 72, so write 12 and carry 1",
    "minutes: 38 + 6 + 1 carried = 45",
    "degrees: 47 + 85 = 132",
  ]
}

test "a difference shows each borrow" {
  expect "{Angle(10, 0, 5, 7).show_minus(Angle(350, 0, 19, 5))}".lines() == [
    `   10°00'05.7"`,
    `- 350°00'19.5"`,
    `=  19°59'46.2"`,
    "tenths:  7 - 5 = 2",
    "seconds: 5 + 60 borrowed - 19 = 46",
    "minutes: 0 - 1 lent + 60 borrowed - 0 = 59",
    "degrees: 10 - 1 lent + 360 for a whole turn - 350 = 19",
  ]
}

test "a borrow in the tenths is paid for by every column" {
  expect "{Angle(90).show_minus(Angle(0, 0, 0, 1))}".lines() == [
    `   90°00'00.0"`,
    `-   0°00'00.1"`,
    `=  89°59'59.9"`,
    "tenths:  0 + 10 borrowed - 1 = 9",
    "seconds: 0 - 1 lent + 60 borrowed - 0 = 59",
    "minutes: 0 - 1 lent + 60 borrowed - 0 = 59",
    "degrees: 90 - 1 lent - 0 = 89",
  ]
}

test "a column that reaches sixty writes 0" {
  expect "{Angle(89, 59, 59, 9).show_plus(Angle(0, 0, 0, 1))}".lines() == [
    `   89°59'59.9"`,
    `+   0°00'00.1"`,
    `=  90°00'00.0"`,
    "tenths:  9 + 1 = 10, so write 0 and carry 1",
    "seconds: 59 + 0 + 1 carried = 60, so write 0 and carry 1",
    "minutes: 59 + 0 + 1 carried = 60, so write 0 and carry 1",
    "degrees: 89 + 0 + 1 carried = 90",
  ]
}

test "a sum that passes north says so" {
  expect "{Angle(350).show_plus(Angle(25))}".lines().last()
    == "degrees: 350 + 25 = 375, so write 15 and drop a whole turn"
}

// The schoolbook method, on columns from the tenths up. The sign is 1 to add and -1 to subtract.
fn on_paper(top: [Digit], bottom: [Digit], sign: Int) -> List<Step> {
  var steps = List<Step>(), carry_in = false
  for i, radix in [10, 60, 60, 360] {
    total = top[i] + sign * (bottom[i] + Int(carry_in))
    carry_out = total < 0 or total >= radix
    written = if carry_out { total - sign * radix } else { total }
    steps.push(Step { top: top[i], bottom: bottom[i], carry_in, written, carry_out })
    carry_in = carry_out
  }

  steps
}

// Checks a printed line as an apprentice would, by doing its arithmetic. Returns its last number,
// which is the one to write down.
fn checked_line(line: Str) -> Int {
  (left, right) = line.cut('=')
  var total = 0, sign = 1
  for word in left.words() {
    if word == "+" { sign = 1 }
    if word == "-" { sign = -1 }
    if word.to_int() is some(n) { total += sign * n }
  }

  (stated, advice) = (right else "").cut(',')
  expect stated.trim().to_int() == total
  (advice else "").words().filter_map(word => word.to_int()).first() else total
}

fn written_down(working: Working) -> List<Int> {
  "{working}".lines()[3..].map(line => checked_line(line))
}

fn expect_as_on_paper(a: [Digit], b: [Digit]) {
  top = Angle(a[3], a[2], a[1], a[0])
  bottom = Angle(b[3], b[2], b[1], b[0])
  expect Column.all.map(column => top.show_plus(bottom).step(column)) == on_paper(a, b, 1)
  expect Column.all.map(column => top.show_minus(bottom).step(column)) == on_paper(a, b, -1)
  expect written_down(top.show_plus(bottom)) == on_paper(a, b, 1).map(step => Int(step.written))
  expect written_down(top.show_minus(bottom)) == on_paper(a, b, -1).map(step => Int(step.written))
}

type Parts = (Tenths, Seconds, Minutes, Degrees)

test "the steps are those of the schoolbook method" (a: Parts, b: Parts) {
  expect_as_on_paper([a.0, a.1, a.2, a.3], [b.0, b.1, b.2, b.3])
}

test "every chain of carries is that of the schoolbook method" {
  var angles = List<List<Digit>>()
  for tenths in [0, 1, 9] {
    for seconds in [0, 1, 59] {
      for minutes in [0, 1, 59] {
        for degrees in [0, 1, 359] { angles.push([tenths, seconds, minutes, degrees]) }
      }
    }
  }

  for a in angles {
    for b in angles { expect_as_on_paper(a, b) }
  }
}
