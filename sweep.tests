expect "{Sweep.total([])}" == `0°00'00.0"`
expect "{Sweep.total([Angle(359, 59, 59, 9), Angle(180, 0, 12, 1)])}" == `540°00'12.0"`

test "a negative sweep has one sign, even with no degrees" {
  expect "{Sweep { in_tenths: -24 }}" == `-0°00'02.4"`
  expect "{Sweep { in_tenths: -36_600 }}" == `-1°01'00.0"`
  expect "{Sweep { in_tenths: Int.min_value() }}" == `-256204778801521°33'00.8"`
}

test "a sweep is printed as the parts that it was made from" (
  degrees: u32,
  minutes: Minutes,
  seconds: Seconds,
  tenths: Tenths,
) {
  size = Int(degrees) * 36_000 + minutes * 600 + seconds * 10 + tenths
  text = "{degrees}°{minutes.zero_pad(2)}'{seconds.zero_pad(2)}.{tenths}\""
  expect "{Sweep { in_tenths: size }}" == text
  expect "{Sweep { in_tenths: -size }}" == if size == 0 { text } else { "-{text}" }
}

expect "{Sweep { in_tenths: -1 }}" == `-0°00'00.1"`
expect "{Sweep { in_tenths: Int.max_value() }}" == `256204778801521°33'00.7"`

expect Sweep { in_tenths: -24 }.wrapped() == Angle(359, 59, 57, 6)

test "a total wraps to what packed additions give" (counts: List<AngleInTenths>) {
  angles = counts.map(count => Angle.from_tenths(count))
  var sum = Angle(0)
  for angle in angles { sum = sum.plus(angle) }
  expect Sweep.total(angles).in_tenths == counts.sum()
  expect Sweep.total(angles).wrapped() == sum
}
