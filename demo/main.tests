import system { FakeLog, FakeStdout }

test "the practice page balances its loop, and refuses it under a tighter tolerance" {
  var stdout = FakeStdout.new()
  code = with Console = edit stdout, Log = FakeLog.new() { main() }
  page = stdout.out.utf8_lossy()
  expect code == 0
  expect page.lines().has(`= 133°25'12.2"`)
  expect page.lines().has(`In sight            355°15'00.0" to 25°30'00.0"`)
  expect page.lines().has(`5       130°05'51.2"   -0°00'02.2"  130°05'49.0"`)
  expect page.lines().last() == `Refused: the misclosure of 0°00'11.2" is outside the tolerance`
}

test "the practice page has a loop's bearings and a balanced route" {
  var stdout = FakeStdout.new()
  _ = with Console = edit stdout, Log = FakeLog.new() { main() }
  page = stdout.out.utf8_lossy()
  expect page.lines().has(`1 to 2  N 47°38'52.7" E    N 47°38'53" E`)
  expect page.lines().has(`2 to 3  N 0°57'26.6" W     N 0°57'27" W`)
  expect page.lines().has(`3 to 4  N 83°44'29.8" W    N 83°44'30" W`)
  expect page.lines().has(`4 to 5  S 5°18'29.0" W     S 5°18'29" W`)
  expect page.lines().has(`5 to 1  S 44°35'42.0" E    S 44°35'42" E`)
  expect page.lines().has(`Check   N 47°38'52.7" E    N 47°38'53" E`)
  expect page.lines().has(`3        24°34'12.0" R     -0°00'03.3"   24°34'08.7" R    359°59'57.0"`)
}
