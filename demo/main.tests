import system { FakeLog, FakeStdout }

test "exact lengths reach the barline, and rounded ones miss it" {
  var stdout = FakeStdout.new()
  code = with Console = edit stdout, Log = FakeLog.new() { main() }
  printed = stdout.out.utf8_lossy()
  expect code == 0
  expect printed.count("exact lengths end at tick 3840\n") == 4

  // Each of 105 notes is rounded up to 37 ticks.
  expect printed.contains("rounded lengths end at tick 3885\n")

  // 105^9 * 3 fits in a word, and five times that doesn't.
  expect printed.contains("28 deep leaves a note of 1/4653984647935546875 of a bar")
}

test "the accelerando goes on through its change of meter" {
  var stdout = FakeStdout.new()
  _ = with Console = edit stdout, Log = FakeLog.new() { main() }
  printed = stdout.out.utf8_lossy()
  expect printed.contains("bar 1 in 4/4:       0   28800   57315   85550\n")
  expect printed.contains("bar 4 in 7/8:  327934  340791  353649  366392  379135  391767  404399\n")
}
