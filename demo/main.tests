import system { FakeLog, FakeStdout }

test "exact lengths reach the barline, and rounded ones miss it" {
  var stdout = FakeStdout.new()
  code = with Console = edit stdout, Log = FakeLog.new() { main() }
  printed = stdout.out.utf8_lossy()
  expect code == 0
  expect printed.count("exact lengths end at tick 3840\n") == 4

  // Each of 105 notes is rounded up to 37 ticks.
  expect printed.contains("rounded lengths end at tick 3885\n")

  // 105^9 * 3 fits in a word, and five times that doesn't.
  expect printed.contains("28 deep leaves a note of 1/4653984647935546875 of a bar")
}
