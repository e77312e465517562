import system { FakeLog, FakeStdout }

test "the show moves a feed, refuses a batch and then makes it" {
  var stdout = FakeStdout.new()
  code = with Console = edit stdout, Log = FakeLog.new() { main() }
  printed = stdout.out.utf8_lossy()
  expect code == 0
  expect printed.contains("The program feed moved to make room.")
  expect printed.contains("Refused: output 1 of egress card 2 failed verification.")
  expect printed.contains("Live on frame 4, after 1 write.")
  expect printed.ends_with("goal (0)   -          bench (2)  close (0)  wide (2)   crowd (0)\n\n")
}
