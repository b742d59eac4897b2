import system { FakeLog, FakeStdout }

test "Tuesday's moved blocks don't cross the link" {
  var stdout = FakeStdout.new()
  code = with Console = edit stdout, Log = FakeLog.new() { main() }
  printed = stdout.out.utf8_lossy()
  expect code == 0 and printed.contains("500 blocks at 90000000: move(500)\n  sent 8,389 bytes")
  expect printed.ends_with("the standby exposes generation 2\n")
}
