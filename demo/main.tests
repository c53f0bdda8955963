import system { FakeLog, FakeStdout }

test "the demo keeps every marker in bounds" {
  var stdout = FakeStdout.new()
  code = with Console = edit stdout, Log = FakeLog.new() { main() }
  printed = stdout.out.utf8_lossy()
  expect code == 0
  expect printed.starts_with("600 frames of 52 joints, of which 15 are constant\n")
  expect printed.ends_with("Times that a marker was out of bounds: 0\n")
}
