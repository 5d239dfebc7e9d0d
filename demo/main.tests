import system { FakeLog, FakeStdout }

test "the stale sample fails, and the rewritten one passes when it's linted again" {
  var stdout = FakeStdout.new()
  code = with Console = edit stdout, Log = FakeLog.new() { main() }
  expect code == 0
  printed = stdout.out.utf8_lossy()
  expect printed.starts_with("failed: 0 of 3 markers satisfied\n")
  expect printed.ends_with("passed: 3 of 3 markers satisfied\n")
}
