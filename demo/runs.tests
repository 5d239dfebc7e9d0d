import system { FakeLog, FakeStdout }
import ./helpers { expect_shown }

const source: [u8] = embed "runs.stet"

test "README.md shows this program, and what it prints" {
  var stdout = FakeStdout.new()
  code = with Console = edit stdout, Log = FakeLog.new() { main() }
  expect code == 0
  expect_shown(source, stdout.out)
}
