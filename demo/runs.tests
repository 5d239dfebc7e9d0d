import system { FakeLog, FakeStdout }

const readme: [u8] = embed "../README.md"
const source: [u8] = embed "runs.stet"

test "README.md shows this program, and what it prints" {
  var stdout = FakeStdout.new()
  code = with Console = edit stdout, Log = FakeLog.new() { main() }
  expect code == 0
  program = source.utf8_lossy().replace("import expected", "import tools/expected")
  expect readme.contains("```stet\n{program}```\n```text\n{stdout.out.utf8_lossy()}```\n")
}
