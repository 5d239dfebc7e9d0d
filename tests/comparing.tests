import expected { Diagnostic, Options, Severity, compare }
import random
import ./helpers { error, span, warning }
import ./worlds { Mark, Said, sample_with }

const sample = """
  let a = 1  //~ warning 5 "unused"
  print(b)   //~ error "unknown"
  """

test "a sample passes when its markers and the diagnostics agree" {
  report = compare(sample, [error(2, "b is unknown"), warning(1, "a is unused", span(5, 5))])
  expect report.passed()
  expect report.findings[1].outcome == :satisfied(error(2, "b is unknown"))
}

expect compare("", []).passed()

test "a marker that nothing satisfies is missing" {
  report = compare(sample, [error(2, "b is unknown")])
  expect not report.passed() and report.findings[0].outcome == :missing
}

test "a diagnostic that's reported twice needs two markers" {
  twice = [error(1, "a"), error(1, "a")]
  expect compare(`//~ error "a"`, twice).unexpected == [error(1, "a")]
  expect compare(`//~ error "a" //~ error "a"`, twice).passed()
}

test "an unexpected error fails the check, whatever is tolerated and wherever it is" {
  options = Options { tolerate_below: each(Severity.all) }
  stray = error(each(0, 1, 99), "a")
  report = compare("code\n", [stray], options)
  expect not report.passed() and report.unexpected == [stray]
}

test "a milder diagnostic is tolerated only on request" {
  hint = Diagnostic { severity: :hint, line: 1, message: "a" }
  expect not compare("code", [hint]).passed()

  report = compare("code", [hint, warning(1, "b")], Options { tolerate_below: :warning })
  expect report.tolerated == [hint] and report.unexpected == [warning(1, "b")]
  expect compare("code", [hint, warning(1, "b")], Options { tolerate_below: :error }).passed()
}

test "a marker has to be satisfied even if its severity is tolerated" {
  expect not compare(`//~ hint "a"`, [], Options { tolerate_below: :error }).passed()
}

test "the diagnostics' order makes no difference" (marks: List<Mark>, said: List<Said>, seed: u8) {
  diagnostics = said.map(each => each.diagnostic())
  var shuffled = copy diagnostics, rng = random.new(seed)
  rng.shuffle(edit shuffled)
  expect compare(sample_with(marks), shuffled) == compare(sample_with(marks), diagnostics)
}

// The most markers that can be satisfied at once, found by trying every way.
fn most_satisfied(marks: [Mark], said: [Said]) -> Int {
  mark = marks.first() else return 0
  var most = most_satisfied(marks[1..], said)
  for at, each in said {
    if mark.accepts(each) {
      most = max(most, 1 + most_satisfied(marks[1..], said[..at] + said[at + 1..]))
    }
  }

  most
}

test "the report agrees with trying every pairing" (marks: [Mark; 5], said: [Said; 7]) {
  report = compare(sample_with(marks), said.map(each => each.diagnostic()))
  expect report.findings.count(finding => finding.outcome is :satisfied(_))
    == most_satisfied(marks, said)
}
