import expected { Diagnostic, Expectation, Options, Outcome, compare, rewrite }
import ./helpers { error, span, warning }
import ./worlds { Mark, Said, sample_with }

fn outcomes(sample: Str, diagnostics: [Diagnostic]) -> List<Outcome> {
  report = compare(sample, diagnostics)
  expect not report.passed()
  report.findings.map(finding => finding.outcome)
}

test "the right words on another line, or in other columns, are misplaced" {
  moved = each(error(2, "a", span(1, 4)), error(1, "a", span(1, 5)), error(1, "a"))
  expect outcomes(`x //~ error 1-4 "a"`, [moved]) == [:misplaced(moved)]
}

test "other words in the right place are reworded" {
  changed = error(1, "b", span(1, 4))
  sample = each(`x //~ error 1-4 "a"`, `x //~ error "a"`)
  expect outcomes(sample, [changed]) == [:reworded(changed)]
}

test "another severity, or other words in another place, is a different diagnostic" {
  other = each(warning(1, "a", span(1, 4)), error(2, "b", span(1, 4)), error(1, "b", span(2, 4)))
  report = compare(`x //~ error 1-4 "a"`, [other])
  expect report.findings[0].outcome == :missing and report.unexpected == [other]
}

test "a misplaced diagnostic goes to the nearest marker, and not the first" {
  sample = "x //~ error \"a\"\n\n\ny //~ error \"a\"\n"
  expect outcomes(sample, [error(5, "a")]) == [:missing, :misplaced(error(5, "a"))]
}

const two_unused = """
  a //~ warning "unused variable"
  b //~ warning "unused"
  c
  d
  """

test "a vague marker that has moved gives way to a precise one" {
  (variable, module) = (warning(3, "unused variable n"), warning(4, "unused import os"))
  diagnostics = each([variable, module], [module, variable])
  expect "{compare(two_unused, diagnostics)}" == """
    failed: 0 of 2 markers satisfied
      line 1: misplaced warning "unused variable": it was reported at line 3
      line 2: misplaced warning "unused": it was reported at line 4
    """

  expect rewrite(two_unused, diagnostics).sample == """
    a //~ warning@+2 "unused variable"
    b //~ warning@+2 "unused"
    c
    d
    """
}

test "the closer marker keeps its diagnostic if it has no other" {
  variable = warning(3, "unused variable n")
  expect outcomes(two_unused, [variable]) == [:missing, :misplaced(variable)]
}

test "three markers that have all moved are all misplaced" {
  sample = "p //~ error \"abc\"\nq //~ error \"ab\"\nr //~ error \"a\"\ns\nt\nu"
  moved = [error(4, "abc"), error(5, "ab"), error(6, "a")]
  expect outcomes(sample, moved) == moved.map(got => Outcome.misplaced(got))
  expect rewrite(sample, moved).sample == sample.replace("error", "error@+3")
}

test "a match at any distance comes before a rewording in place" {
  (in_place, far) = (warning(1, "a is never used"), warning(5, "unused import e"))
  report = compare("import a //~ warning \"unused import\"\nb\nc\nd\nimport e", [in_place, far])
  expect report.findings[0].outcome == :misplaced(far) and report.unexpected == [in_place]
}

test "diagnostics that all moved by a line aren't taken for rewordings" {
  sample = "x //~ error \"a\"\ny //~ error \"b\"\n"
  expect outcomes(sample, [error(2, "a"), error(3, "b")])
    == [:misplaced(error(2, "a")), :misplaced(error(3, "b"))]
}

test "a diagnostic that explains a marker isn't tolerated" {
  report = compare(`x //~ warning "a"`, [warning(2, "a")], Options { tolerate_below: :error })
  expect not report.passed() and report.tolerated.is_empty()
  expect report.findings[0].outcome == :misplaced(warning(2, "a"))
}

test "what's tolerated makes no difference to the explanations" (
  marks: List<Mark>,
  said: List<Said>,
) {
  diagnostics = said.map(each => each.diagnostic())
  lenient = compare(sample_with(marks), diagnostics, Options { tolerate_below: :error })
  expect lenient.findings == compare(sample_with(marks), diagnostics).findings
}

test "every diagnostic is accounted for exactly once" (marks: List<Mark>, said: List<Said>) {
  diagnostics = said.map(each => each.diagnostic())
  report = compare(sample_with(marks), diagnostics, Options { tolerate_below: :error })
  listed = report.findings.filter_map(finding => finding.outcome.diagnostic())
    + report.unexpected
    + report.tolerated

  expect report.findings.size == marks.size and listed.size == diagnostics.size
  for one in diagnostics {
    expect listed.count(each => each == one) == diagnostics.count(each => each == one)
  }
}

test "each explanation is true, and none is overlooked" (marks: List<Mark>, said: List<Said>) {
  report = compare(sample_with(marks), said.map(each => each.diagnostic()))
  for finding in report.findings {
    want = finding.expectation
    match finding.outcome {
      :satisfied(got) => expect want.describes(got) and want.is_at(got)
      :misplaced(got) => expect want.describes(got) and not want.is_at(got)
      :reworded(got) => {
        expect want.is_at(got) and want.severity == got.severity and not want.describes(got)
      }
      :missing => for got in report.unexpected {
        expect not want.describes(got) and not (want.is_at(got) and want.severity == got.severity)
      }
    }
  }
}

// The most markers that can each be given a diagnostic with their severity and fragment, found by
// trying every way.
fn most_described(wanted: [Expectation], reported: [Diagnostic]) -> Int {
  want = wanted.first() else return 0
  var most = most_described(wanted[1..], reported)
  for at, got in reported {
    if got.severity == want.severity and got.message.contains(want.fragment) {
      most = max(most, 1 + most_described(wanted[1..], reported[..at] + reported[at + 1..]))
    }
  }

  most
}

test "no pairing of the leftovers has more that are misplaced" (marks: [Mark; 5], said: [Said; 6]) {
  report = compare(sample_with(marks), said.map(each => each.diagnostic()))
  left = report.findings.filter(finding => finding.outcome is not :satisfied(_))
  reported = left.filter_map(finding => finding.outcome.diagnostic()) + report.unexpected
  expect left.count(finding => finding.outcome is :misplaced(_))
    == most_described(left.map(finding => finding.expectation), reported)
}
