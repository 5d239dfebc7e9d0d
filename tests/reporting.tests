import expected { BadMarker, Diagnostic, Mismatch, Options, Report, check, compare }
import ./helpers { error, span, warning }
import ./worlds { Mark, Said, sample_with }

const sample = """
  one    //~ error "fine"
  two    //~ warning 1-3 "moved"
  three  //~ error "old words"
  //~ error@+1 "gone"
  five
  """

test "a report lists each kind of mismatch, in order of line" {
  report = compare(sample, [
    warning(4, "moved", span(2, 2)),
    error(3, "new words"),
    error(1, "fine"),
    warning(1, "stray", span(1, 3)),
  ])

  expect report.mismatches()[0] == :unexpected(warning(1, "stray", span(1, 3)))
  expect "{report}" == """
    failed: 1 of 4 markers satisfied
      line 1:1-3: unexpected warning "stray"
      line 2:1-3: misplaced warning "moved": it was reported at line 4:2
      line 3: reworded error "old words": it now says "new words"
      line 5: missing error "gone" (marker on line 4)
    """
}

test "a report that passed says what it tolerated" {
  options = Options { tolerate_below: :error }
  report = compare(`x //~ error "a"`, [error(1, "a"), warning(1, "b")], options)
  expect report.mismatches().is_empty()
  expect "{report}" == "passed: 1 of 1 marker satisfied, 1 diagnostic tolerated"
}

test "a message can't add lines to a report, or control the terminal" {
  report = compare("x", [error(1, "a\n\u{1b}[2J")])
  expect "{report.mismatches()[0]}" == `line 1: unexpected error "a\x{a}\x{1b}[2J"`
}

test "no kind of mismatch shows a character that's unsafe to print" {
  code = each(0xa, 0xd, 0x7, 0x1b, 0x9b, 0x2028, 0x202e)
  text = "{Char.of(code) else panic("it's a character")}"
  marker = "//~ error \"\\x\{{code.hex(1)}}a\""
  diagnostics = each(List<Diagnostic>(), [error(1, text)], [error(2, text + "a")], [error(2, text)])
  for mismatch in compare("x {marker}", diagnostics).mismatches() {
    expect not "{mismatch}".contains(text)
  }
}

test "every mismatch is listed, by line, with the markers' first" (
  marks: List<Mark>,
  said: List<Said>,
) {
  report = compare(sample_with(marks), said.map(each => each.diagnostic()))
  var listed = List<Mismatch>()
  for line in 0..=5 {
    for finding in report.findings.filter(each => each.expectation.line == line) {
      match finding.outcome {
        :satisfied(_) => {}
        :misplaced(got) => listed.push(:misplaced(finding.expectation, got))
        :reworded(got) => listed.push(:reworded(finding.expectation, got))
        :missing => listed.push(:missing(finding.expectation))
      }
    }

    for got in report.unexpected.filter(each => each.line == line) { listed.push(:unexpected(got)) }
  }

  expect report.mismatches() == listed
  expect "{report}".lines().size == 1 + listed.size
}

test "check fails with the report, or with the bad marker" {
  check(`x //~ error "a"`, [error(1, "a")])
  expect check("x", [error(1, "a")]) fails Report { .. }
  expect check(`x //~ error "a"`, []) fails Report { .. }
  expect check(`x //~ error "a"`, [error(1, "a"), error(1, "a")]) fails Report { .. }
  expect check("x //~ error", []) fails BadMarker { line: 1, mistake: :no_fragment }
}

test "both of a report's counts have commas, and line numbers have none" {
  many = "x //~ error \"e\"\n".repeat(1_500)
  errors = List.filled_by(1_500, at => error(at + 1, "e"))
  expect "{compare(many, errors)}" == "passed: 1,500 of 1,500 markers satisfied"
  expect "{compare(many, errors[..1_499])}" == """
    failed: 1,499 of 1,500 markers satisfied
      line 1500: missing error "e"
    """
}

test "a line above the sample, and columns that run backward, are shown as they are" {
  expect "{compare(`a //~ error@-3 9-2 "x"`, [])}".lines()[1]
    == `  line -2:9-2: missing error "x" (marker on line 1)`
}
