// Sorts expectations and diagnostics into a report.
import ./diagnostic { Diagnostic, Expectation, Severity }
import ./nearest { pair_nearest }
import ./pairing { pair }
import ./report { Finding, Report }

pub fn compare(
  expectations: [Expectation],
  diagnostics: [Diagnostic],
  tolerate_below: Severity,
) -> Report {
  var report = match_up(expectations, in_order(diagnostics))

  // The other way around, diagnostics that had all moved by a line would look like rewordings of
  // their neighbors.
  explain(edit report, :misplaced)
  explain(edit report, :reworded)

  report.tolerated = report.unexpected.filter(each => is_tolerated(each, tolerate_below))
  report.unexpected.retain(each => not is_tolerated(each, tolerate_below))
  report
}

fn is_tolerated(diagnostic: Diagnostic, tolerate_below: Severity) -> Bool {
  claim if diagnostic.severity == :error { not result }

  Int(diagnostic.severity) < Int(tolerate_below)
}

// The key has every field, so nothing that follows can tell what order the diagnostics came in.
fn in_order(diagnostics: [Diagnostic]) -> List<Diagnostic> {
  diagnostics.sorted_by(
    each => (
      each.line,
      each.columns?.start else -1,
      each.columns?.end else -1,
      -Int(each.severity),
      each.message[..],
    )
  )
}

fn match_up(expectations: [Expectation], diagnostics: [Diagnostic]) -> Report {
  partners = pair(expectations, diagnostics, :satisfied)
  findings = List.filled_by(expectations.size, at => Finding {
    expectation: expectations[at],
    outcome: if partners[at] is some(taken) { :satisfied(diagnostics[taken]) } else { :missing },
  })

  Report { findings, unexpected: unpaired(diagnostics, partners) }
}

type Explanation = misplaced | reworded

// Pairs markers that are still missing with diagnostics that are still unexpected.
fn explain(edit report: Report, explanation: Explanation) {
  var missing = List<Size>()
  for at, finding in report.findings {
    if finding.outcome is :missing { missing.push(at) }
  }

  if missing.is_empty() { return }

  expectations = missing.map(at => report.findings[at].expectation)
  partners = match explanation {
    :misplaced => pair_nearest(expectations, report.unexpected)
    :reworded => pair(expectations, report.unexpected, :reworded)
  }

  for index, at in missing {
    taken = partners[index] else continue
    report.findings[at].outcome = match explanation {
      :misplaced => :misplaced(report.unexpected[taken])
      :reworded => :reworded(report.unexpected[taken])
    }
  }

  report.unexpected = unpaired(report.unexpected, partners)
}

fn unpaired(diagnostics: [Diagnostic], partners: [Size?]) -> List<Diagnostic> {
  var is_taken = List.filled(diagnostics.size, false), rest = List<Diagnostic>()
  for partner in partners {
    if partner is some(taken) { is_taken[taken] = true }
  }

  for at, diagnostic in diagnostics {
    if not is_taken[at] { rest.push(diagnostic) }
  }

  rest
}
