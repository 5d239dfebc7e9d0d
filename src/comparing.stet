// Sorts expectations and diagnostics into a report.
part comparing_proofs

import ./diagnostic { Diagnostic, Expectation, Severity }
import ./fit { Fit }
import ./pairing { is_one_to_one, is_pairing, pair, paired }
import ./report { Finding, Report }
import ./rules {
  could_be_misplaced, has_a_marker_per_error, has_each_diagnostic, has_each_marker, is_borne_out,
  is_complete, is_possible, is_tolerated, misplaces_most, satisfies_most, should_pass, times_listed,
  tolerates_just,
}

pub fn compare(
  expectations: [Expectation],
  diagnostics: [Diagnostic],
  tolerate_below: Severity,
) -> Report {
  spec ordered = in_order(diagnostics)
  spec partners = pair(expectations, ordered, :satisfied)

  // The report has just the pairs that `pair` found, so its claims hold of the report too.
  claim shows_pairs(result.findings, expectations, ordered, partners)
  claim result.passed()
    == (partners.all(partner => partner is not none) and every at in 0..ordered.size {
      partners.has(some(at)) or is_tolerated(ordered[at], tolerate_below)
    })

  claim has_each_marker(result, expectations)
  claim has_each_diagnostic(result, diagnostics)
  claim tolerates_just(result, tolerate_below)
  claim satisfies_most(result, expectations, diagnostics)
  claim misplaces_most(result, diagnostics)
  claim result.passed() == should_pass(expectations, diagnostics, tolerate_below) by {
    passes_when_it_should(result, expectations, diagnostics, tolerate_below)
  }

  var report = match_up(expectations, in_order(diagnostics))
  spec matched = report

  // The other way around, diagnostics that had all moved by a line would look like rewordings of
  // their neighbors.
  explain(edit report, :misplaced)
  explain(edit report, :reworded)

  report.tolerated = report.unexpected.filter(each => is_milder(each, tolerate_below))
  report.unexpected.retain(each => not is_milder(each, tolerate_below))
  proof none_satisfies_more(report, expectations, diagnostics, ordered, partners)
  proof none_misplaces_more(matched, report, diagnostics)
  report
}

fn is_milder(diagnostic: Diagnostic, tolerate_below: Severity) -> Bool {
  claim result == is_tolerated(diagnostic, tolerate_below)

  Int(diagnostic.severity) < Int(tolerate_below)
}

// Nothing that follows can tell what order the diagnostics came in.
fn in_order(diagnostics: [Diagnostic]) -> List<Diagnostic> {
  claim is_permutation(result, diagnostics)

  diagnostics.sorted_by(each => each.sort_key())
}

fn match_up(expectations: [Expectation], diagnostics: [Diagnostic]) -> Report {
  spec found = pair(expectations, diagnostics, :satisfied)

  claim shows_pairs(result.findings, expectations, diagnostics, found)
  claim result.findings.all(finding => finding.outcome is :satisfied(_) | :missing)
  claim result.unexpected == unpaired(diagnostics, found)
  claim result.tolerated.is_empty() and has_each_diagnostic(result, diagnostics)

  partners = pair(expectations, diagnostics, :satisfied)
  findings = List.filled_by(expectations.size, at => Finding {
    expectation: expectations[at],
    outcome: if partners[at] is some(taken) { :satisfied(diagnostics[taken]) } else { :missing },
  })

  Report { findings, unexpected: unpaired(diagnostics, partners) }
}

// Pairs markers that are still missing with diagnostics that are still unexpected.
fn explain(edit report: Report, fit: Fit) {
  claim only_explains(old report.findings, report.findings, fit)
  claim if (old report.findings).all(finding => finding.outcome is :satisfied(_)) {
    report.unexpected == old report.unexpected
  }

  claim if (old report.findings).all(finding => is_borne_out(finding)) {
    report.findings.all(finding => is_borne_out(finding))
  }

  claim report.tolerated == old report.tolerated
  claim every got: Diagnostic { times_listed(report, got) == times_listed(old report, got) }
  claim count_paired_by(:misplaced, report.findings)
    >= count_paired_by(:misplaced, old report.findings)
  claim explains_at_most(old report, fit, count_paired_by(fit, report.findings))

  var missing = List<Size>()
  for at, finding in report.findings {
    // Only missing markers are listed. Without this, the proof takes a long search.
    invariant every each in missing { each < at and report.findings[each].outcome is :missing }

    if finding.outcome is :missing { missing.push(at) }
  }

  if missing.is_empty() or report.unexpected.is_empty() { return }

  expectations = missing.map(at => report.findings[at].expectation)
  partners = pair(expectations, report.unexpected, fit)
  proof none_explains_more(report, fit, missing, expectations, partners)

  for index, at in missing {
    invariant count_paired_by(fit, report.findings)
      == count_paired_by(fit, old report.findings)
        + partners[..index].count(partner => partner is not none)

    // Each new outcome is true, since its pair is one that the fit accepts.
    invariant if (old report.findings).all(finding => is_borne_out(finding)) {
      report.findings.all(finding => is_borne_out(finding))
    }

    invariant every later in index..missing.size {
      report.findings[missing[later]].outcome is :missing
    }

    invariant every got: Diagnostic {
      times_listed(report, got)
        == times_listed(old report, got) + times_taken(report.unexpected, partners[..index], got)
    }

    taken = partners[index] else continue
    report.findings[at].outcome = fit.outcome(report.unexpected[taken])
  }

  report.unexpected = unpaired(report.unexpected, partners)
}

fn unpaired(diagnostics: [Diagnostic], partners: [Size?]) -> List<Diagnostic> {
  claim every at in 0..diagnostics.size { partners.has(some(at)) or result.has(diagnostics[at]) }
  claim every left in result {
    any at in 0..diagnostics.size { diagnostics[at] == left and not partners.has(some(at)) }
  }

  claim if is_one_to_one(partners, diagnostics.size) {
    every got: Diagnostic {
      result.count_of(got) + times_taken(diagnostics, partners, got) == diagnostics.count_of(got)
    }
  }

  var is_taken = List.filled(diagnostics.size, false), rest = List<Diagnostic>()
  for index, partner in partners {
    invariant every at in 0..diagnostics.size { is_taken[at] == partners[..index].has(some(at)) }

    if partner is some(taken) { is_taken[taken] = true }
  }

  for at, diagnostic in diagnostics {
    invariant if is_one_to_one(partners, diagnostics.size) {
      every got: Diagnostic {
        rest.count_of(got) + times_taken(diagnostics[..at], partners, got)
          == diagnostics[..at].count_of(got)
      }
    }

    proof if is_one_to_one(partners, diagnostics.size) {
      each_is_taken_once(diagnostics, partners, at)
    }

    if not is_taken[at] { rest.push(diagnostic) }
  }

  rest
}

// There's a finding for each expectation, which is satisfied by its partner, if it has one.
spec fn shows_pairs(
  findings: [Finding],
  expectations: [Expectation],
  diagnostics: [Diagnostic],
  partners: [Size?],
) -> Bool {
  findings.size == expectations.size
    and partners.size == expectations.size
    and every at in 0..findings.size {
      findings[at].expectation == expectations[at]
        and if partners[at] is some(taken) {
          taken < diagnostics.size and findings[at].outcome == :satisfied(diagnostics[taken])
        } else {
          findings[at].outcome is not :satisfied(_)
        }
    }
}

// Only missing markers have changed, and only by being paired in this way.
spec fn only_explains(before: [Finding], after: [Finding], fit: Fit) -> Bool {
  after.size == before.size and every at in 0..before.size {
    after[at].expectation == before[at].expectation
      and (after[at].outcome == before[at].outcome
        or (before[at].outcome is :missing and is_paired_by(fit, after[at])))
  }
}

// Only the outcomes of markers that aren't satisfied have changed, and they still aren't.
spec fn keeps_pairs(before: [Finding], after: [Finding]) -> Bool {
  after.size == before.size and every at in 0..before.size {
    after[at].expectation == before[at].expectation
      and if before[at].outcome is :satisfied(_) {
        after[at].outcome == before[at].outcome
      } else {
        after[at].outcome is not :satisfied(_)
      }
  }
}

// The order in which the diagnostics arrive makes no difference to the report.
pub proof fn order_is_ignored(
  expectations: [Expectation],
  a: [Diagnostic],
  b: [Diagnostic],
  tolerate_below: Severity,
) {
  require is_permutation(a, b)
  claim if compare(expectations, a, tolerate_below) returns one {
    if compare(expectations, b, tolerate_below) returns other { one == other }
  }

  prove in_order(a) == in_order(b)
}
