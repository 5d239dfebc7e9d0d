// The terms in which a comparison's claims are stated. They're about the caller's own diagnostics,
// in any order, and say nothing of how a report is worked out.
import ./configurations { Comparison, Run }
import ./diagnostic { Diagnostic, Expectation, Severity }
import ./names { is_name }
import ./report { Finding, Report }

// There's a finding for each marker, in order, and its diagnostic agrees with it as far as it says.
pub spec fn has_each_marker(report: Report, expectations: [Expectation]) -> Bool {
  report.findings.size == expectations.size and every at, finding in report.findings {
    finding.expectation == expectations[at] and is_borne_out(finding)
  }
}

pub spec fn is_borne_out(finding: Finding) -> Bool {
  wanted = finding.expectation
  match finding.outcome {
    :satisfied(got) => wanted.is_satisfied_by(got)
    :misplaced(got) => wanted.severity == got.severity and got.message.contains(wanted.fragment)
    :reworded(got) => wanted.severity == got.severity
      and wanted.line == got.line
      and (wanted.columns is none or wanted.columns == got.columns)
    :missing => true
  }
}

// No diagnostic is lost, made up or used twice.
pub spec fn has_each_diagnostic(report: Report, diagnostics: [Diagnostic]) -> Bool {
  every got: Diagnostic { times_listed(report, got) == diagnostics.count_of(got) }
}

pub spec fn times_listed(report: Report, got: Diagnostic) -> Int {
  report.findings.count(finding => finding.outcome.diagnostic() == some(got))
    + report.unexpected.count_of(got)
    + report.tolerated.count_of(got)
}

pub spec fn is_tolerated(diagnostic: Diagnostic, tolerate_below: Severity) -> Bool {
  claim if diagnostic.severity == :error { not result }

  match tolerate_below {
    :hint => false
    :note => diagnostic.severity is :hint
    :info => diagnostic.severity is :hint | :note
    :warning => diagnostic.severity is :hint | :note | :info
    :error => diagnostic.severity is not :error
  }
}

// Of the diagnostics that no marker has, just those that the caller chose are tolerated.
pub spec fn tolerates_just(report: Report, tolerate_below: Severity) -> Bool {
  report.tolerated.all(got => is_tolerated(got, tolerate_below))
    and report.unexpected.all(got => not is_tolerated(got, tolerate_below))
}

// `chosen` gives some of the markers a diagnostic that satisfies them, and doesn't use any
// diagnostic more often than it was reported.
pub spec fn is_possible(
  chosen: [Diagnostic?],
  expectations: [Expectation],
  diagnostics: [Diagnostic],
) -> Bool {
  chosen.size == expectations.size
    and (every at, choice in chosen {
      if choice is some(got) { expectations[at].is_satisfied_by(got) }
    })
    and every got: Diagnostic { chosen.count_of(some(got)) <= diagnostics.count_of(got) }
}

// No way of pairing satisfies more markers than the report does.
pub spec fn satisfies_most(
  report: Report,
  expectations: [Expectation],
  diagnostics: [Diagnostic],
) -> Bool {
  every chosen: List<Diagnostic?> {
    if is_possible(chosen, expectations, diagnostics) {
      chosen.count(choice => choice is not none)
        <= report.findings.count(finding => finding.outcome is :satisfied(_))
    }
  }
}

// `chosen` gives some of the markers that the report doesn't satisfy a diagnostic with their
// severity and fragment, and doesn't use any diagnostic more often than it's left over.
pub spec fn could_be_misplaced(
  chosen: [Diagnostic?],
  report: Report,
  diagnostics: [Diagnostic],
) -> Bool {
  chosen.size == report.findings.size
    and (every at, finding in report.findings {
      if chosen[at] is some(got) {
        finding.outcome is not :satisfied(_)
          and finding.expectation.severity == got.severity
          and got.message.contains(finding.expectation.fragment)
      }
    })
    and every got: Diagnostic {
      chosen.count_of(some(got))
          + report.findings.count(finding => finding.outcome == :satisfied(got))
        <= diagnostics.count_of(got)
    }
}

// No way of pairing the leftovers has more misplaced markers than the report does.
pub spec fn misplaces_most(report: Report, diagnostics: [Diagnostic]) -> Bool {
  every chosen: List<Diagnostic?> {
    if could_be_misplaced(chosen, report, diagnostics) {
      chosen.count(choice => choice is not none)
        <= report.findings.count(finding => finding.outcome is :misplaced(_))
    }
  }
}

// Every marker can be given a diagnostic of its own, so that only tolerated ones are left over.
pub spec fn should_pass(
  expectations: [Expectation],
  diagnostics: [Diagnostic],
  tolerate_below: Severity,
) -> Bool {
  any chosen: List<Diagnostic?> {
    is_possible(chosen, expectations, diagnostics)
      and is_complete(chosen, diagnostics, tolerate_below)
  }
}

pub spec fn is_complete(
  chosen: [Diagnostic?],
  diagnostics: [Diagnostic],
  tolerate_below: Severity,
) -> Bool {
  chosen.all(choice => choice is not none) and every got: Diagnostic {
    is_tolerated(got, tolerate_below) or chosen.count_of(some(got)) == diagnostics.count_of(got)
  }
}

// Whatever is tolerated, errors and their markers are equal in number, so that an error that's
// reported once too often can't hide behind another's marker.
pub spec fn has_a_marker_per_error(expectations: [Expectation], diagnostics: [Diagnostic]) -> Bool {
  diagnostics.count(got => got.severity == :error)
      == expectations.count(wanted => wanted.severity == :error)
    and every got: Diagnostic {
      if got.severity == :error {
        diagnostics.count_of(got) <= expectations.count(wanted => wanted.is_satisfied_by(got))
      }
    }
}

// The declared names are good and differ, and there are runs for one or more of them, one for each.
pub spec fn is_good_setup(declared: [Text], runs: [Run]) -> Bool {
  declared.all(name => is_name(name))
    and declared.all_distinct(name => name)
    and not runs.is_empty()
    and runs.all(run => declared.has(run.name))
    and runs.all_distinct(run => run.name)
}

// The comparison has each declared configuration, in order, and a report for just those that were
// run.
pub spec fn has_each_configuration(comparison: Comparison, declared: [Text], runs: [Run]) -> Bool {
  comparison.configurations.size == declared.size and every at, each in comparison.configurations {
    each.name == declared[at]
      and (each.report is not none) == runs.any(run => run.name == each.name)
  }
}

// All that's claimed of one report.
pub spec fn is_right_report(
  report: Report,
  expectations: [Expectation],
  diagnostics: [Diagnostic],
  tolerate_below: Severity,
) -> Bool {
  has_each_marker(report, expectations)
    and has_each_diagnostic(report, diagnostics)
    and satisfies_most(report, expectations, diagnostics)
    and misplaces_most(report, diagnostics)
    and tolerates_just(report, tolerate_below)
    and report.passed() == should_pass(expectations, diagnostics, tolerate_below)
}

// Each of the other runs is among these, with its diagnostics in any order.
pub spec fn has_each_run(runs: [Run], others: [Run]) -> Bool {
  every other in others {
    any run in runs {
      run.name == other.name and is_permutation(run.diagnostics, other.diagnostics)
    }
  }
}
