// Reads expected diagnostics from comments in a sample text, pairs them with what a checker really
// reported, and can rewrite the comments to match.

pub module

import ./src/comparing
import ./src/configurations
import ./src/diagnostic
import ./src/mistake
import ./src/report
import ./src/rewriting
import ./src/rows
import ./src/rules
import ./src/sample as samples
import ./src/style as styles

pub type Severity = diagnostic.Severity
pub type Columns = diagnostic.Columns
pub type Diagnostic = diagnostic.Diagnostic
pub type Expectation = diagnostic.Expectation

pub type Style = styles.Style
pub type Mistake = mistake.Mistake
pub type BadMarker = mistake.BadMarker

pub type Report = report.Report
pub type Finding = report.Finding
pub type Outcome = report.Outcome
pub type Mismatch = report.Mismatch
pub type Rewritten = rewriting.Rewritten

pub type Run = configurations.Run
pub type BadSetup = configurations.BadSetup
pub type Comparison = configurations.Comparison
pub type Configuration = configurations.Configuration
pub type RewrittenRuns = rewriting.RewrittenRuns

// An unexpected diagnostic that's milder than `tolerate_below` doesn't fail the check, and isn't
// given a marker by a rewrite. Since an error is the most severe, it's never tolerated.
//
// With `beside_code`, a rewrite puts a new marker at the end of its diagnostic's line where it can,
// and not on a line of its own. Checking ignores it.
pub data Options {
  style: Style = Style {},
  tolerate_below: Severity = :hint,
  beside_code: Bool = false,
}

// Fails with a Report of what's wrong, unless the diagnostics are the ones that the sample expects.
pub fn check(sample: Str, diagnostics: [Diagnostic], options: Options = Options {})
    fails BadMarker | Report {
  claim if expectations(sample, options.style) returns wanted {
    if rules.should_pass(wanted, diagnostics, options.tolerate_below) {
      succeeds
    } else {
      fails Report
    }
  } else {
    fails BadMarker
  }

  claim if fails Report(failure) { failure == compare(sample, diagnostics, options) }

  // Whatever the options, no error is overlooked.
  claim if succeeds {
    rules.has_a_marker_per_error(expectations(sample, options.style), diagnostics)
  } by {
    comparing.no_error_shares_a_marker(
      expectations(sample, options.style),
      diagnostics,
      options.tolerate_below,
    )
  }

  found = compare(sample, diagnostics, options)
  if not found.passed() { fail found }
}

// Like `check`, but it returns the report whether or not it passed.
pub fn compare(sample: Str, diagnostics: [Diagnostic], options: Options = Options {}) -> Report
    fails BadMarker {
  claim if expectations(sample, options.style) returns wanted {
    succeeds
      and rules.has_each_marker(result, wanted)
      and rules.has_each_diagnostic(result, diagnostics)
      and rules.satisfies_most(result, wanted, diagnostics)
      and rules.tolerates_just(result, options.tolerate_below)
      and result.passed() == rules.should_pass(wanted, diagnostics, options.tolerate_below)
  } else {
    fails
  }

  claim if succeeds { rules.misplaces_most(result, diagnostics) }

  comparing.compare(expectations(sample, options.style), diagnostics, options.tolerate_below)
}

// Returns the sample with its markers corrected, removed and added so that it passes, and the
// diagnostics with the lines that they have in it.
pub fn rewrite(sample: Str, diagnostics: [Diagnostic], options: Options = Options {}) -> Rewritten
    fails BadMarker {
  claim if expectations(sample, options.style) succeeds { succeeds } else { fails }
  claim if succeeds {
    rows.differ_only_in_markers(sample, result.sample, options.style)
  }

  claim if succeeds {
    rows.diagnostics_follow(sample, diagnostics, result.sample, result.diagnostics, options.style)
  }

  claim if succeeds { check(result.sample, result.diagnostics, options) succeeds }
  claim if check(sample, diagnostics, options) succeeds {
    succeeds and result.sample == sample and result.diagnostics == diagnostics
  }

  parsed = samples.parse(sample, options.style)
  report = comparing.compare(parsed.expectations(), diagnostics, options.tolerate_below)
  found = configurations.as_comparison(report)
  draft = rewriting.rewrite(sample, parsed, found, options.style, options.beside_code)
  rewritten = Rewritten { diagnostics: draft.moved(diagnostics), sample: draft.sample }

  // The caller will save this over their file, so it's read back first, as their next run would.
  check(rewritten.sample, rewritten.diagnostics, options) catch _ {
    panic("the rewritten sample doesn't pass")
  }

  rewritten
}

// Returns what the sample's markers expect, in the order in which they're written.
pub fn expectations(sample: Str, style: Style = Style {}) -> List<Expectation> fails BadMarker {
  // No marker is skipped: what's left of a line without its markers has no opening text.
  claim if succeeds {
    samples.parse(sample, style) returns parsed
      and parsed.is_reading_of(sample, style)
      and result == parsed.lines.flat_map(line => line.markers.map(each => each.expectation))
  }

  samples.parse(sample, style).expectations()
}

// Like `check`, for a checker that has several configurations. `declared` has all of their names,
// and `runs` has the diagnostics of one or more. It fails with the Comparison unless every run
// passes.
pub fn check_runs(sample: Str, declared: [Text], runs: [Run], options: Options = Options {})
    fails BadSetup | BadMarker | Comparison {
  claim if not rules.is_good_setup(declared, runs) {
    fails BadSetup
  } else if samples.parse(sample, options.style, declared) returns parsed {
    if every run in runs {
      rules.should_pass(parsed.expectations_of(run.name), run.diagnostics, options.tolerate_below)
    } {
      succeeds
    } else {
      fails Comparison
    }
  } else {
    fails BadMarker
  }

  claim if fails Comparison(failure) { failure == compare_runs(sample, declared, runs, options) }

  found = compare_runs(sample, declared, runs, options)
  if not found.passed() { fail found }
}

// Like `check_runs`, but it returns the comparison whether or not it passed.
pub fn compare_runs(
  sample: Str,
  declared: [Text],
  runs: [Run],
  options: Options = Options {},
) -> Comparison fails BadSetup | BadMarker {
  claim if not rules.is_good_setup(declared, runs) {
    fails BadSetup
  } else if samples.parse(sample, options.style, declared) returns parsed {
    succeeds and rules.has_each_configuration(result, declared, runs) and every run in runs {
      result.report(run.name) is some(report)
        and rules.is_right_report(
          report,
          parsed.expectations_of(run.name),
          run.diagnostics,
          options.tolerate_below,
        )
    }
  } else {
    fails BadMarker
  }

  configurations.check_setup(declared, runs)
  parsed = samples.parse(sample, options.style, declared)
  configurations.compare(parsed, declared, runs, options.tolerate_below)
}

// Like `rewrite`, for all of the runs at once. What the other configurations expect doesn't change.
pub fn rewrite_runs(
  sample: Str,
  declared: [Text],
  runs: [Run],
  options: Options = Options {},
) -> RewrittenRuns fails BadSetup | BadMarker {
  claim if not rules.is_good_setup(declared, runs) {
    fails BadSetup
  } else if samples.parse(sample, options.style, declared) succeeds {
    succeeds
  } else {
    fails BadMarker
  }

  claim if succeeds {
    rows.differ_only_in_markers(sample, result.sample, options.style)
  }

  claim if succeeds {
    result.runs.size == runs.size and every at, run in runs {
      result.runs[at].name == run.name
        and rows.diagnostics_follow(
          sample,
          run.diagnostics,
          result.sample,
          result.runs[at].diagnostics,
          options.style,
        )
    }
  }

  claim if succeeds {
    check_runs(result.sample, declared, result.runs, options) succeeds
  }

  claim if check_runs(sample, declared, runs, options) succeeds {
    succeeds and result.sample == sample and result.runs == runs
  }

  claim if succeeds {
    samples.parse(sample, options.style, declared) returns before
      and samples.parse(result.sample, options.style, declared) returns after
      and every name in declared {
        runs.any(run => run.name == name)
          or rows.expectations_follow(
            sample,
            before.expectations_of(name),
            result.sample,
            after.expectations_of(name),
            options.style,
          )
      }
  }

  configurations.check_setup(declared, runs)
  parsed = samples.parse(sample, options.style, declared)
  found = configurations.compare(parsed, declared, runs, options.tolerate_below)
  draft = rewriting.rewrite(sample, parsed, found, options.style, options.beside_code)
  moved = runs.map(run => Run { name: run.name, diagnostics: draft.moved(run.diagnostics) })

  // As in `rewrite`, it's read back first. That matters most for the configurations that weren't
  // run, since the caller may have no way to try them.
  reread = samples.parse(draft.sample, options.style, declared) catch _ {
    panic("the rewritten sample can't be read")
  }

  if not configurations.compare(reread, declared, moved, options.tolerate_below).passed() {
    panic("the rewritten sample doesn't pass")
  }

  not_run = declared.filter(name => not runs.any(run => run.name == name))
  if not not_run.all(
    name => draft.has_kept(parsed.expectations_of(name), reread.expectations_of(name))
  ) {
    panic("the rewritten sample changes a configuration that wasn't run")
  }

  RewrittenRuns { sample: draft.sample, runs: moved }
}
