// Compares one sample with the runs of several configurations of a checker.
part configurations_proofs

import ./comparing
import ./diagnostic { Diagnostic, Severity }
import ./escaping { quote }
import ./names { is_name }
import ./report { Report }
import ./rules { has_each_configuration, has_each_run, is_good_setup, is_right_report, should_pass }
import ./sample { Sample }

// What the checker reported under the configuration that has this name.
pub data Run { name: Text, diagnostics: List<Diagnostic> }

// A caller's mistake in the names that it declared, or in the runs that it gave.
pub type BadSetup =
  | bad_name(Text)
  | declared_twice(Text)
  | no_run
  | run_twice(Text)
  | undeclared_run(Text)

BadSetup is Shown {
  fn text(self) -> Text {
    match self {
      :bad_name(name) => "{quote(name)} can't name a configuration: use one or more ASCII letters, digits, underscores or dots"
      :declared_twice(name) => "the configuration {quote(name)} is declared twice"
      :no_run => "no run was given"
      :run_twice(name) => "two runs were given for {quote(name)}"
      :undeclared_run(name) => "a run was given for {quote(name)}, which isn't declared"
    }
  }
}

pub fn check_setup(declared: [Text], runs: [Run]) fails BadSetup {
  claim succeeds == is_good_setup(declared, runs)

  for at, name in declared {
    if not is_name(name) { fail :bad_name(name) }
    if declared[..at].has(name) { fail :declared_twice(name) }
  }

  if runs.is_empty() { fail :no_run }

  // They're sorted so that the same mistake is named whatever order the runs come in.
  names = runs.map(run => run.name).sorted()
  for at, name in names {
    if not declared.has(name) { fail :undeclared_run(name) }
    if names[..at].has(name) { fail :run_twice(name) }
  }
}

// One that wasn't run has no report.
pub data Configuration { name: Text, report: Report? }

// It has every declared configuration, in order.
pub data Comparison { configurations: List<Configuration> }

// A sample that has no configurations is rewritten as if it had just one, which needs no name.
pub fn as_comparison(take report: Report) -> Comparison {
  claim result.passed() == (old report).passed()

  Comparison { configurations: [Configuration { name: "", report }] }
}

pub fn Comparison.passed(self) -> Bool {
  @configurations.all(each => each.report is not some(report) or report.passed())
}

// It's none if no run had that name.
pub fn Comparison.report(self, name: Str) -> Report? {
  (try @configurations.first_where(each => each.name == name)).report
}

Comparison is Shown {
  fn text(self) -> Text {
    @configurations
      .map(each => {
        if each.report is some(report) { "{each.name}: {report}" } else { "{each.name}: not run" }
      })
      .join("\n")
  }
}

pub fn compare(
  sample: Sample,
  declared: [Text],
  runs: [Run],
  tolerate_below: Severity,
) -> Comparison {
  proved require runs.all(run => declared.has(run.name)), runs.all_distinct(run => run.name)
  claim has_each_configuration(result, declared, runs)
  claim every each in result.configurations {
    every run in runs {
      if run.name == each.name { has_report_of(each, sample, run, tolerate_below) }
    }
  }

  claim every run in runs {
    result.report(run.name) is some(report)
      and is_right_report(report, sample.expectations_of(run.name), run.diagnostics, tolerate_below)
  }

  claim result.passed() == every run in runs {
    should_pass(sample.expectations_of(run.name), run.diagnostics, tolerate_below)
  }

  var configurations = List<Configuration>()
  for name in declared {
    invariant every each in configurations {
      every run in runs {
        if run.name == each.name {
          has_report_of(each, sample, run, tolerate_below)
            and each.report is some(report)
            and is_right_report(
              report,
              sample.expectations_of(run.name),
              run.diagnostics,
              tolerate_below,
            )
        }
      }
    }

    report = runs
      .first_where(run => run.name == name)
      .map(run => comparing.compare(sample.expectations_of(name), run.diagnostics, tolerate_below))

    configurations.push(Configuration { name, report })
  }

  Comparison { configurations }
}
