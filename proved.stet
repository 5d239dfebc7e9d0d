// Rules that compare two of the package's calls.
import ./expected {
  Diagnostic, Options, Run, check, check_runs, compare, compare_runs, expectations, rewrite,
  rewrite_runs,
}
import ./src/comparing
import ./src/configurations
import ./src/rules
import ./src/sample as samples

// The order in which the diagnostics arrive makes no difference to the report, or to the new
// sample.
pub proof fn order_is_ignored(sample: Str, a: [Diagnostic], b: [Diagnostic], options: Options) {
  require is_permutation(a, b)
  claim if compare(sample, a, options) returns one {
    if compare(sample, b, options) returns other { one == other }
  }

  claim if rewrite(sample, a, options) returns one {
    if rewrite(sample, b, options) returns other { one.sample == other.sample }
  }

  if expectations(sample, options.style) returns wanted {
    comparing.order_is_ignored(wanted, a, b, options.tolerate_below)
  }
}

// Nor does the order of the runs, or of the diagnostics in each.
pub proof fn order_of_runs_is_ignored(
  sample: Str,
  declared: [Text],
  a: [Run],
  b: [Run],
  options: Options,
) {
  require rules.has_each_run(a, b), rules.has_each_run(b, a)
  claim if compare_runs(sample, declared, a, options) returns one {
    if compare_runs(sample, declared, b, options) returns other { one == other }
  }

  claim if rewrite_runs(sample, declared, a, options) returns one {
    if rewrite_runs(sample, declared, b, options) returns other { one.sample == other.sample }
  }

  if samples.parse(sample, options.style, declared) returns parsed {
    configurations.order_is_ignored(parsed, declared, a, b, options.tolerate_below)
  }
}

// Where new markers go makes no difference to checking.
pub proof fn checking_ignores_beside_code(
  sample: Str,
  diagnostics: [Diagnostic],
  declared: [Text],
  runs: [Run],
  options: Options,
) {
  spec other = Options { ..options, beside_code: not options.beside_code }

  claim (check(sample, diagnostics, options) succeeds)
    == (check(sample, diagnostics, other) succeeds)
  claim if compare(sample, diagnostics, options) returns one {
    if compare(sample, diagnostics, other) returns another { one == another }
  }

  claim (check_runs(sample, declared, runs, options) succeeds)
    == (check_runs(sample, declared, runs, other) succeeds)
  claim if compare_runs(sample, declared, runs, options) returns one {
    if compare_runs(sample, declared, runs, other) returns another { one == another }
  }
}
