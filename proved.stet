// Rules that compare two of the package's calls.
import ./expected { Diagnostic, Options, compare, expectations, rewrite }
import ./src/comparing

// The order in which the diagnostics arrive makes no difference to the report, or to the new
// sample.
pub proof fn order_is_ignored(sample: Str, a: [Diagnostic], b: [Diagnostic], options: Options) {
  require is_permutation(a, b)
  claim if compare(sample, a, options) returns one {
    if compare(sample, b, options) returns other { one == other }
  }

  claim if rewrite(sample, a, options) returns one {
    if rewrite(sample, b, options) returns other { one.sample == other.sample }
  }

  if expectations(sample, options.style) returns wanted {
    comparing.order_is_ignored(wanted, a, b, options.tolerate_below)
  }
}
