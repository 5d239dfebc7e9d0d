// The lemma that takes what's proved of one report's order over to a comparison.
part of configurations

spec fn has_report_of(
  configuration: Configuration,
  sample: Sample,
  run: Run,
  tolerate_below: Severity,
) -> Bool {
  sample.expectations_of(run.name) returns _
    and comparing.compare(
      sample.expectations_of(run.name),
      run.diagnostics,
      tolerate_below,
    ) returns _
    and configuration.report
      == some(comparing.compare(sample.expectations_of(run.name), run.diagnostics, tolerate_below))
}

pub proof fn order_is_ignored(
  sample: Sample,
  declared: [Text],
  a: [Run],
  b: [Run],
  tolerate_below: Severity,
) {
  require has_each_run(a, b), has_each_run(b, a)
  claim if is_good_setup(declared, a) and is_good_setup(declared, b) {
    if compare(sample, declared, a, tolerate_below) returns one {
      if compare(sample, declared, b, tolerate_below) returns other { one == other }
    }
  }

  if is_good_setup(declared, a)
      and is_good_setup(declared, b)
      and compare(sample, declared, a, tolerate_below) returns one
      and compare(sample, declared, b, tolerate_below) returns other {
    prove every at, name in declared { one.configurations[at] == other.configurations[at] } by {
      if a.find_where(run => run.name == name) is some(first)
          and b.find_where(run => run.name == name) is some(second) {
        comparing.order_is_ignored(
          sample.expectations_of(name),
          a[first].diagnostics,
          b[second].diagnostics,
          tolerate_below,
        )
      }
    }
  }
}
