// Checking one sample against the runs of several configurations.
import expected {
  BadMarker, BadSetup, Comparison, Mistake, Options, Run, check_runs, compare, compare_runs,
  rewrite_runs,
}
import ./helpers { both, error, lax, strict, warning }

const sample = """
  var a //~ warning "use let"
  eval(x) //~ [strict] error "eval"
  """

const use_let = warning(1, "use let here")
const unsafe = error(2, "eval is unsafe")

test "each run is compared with the markers that apply to it, and printed in declared order" {
  runs = [strict([use_let, unsafe]), lax([use_let])]
  check_runs(sample, both, runs)
  expect "{compare_runs(sample, both, runs)}" == """
    lax: passed: 1 of 1 marker satisfied
    strict: passed: 2 of 2 markers satisfied
    """
}

test "a configuration that wasn't run has no report, and doesn't fail the check" {
  runs = [strict([use_let, unsafe])]
  check_runs(sample, both, runs)
  comparison = compare_runs(sample, both, runs)
  expect "{comparison}" == "lax: not run\nstrict: passed: 2 of 2 markers satisfied"
  expect comparison.report(each("lax", "old")) is none
  expect comparison.report("strict") == compare(sample.replace("[strict]", ""), [use_let, unsafe])
}

test "one run that fails fails the check" {
  runs = [lax([use_let, unsafe]), strict([use_let, unsafe])]
  expect check_runs(sample, both, runs) fails Comparison(failure) and "{failure}" == """
    lax: failed: 1 of 1 marker satisfied
      line 2: unexpected error "eval is unsafe"
    strict: passed: 2 of 2 markers satisfied
    """
}

test "a run with no diagnostics is still a run" {
  expect check_runs(`a //~ error "x"`, both, [lax([])]) fails Comparison(_)
}

test "the runs share the style and the tolerance" {
  options = Options { style: expected.Style { open: "#~" }, tolerate_below: :error }
  runs = [lax([warning(1, "w")]), strict([error(1, "x"), warning(1, "v")])]
  check_runs(`a #~ [strict] error "x"`, both, runs, options)
}

test "a bad list is refused, whichever configurations were run" {
  (line, mistake) = each(
    (`a //~ [strcit] error "x"`, Mistake.undeclared_name),
    (`a //~ [Lax] error "x"`, Mistake.undeclared_name),
    (`a //~ [] error "x"`, Mistake.bad_list),
    (`a //~ [lax,] error "x"`, Mistake.bad_list),
    (`a //~ [lax,lax] error "x"`, Mistake.repeated_name),
    (`a //~ [lax error "x"`, Mistake.bad_list),
    (`a //~ error [lax] "x"`, Mistake.no_fragment),
    (`a // ~ [strict] error "x"`, Mistake.near_miss),
    (`a //~ [strict] eror "x"`, Mistake.bad_severity),
  )

  wanted = BadMarker { line: 2, mistake }
  runs = each(List.filled(1, lax([])), [lax([]), strict([])])
  expect check_runs("ok\n{line}", both, runs) fails BadMarker(bad) and bad == wanted
  expect compare_runs("ok\n{line}", both, runs) fails BadMarker(bad) and bad == wanted
  expect rewrite_runs("ok\n{line}", both, runs) fails BadMarker(bad) and bad == wanted
}

expect check_runs("ok\na // ~ [1, 2] items", both, [lax([])]) succeeds

fn run_of(name: Str) -> Run { Run { name, diagnostics: [] } }

fn expect_bad_setup(declared: [Text], runs: [Run], wanted: BadSetup, message: Str) {
  expect check_runs("//~ oops", declared, runs) fails BadSetup(bad) and bad == wanted
  expect compare_runs("//~ oops", declared, runs) fails BadSetup(bad) and bad == wanted
  expect rewrite_runs("//~ oops", declared, runs) fails BadSetup(bad) and bad == wanted
  expect "{wanted}".starts_with(message)
}

test "a mistake in the declared names is named, before any bad marker" {
  expect_bad_setup(
    ["lax", "strict", "lax"],
    [lax([])],
    :declared_twice("lax"),
    `the configuration "lax" is declared twice`,
  )

  name = each("no strict", "", "a,b", "a-b", "é")
  expect_bad_setup(["lax", name], [lax([])], :bad_name(name), "\"{name}\" can't name a")
}

test "a mistake in the runs is named, before any bad marker" {
  expect_bad_setup(both, [], :no_run, "no run was given")
  expect_bad_setup([], [], :no_run, "no run was given")
  twice = [lax([]), strict([]), lax([error(1, "x")])]
  expect_bad_setup(both, twice, :run_twice("lax"), `two runs were given for "lax"`)
  expect_bad_setup(both, [run_of("old")], :undeclared_run("old"), `a run was given for "old"`)
  expect_bad_setup([], [lax([])], :undeclared_run("lax"), `a run was given for "lax"`)
}

test "the same mistake is named whatever order the runs come in" {
  runs = [strict([]), strict([]), run_of("old"), run_of("Lax")]
  expect_bad_setup(both, each(runs.reversed(), runs[..]), :undeclared_run("Lax"), "a run")
}

test "a name that a mistake quotes is escaped" {
  expect check_runs("a", ["\u{feff}lax"], [lax([])]) fails BadSetup(bad)
    and "{bad}"
      == `"\x{feff}lax" can't name a configuration: use one or more ASCII letters, digits, underscores or dots`
  expect check_runs("a", both, [run_of("a\"\nb")]) fails BadSetup(bad)
    and "{bad}" == `a run was given for "a\"\x{a}b", which isn't declared`
}

test "a list with both an undeclared name and a repeated one is refused for the undeclared one" {
  line = each(`a //~ [old,old] error "x"`, `a //~ [lax,lax,old] error "x"`)
  expect check_runs(line, both, [lax([])]) fails BadMarker(bad)
    and "{bad}" == "line 1: bad marker: the list names a configuration that wasn't declared"
}

test "a marker for only some configurations can name any line up to 2^57" {
  check_runs(`a //~ [lax] error@+144115188075855871 "x"`, both, [strict([])])
  expect check_runs(`a //~ [lax] error@+144115188075855872 "x"`, both, [
    strict([]),
  ]) fails BadMarker { line: 1, mistake: :bad_offset }
}

test "a marker for all of them can have an offset of up to 2^56, whether or not it lists them" {
  list = each("[lax,strict] ", "")
  comparison = compare_runs("a //~ {list}error@+72057594037927936 \"x\"", both, [strict([])])
  expect comparison.report("strict").map(report => report.findings[0].outcome) == :missing
  expect check_runs("a //~ {list}error@+72057594037927937 \"x\"", both, [
    strict([]),
  ]) fails BadMarker { line: 1, mistake: :bad_offset }
}
