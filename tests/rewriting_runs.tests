// Rewriting one sample for the runs of several configurations.
import expected { BadMarker, Diagnostic, Options, Run, Style, check_runs, rewrite_runs }
import ./helpers { both, error, lax, note, rewritten_runs, span, strict, warning }

const three: List<Text> = ["lax", "strict", "old"]

fn old_run(take diagnostics: List<Diagnostic>) -> Run { Run { name: "old", diagnostics } }

test "a marker splits where its configurations differ, and is shared where they agree" {
  sample = "a //~ error \"bad\"\nb"
  (first, second) = each((0, 1), (0, 2), (1, 0), (1, 2), (2, 0), (2, 1))
  order = [first, second, 3 - first - second]
  var runs = [lax([error(1, "bad a")]), strict([error(2, "bad a")]), old_run([error(1, "wrong a")])]
  expect rewritten_runs(sample, three, order.map(at => runs[at]))
    == `a //~ [lax] error "bad" //~ [strict] error@+1 "bad" //~ [old] error "wrong a"` + "\nb"

  runs[2].diagnostics = runs[0].diagnostics
  expect rewritten_runs(sample, three, order.map(at => runs[at]))
    == `a //~ [lax,old] error "bad" //~ [strict] error@+1 "bad"` + "\nb"
}

test "a marker's versions take its place, one space apart" {
  sample = "a\t//~ note \"gone\"  //~ error \"x\"\t\t//~error\"y\" \r\n"
  runs = [lax([error(1, "z"), error(1, "y")]), strict([error(1, "x"), error(1, "y")])]
  expect rewritten_runs(sample, both, runs)
    == "a\t//~ [lax] error \"z\" //~ [strict] error \"x\"\t\t//~error\"y\" \r\n"
}

test "runs that correct a marker in the same way go on sharing it" {
  runs = [lax([error(1, "y\nwhy")]), strict([error(1, "y\nwhy not")])]
  expect rewritten_runs(`a //~[strict,lax] error "x"`, both, runs) == `a //~ error "y"`
  expect rewritten_runs(`a //~[strict,lax] error "x"`, three, runs)
    == `a //~ [lax,strict] error "y"`
  expect rewritten_runs(`a //~[strict,lax] error "x"`, three, [lax([]), strict([])]) == "a"
}

test "runs share a new marker, first copy with first" {
  x = error(1, "x")
  result = rewrite_runs("a\nb", both, [strict([x, warning(2, "y"), x]), lax([x])])
  expect result.runs == [strict([x, warning(4, "y"), x]), lax([x])]
  expect result.sample == """
    a
    //~ error@-1 "x"
    //~ [strict] error@-2 "x"
    b
    //~ [strict] warning@-1 "y"
    """
}

test "a new marker is shared if it would be written the same, and goes by its first diagnostic" {
  runs = [
    lax([error(1, "x\nz"), error(1, "x", span(1, 1))]),
    strict([error(1, "x\na"), error(1, "x\nb"), error(1, "w")]),
  ]

  expect rewritten_runs("a", three, runs) == """
    a
    //~ [strict] error@-1 "w"
    //~ [lax,strict] error@-2 "x"
    //~ [strict] error@-3 "x"
    //~ [lax] error@-4 1 "x"
    """
}

test "a configuration that wasn't run keeps its markers, on the same lines of code" {
  sample = "//~ [lax] error@+2 \"x\"\na\nb //~ warning \"w\""
  after = rewritten_runs(sample, both, [strict([error(2, "n")])])
  check_runs(after, both, [lax([error(4, "x"), warning(4, "w")])])
  expect after == """
    //~ [lax] error@+3 "x"
    a
    //~ [strict] error@-1 "n"
    b //~ [lax] warning "w"
    """

  expect rewritten_runs(`a //~ error "x"`, both, [lax([])]) == `a //~ [strict] error "x"`
}

test "where such a marker names no line of code, it moves as a diagnostic would" {
  expect rewritten_runs("//~ [strict] note \"gone\"\na //~ [lax] error@-1 \"x\"", both, [
    strict([]),
  ]) == `a //~ [lax] error "x"`
  expect rewritten_runs("a\nb //~ [lax] error@-5 \"x\" //~ [lax] note@+7 \"y\"", both, [
    strict([error(1, "n")]),
  ]) == "a\n//~ [strict] error@-1 \"n\"\nb //~ [lax] error@-6 \"x\" //~ [lax] note@+6 \"y\""
}

test "such a marker can still be read once it has moved, however far its line is" {
  far = 1 << 56
  expect rewritten_runs("a\nb //~ error@-{far} \"x\"", both, [strict([error(1, "n")])])
    == "a\n//~ [strict] error@-1 \"n\"\nb //~ [lax] error@-{far + 1} \"x\""
  expect rewritten_runs("//~ [strict] note \"gone\"\nb //~ error@+{far} \"x\"", both, [strict([])])
    == "b //~ [lax] error@+{far + 1} \"x\""
  offset = each("+{Int.max_value()}", "-{Int.max_value()}", "+99999999999999999999")
  expect rewrite_runs("//~ [lax] error@{offset} \"x\"", both, [strict([])]) fails BadMarker {
    mistake: :bad_offset,
    ..,
  }
}

test "a list keeps its spelling until its marker needs a change" {
  sample = `a //~[ strict , lax ]error "x"`
  x = error(1, "x")
  expect rewritten_runs(sample, both, [lax([x]), strict([x])]) == sample
  expect rewritten_runs(sample, both, [lax([x]), strict([])]) == `a //~ [lax] error "x"`
  expect rewritten_runs(sample, both, [lax([x, warning(1, "y")]), strict([x])])
    == sample + "\n" + `//~ [lax] warning@-1 "y"`
  expect rewritten_runs("//~[ strict , lax ]error@+2 \"x\"\na\nb", three, [
    old_run([error(2, "y")]),
  ]) == "//~ [lax,strict] error@+3 \"x\"\na\n//~ [old] error@-1 \"y\"\nb"
}

test "a list is written in the caller's style" {
  options = Options { style: Style { open: "<!--~", close: "-->" } }
  expect rewritten_runs(
    `<p> <!--~ error "x" -->`,
    both,
    [lax([error(1, "x")]), strict([])],
    options,
  ) == `<p> <!--~ [lax] error "x" -->`
}

test "an unexpected diagnostic joins a marker of other configurations, and keeps its fragment" {
  sample = "var a //~ warning \"use let\"\neval(x) //~ [strict] error \"eval\""
  diagnostics = [warning(1, "use let here"), error(2, "eval is unsafe")]
  expect rewritten_runs(sample, both, [lax(diagnostics), strict(diagnostics)])
    == "var a //~ warning \"use let\"\neval(x) //~ error \"eval\""
}

test "as many join as any pairing allows" {
  sample = `f //~ [lax] error "a" //~ [lax] error "ab"`
  expect rewritten_runs(sample, both, [strict([error(1, "ab"), error(1, "ac")])])
    == `f //~ error "a" //~ error "ab"`
}

test "a tolerated diagnostic never joins" {
  sample = `g //~ [lax] note "n"`
  options = Options { tolerate_below: :warning }
  check_runs(sample, both, [strict([note(1, "n")])], options)
  expect rewritten_runs(sample, both, [strict([note(1, "n")])], options) == sample
  expect rewritten_runs(sample, both, [strict([note(1, "n"), error(1, "x")])], options)
    == sample + "\n" + `//~ [strict] error@-1 "x"`
}

test "a diagnostic joins a marker as it's rewritten, and not as it was" {
  sample = "a //~ [strict] error \"x\"\nb"
  expect rewritten_runs(sample, both, [lax([error(2, "xy")]), strict([error(2, "xz")])])
    == "a //~ error@+1 \"x\"\nb"
  expect rewritten_runs(sample, both, [lax([error(1, "xy")]), strict([])])
    == "a\n//~ [lax] error@-1 \"xy\"\nb"
}

test "the earlier marker is joined, by the first diagnostic" {
  expect rewritten_runs(`a //~ [lax] error "" //~ [old] error "x"`, three, [
    strict([error(1, "x")]),
  ]) == `a //~ [lax,strict] error "" //~ [old] error "x"`
  expect rewritten_runs(`a //~ [lax] error "x"`, both, [strict([error(1, "xb"), error(1, "xa")])])
    == `a //~ error "x"` + "\n" + `//~ [strict] error@-1 "xb"`
}

test "a marker's versions are in order before anything joins them" {
  runs = [lax([error(1, "y")]), old_run([error(1, "y")])]
  expect rewritten_runs(`a //~ [strict,old] error "x"`, three, runs)
    == `a //~ [strict] error "x" //~ [lax,old] error "y"`
}

test "a marker splits between runs that each have tolerated diagnostics" {
  sample = `a //~ error "x"`
  options = Options { tolerate_below: :warning }
  hint = Diagnostic { severity: :hint, line: 1, message: "h" }
  runs = [lax([error(1, "x"), note(1, "n")]), strict([error(1, "y"), note(1, "n"), hint])]
  expect rewritten_runs(sample, both, runs, options)
    == `a //~ [lax] error "x" //~ [strict] error "y"`
  expect "{expected.compare_runs(sample, both, runs, options)}" == """
    lax: passed: 1 of 1 marker satisfied, 1 diagnostic tolerated
    strict: failed: 0 of 1 marker satisfied, 2 diagnostics tolerated
      line 1: reworded error "x": it now says "y"
    """
}
