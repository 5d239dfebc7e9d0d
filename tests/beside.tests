// Rewriting with the option that puts new markers beside their code.
import expected {
  Diagnostic, Options, Run, Style, check, check_runs, compare_runs, rewrite, rewrite_runs,
}
import ./helpers { both, error, lax, note, rewritten, span, strict, warning }

const beside = Options { beside_code: true }

test "a new marker goes at the end of its line, so the code below stays where it is" {
  sample = "var a = 1\neval(a)\n"
  diagnostics = [warning(1, "use let", span(1, 3)), error(2, "eval is unsafe")]
  result = rewrite(sample, diagnostics, beside)
  expect result.sample
    == "var a = 1 //~ warning 1-3 \"use let\"\neval(a) //~ error \"eval is unsafe\"\n"
  expect result.diagnostics == diagnostics

  by_default = rewrite(sample, diagnostics)
  expect by_default.sample
    == "var a = 1\n//~ warning@-1 1-3 \"use let\"\neval(a)\n//~ error@-1 \"eval is unsafe\"\n"
  expect by_default.diagnostics.map(each => each.line) == [1, 3]
}

test "new markers follow the last that stays, in their usual order" {
  sample = `f(x)  //~ warning "slow"`
  all = [warning(1, "slow call"), note(1, "n"), error(1, "e")]
  (first, second) = each((0, 1), (0, 2), (1, 0), (1, 2), (2, 0), (2, 1))
  diagnostics = [all[first], all[second], all[3 - first - second]]
  expect rewritten(sample, diagnostics, beside)
    == `f(x)  //~ warning "slow" //~ error "e" //~ note "n"`
  expect rewritten(sample, diagnostics, Options { ..beside, tolerate_below: :warning })
    == `f(x)  //~ warning "slow" //~ error "e"`
}

test "the first new marker takes the gap of those that are removed" {
  expect rewritten(`g(y)    //~ warning "old"`, [error(1, "old api")], beside)
    == `g(y)    //~ error "old api"`

  gap = each("", "\t", "   ")
  expect rewritten("g{gap}//~ hint \"a\"  //~ hint \"b\" \n", [note(1, "n"), error(1, "e")], beside)
    == "g{gap}//~ error \"e\" //~ note \"n\"\n"
}

test "the line's ending follows a new marker at once, and other lines keep their blanks" {
  sample = "a //~error\"x\"  //~ hint \"gone\" \t\r\nb //~ error \"y\" \n"
  expect rewritten(sample, [error(1, "x"), warning(1, "w"), error(2, "y")], beside)
    == "a //~error\"x\" //~ warning \"w\"\r\nb //~ error \"y\" \n"
}

test "a marker about a line that isn't in the sample, or has only markers, gets its own line" {
  hint = Diagnostic { severity: :hint, line: 1, message: "h" }
  diagnostics = [note(0, "n"), hint, warning(2, "w"), error(3, "x")]
  result = rewrite("//~ error@+2 \"x\"\na\nb", diagnostics, beside)
  expect result.diagnostics.map(each => each.line) == [0, 1, 4, 5]
  expect result.sample == """
    //~ error@+4 "x"
    //~ note@-2 "n"
    //~ hint@-2 "h"
    a //~ warning "w"
    b
    """

  expect rewritten("a", [error(1, "x"), error(2, "y")], beside)
    == "a //~ error \"x\"\n//~ error@+1 \"y\""
  expect rewritten("a\n//~ hint \"gone\"\nb", [error(2, "x")], beside) == "a\n//~ error \"x\"\nb"
}

test "a marker that's already in the sample never moves to another line" {
  expect rewritten("a //~ error \"x\"\nb", [error(2, "x"), warning(2, "w")], beside)
    == "a //~ error@+1 \"x\"\nb //~ warning \"w\""

  sample = "a\n//~ error@-1 \"x\""
  check(sample, [error(1, "x")], beside)
  expect rewritten(sample, [error(1, "x")], beside) == sample
  expect rewritten(sample, [error(1, "x"), warning(1, "w")], beside)
    == "a //~ warning \"w\"\n//~ error@-1 \"x\""
}

test "a marker beside its code is in the caller's style, and the line keeps its CR LF" {
  options = Options { ..beside, style: Style { open: "<!--~", close: "-->" } }
  expect rewritten("<p>\r\n<b>\r\n", [error(1, "unclosed")], options)
    == "<p> <!--~ error \"unclosed\" -->\r\n<b>\r\n"
}

test "markers for configurations go beside their code too" {
  declared: List<Text> = ["py3.1", "py3.10"]
  sample = `a //~ [py3.10] error "x"`
  runs = [
    Run { name: "py3.1", diagnostics: [warning(1, "w"), note(1, "n")] },
    Run { name: "py3.10", diagnostics: [error(1, "x"), warning(1, "w")] },
  ]

  expect "{compare_runs(sample, declared, runs, beside)}".lines()[0]
    == "py3.1: failed: 0 of 0 markers satisfied"

  result = rewrite_runs(sample, declared, runs, beside)
  expect result.sample == `a //~ [py3.10] error "x" //~ warning "w" //~ [py3.1] note "n"`
  check_runs(result.sample, declared, result.runs, beside)
}

test "a new marker follows a split marker's versions, and one for a configuration that wasn't run" {
  sample = `a  //~ error "x"`
  runs = [lax([error(1, "y"), note(1, "n")]), strict([error(1, "x")])]
  expect rewrite_runs(sample, both, runs, beside).sample
    == `a  //~ [lax] error "y" //~ [strict] error "x" //~ [lax] note "n"`
  expect rewrite_runs(sample, both, [lax([note(1, "n")])], beside).sample
    == `a  //~ [strict] error "x" //~ [lax] note "n"`
}

test "where a marker beside the code would change it, the marker goes where it does by default" {
  code = each("", " \t", "x ", "x\t", "x \\", "x \\ ")
  sample = "a\n{code}{each("", "\n", "\r\nb\n")}"
  diagnostics = [error(2, "e"), note(2, "n")]
  result = rewrite(sample, diagnostics, beside)
  expect result == rewrite(sample, diagnostics)
  expect rewritten(result.sample, [], beside) == sample
}

test "a marker can go beside the end of a continued line, or a backslash that already has one" {
  expect rewritten("x \\\n  y\n", [error(1, "a"), error(2, "b")], beside)
    == "x \\\n  y //~ error \"b\"\n//~ error@-2 \"a\"\n"
  expect rewritten("x \\ //~ warning \"a\"\ny\n", [error(1, "a")], beside)
    == "x \\ //~ error \"a\"\ny\n"
}

test "a marker can go beside code that ends with a CR, or with its own first character" {
  expect rewritten("x\r", [error(1, "a")], beside) == "x\r //~ error \"a\""
  expect rewritten("x /", [error(1, "a")], beside) == `x / //~ error "a"`
}

test "a marker that would be misread together with its code gets its own line" {
  (open, code) = each(("# #", "x #"), (`"~`, `x " ~ error`))
  options = Options { ..beside, style: Style { open } }
  expect rewritten("{code}\ny", [error(1, "a"), error(2, "b")], options)
    == "{code}\n{open} error@-1 \"a\"\ny {open} error \"b\""
}

const script = Options { ..beside, style: Style { open: "#~" } }

test "a marker doesn't go beside the line that names a script's interpreter" {
  start = each("", "\u{feff}")
  result = rewrite("{start}#!/bin/sh\necho hi", [warning(1, "use bash"), note(2, "n")], script)
  expect result.sample == "{start}#!/bin/sh\n#~ warning@-1 \"use bash\"\necho hi #~ note \"n\""
  expect result.diagnostics.map(each => each.line) == [1, 3]
}

test "it does go beside a #! that doesn't start the sample, or that already has a marker" {
  expect rewritten("a\n#!b", [note(2, "n")], script) == "a\n#!b #~ note \"n\""
  expect rewritten(" #!b", [note(1, "n")], script) == ` #!b #~ note "n"`
  expect rewritten(`#!b #~ error "e"`, [error(1, "e"), note(1, "n")], script)
    == `#!b #~ error "e" #~ note "n"`
  expect rewritten(`#!b #~ error "e"`, [note(1, "n")], script) == `#!b #~ note "n"`
}
