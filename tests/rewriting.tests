import expected { BadMarker, Options, Style, rewrite }
import ./helpers { error, rewritten, span, warning }

test "a sample that passes is left exactly as it is" {
  sample = "x\t//~error@+0  1-1\"\\x\{61}\"  \r\ny"
  expect rewritten(sample, [error(1, "abc", span(1, 1))]) == sample
}

test "a new marker goes under its line, after those that are there, and is indented to match" {
  sample = "  x\n  //~ error@-1 \"a\"\ny\n"
  expect rewritten(sample, [warning(1, "b", span(3, 4)), error(1, "a")])
    == "  x\n  //~ error@-1 \"a\"\n  //~ warning@-2 3-4 \"b\"\ny\n"
}

test "a missing marker goes, with its blanks, and so does a line that had nothing else" {
  sample = "x // why  //~ error \"a\" \n  //~ error@-1 \"b\"\n\ny\n"
  expect rewritten(sample, []) == "x // why\n\ny\n"
}

test "a marker takes the place of one that's removed before it" {
  expect rewritten(`x   //~ error "a" //~ warning "b"`, [warning(1, "b")]) == `x   //~ warning "b"`
}

test "a misplaced marker keeps its fragment, and has columns only if it had them" {
  moved = error(2, "a b", span(3, 4))
  expect rewritten("x //~ error \"a\"\ny", [moved]) == "x //~ error@+1 \"a\"\ny"
  expect rewritten("x //~ error 1 \"a\"\ny", [moved]) == "x //~ error@+1 3-4 \"a\"\ny"
  expect rewritten(`x //~ error 1 "a"`, [error(1, "a")]) == `x //~ error "a"`
}

test "a reworded marker gets the first line of the new message" {
  expect rewritten(`x //~ error "a"`, [error(1, "\n no \"x\" \r\nhelp: y", span(1, 1))])
    == `x //~ error "no \"x\""`
}

test "offsets and diagnostics follow their lines as others come and go" {
  sample = """
    //~ error@+5 "last"
    //~ error@+1 "gone"
    //~ error@+1 "gone too"
    x
    y
    z
    """

  result = rewrite(sample, [error(6, "last"), warning(4, "new")])
  expect result.diagnostics == [error(5, "last"), warning(2, "new")]
  expect result.sample == """
    //~ error@+4 "last"
    x
    //~ warning@-1 "new"
    y
    z
    """
}

test "line endings, a final newline or its lack, and a byte order mark are kept" {
  expect rewritten("x\r\ny", [error(2, "a")]) == "x\r\ny\r\n//~ error@-1 \"a\""
  expect rewritten("x\r\n//~ error \"a\"", []) == "x"
  expect rewritten("\u{feff}//~ error \"a\"\nx\n", []) == "\u{feff}x\n"
}

test "each line keeps its own ending, and a new one ends as the first does" {
  expect rewritten("x\ny\r\nz\n", [error(2, "a")]) == "x\ny\r\n//~ error@-1 \"a\"\nz\n"
  expect rewritten("x\r\ny //~ error \"a\"\nz\r\n", []) == "x\r\ny\nz\r\n"
  expect rewritten("x\r\n//~ error@-1 \"a\"\ny", [error(1, "b")]) == "x\r\n//~ error@-1 \"b\"\ny"
}

test "a CR that ends the sample isn't lost when a marker is added below it and then removed" {
  marked = rewritten("x\ry\r", [error(1, "a")])
  expect marked == "x\ry\r\r\n//~ error@-1 \"a\""
  expect rewritten(marked, []) == "x\ry\r"
}

test "the blanks at the end of a line without markers are code, and stay" {
  expect rewritten("x \t\n  \ny ", [warning(1, "trailing blanks")])
    == "x \t\n//~ warning@-1 \"trailing blanks\"\n  \ny "
}

test "a continued line isn't cut in two" {
  expect rewritten("x \\\n  y\nz\n", [error(1, "a")]) == "x \\\n  y\n//~ error@-2 \"a\"\nz\n"
}

test "a backslash continues its line even if blanks follow it" {
  expect rewritten("x \\ \n  y\nz\n", [error(1, "a")]) == "x \\ \n  y\n//~ error@-2 \"a\"\nz\n"
}

test "a new marker goes above a line that's still being continued when the sample ends" {
  ending = each("\n", "")
  expect rewritten("x\ny \\\n  z\\{ending}", [error(3, "a")])
    == "x\n  //~ error@+2 \"a\"\ny \\\n  z\\{ending}"
}

test "a diagnostic about the whole file, or its end, gets a marker too" {
  expect rewritten("#!sh\nx\n", [error(0, "a")]) == "#!sh\n//~ error@-2 \"a\"\nx\n"
  expect rewritten("x\n", [error(2, "a")]) == "x\n//~ error@+1 \"a\"\n"
  expect rewritten("x", [error(2, "a")]) == "x\n//~ error@+1 \"a\""
  expect rewritten("", [error(1, "a")]) == "//~ error@+1 \"a\"\n"
  expect rewritten("x\n", [error(1 << 56, "a")]) == "x\n//~ error@+{(1 << 56) - 2} \"a\"\n"
}

test "a diagnostic on a line that's removed moves to what comes next" {
  result = rewrite("x\n//~ error@-1 \"a\"\ny\n", [warning(2, "b")])
  expect result.sample == "x\n//~ warning \"b\"\ny\n" and result.diagnostics == [warning(2, "b")]
}

test "a tolerated diagnostic gets no marker, but its line is adjusted" {
  result = rewrite("x\ny\n", [warning(2, "b"), error(1, "a")], Options { tolerate_below: :error })
  expect result.sample == "x\n//~ error@-1 \"a\"\ny\n"
  expect result.diagnostics == [warning(3, "b"), error(1, "a")]
}

test "new markers are in the caller's style" {
  options = Options { style: Style { open: "/*~", close: "*/" } }
  expect rewritten("x\n", [error(1, "stray */")], options)
    == "x\n" + `/*~ error@-1 "stray \x{2a}/" */` + "\n"
}

test "a marker whose offset alone has changed is in the caller's style" {
  options = Options { style: Style { open: "/*~", close: "*/" } }
  sample = "/*~ error@+2 \"a\" */\n/*~ error \"gone\" */\nx\n"
  expect rewritten(sample, [error(3, "a")], options) == "/*~ error@+1 \"a\" */\nx\n"
}

test "a sample with a bad marker isn't rewritten" {
  expect rewrite(`x //~ eror "a"`, []) fails BadMarker { line: 1, mistake: :bad_severity }
}

test "a marker that's kept keeps its spelling and its blanks, whatever happens around it" {
  sample = "x //~ error \"gone\" //~error\"a\"\t//~error  \"b\"  \n"
  expect rewritten(sample, [error(1, "a"), error(1, "b")]) == "x //~error\"a\"\t//~error  \"b\"  \n"
  expect rewritten("x\ny //~error\"a\"\n", [warning(1, "b"), error(2, "a")])
    == "x\n//~ warning@-1 \"b\"\ny //~error\"a\"\n"
}

test "a reworded marker keeps its columns" {
  expect rewritten(`x //~ error 2-3 "a"`, [error(1, "b", span(2, 3))]) == `x //~ error 2-3 "b"`
}

test "a new marker has the first line of its message, and the indentation of its own line" {
  expect rewritten("x\n \ty\n", [error(2, " a \nhelp: b")]) == "x\n \ty\n \t//~ error@-1 \"a\"\n"
}

test "a new marker about a line of markers has that line's indentation" {
  expect rewritten("  x\n  //~ error@-1 \"a\"\n", [error(1, "a"), warning(2, "too long")])
    == "  x\n  //~ error@-1 \"a\"\n  //~ warning@-1 \"too long\"\n"
}

test "a new marker goes below only those lines of markers that point up" {
  stray = warning(1, "new")
  expect rewritten("x\ny //~ error@-1 \"a\"\n", [stray, error(1, "a")])
    == "x\n//~ warning@-1 \"new\"\ny //~ error@-2 \"a\"\n"
  expect rewritten("x\n//~ error \"a\"\n", [stray, error(2, "a")])
    == "x\n//~ warning@-1 \"new\"\n//~ error \"a\"\n"

  both = `//~ error@+1 "b" //~ error@-1 "a"`
  expect rewritten("x\n{both}\ny", [stray, error(1, "a"), error(3, "b")])
    == "x\n//~ error@+2 \"b\" //~ error@-1 \"a\"\n//~ warning@-2 \"new\"\ny"
}

test "a new marker goes below a last line that has only markers or blanks" {
  expect rewritten("x\n//~ error@-1 \"a\"", [error(1, "a"), warning(1, "b")])
    == "x\n//~ error@-1 \"a\"\n//~ warning@-2 \"b\""
  expect rewritten("x\n ", [warning(2, "b")]) == "x\n \n //~ warning@-1 \"b\""
}

test "a new marker goes above the first line that had no marker that pointed up" {
  sample = "a\n//~ error@+2 \"x\"\n//~ error@-2 \"y\"\nb"
  expect rewritten(sample, [error(1, "y"), error(1, "new"), error(4, "x")])
    == "a\n//~ error@-1 \"new\"\n//~ error@+2 \"x\"\n//~ error@-3 \"y\"\nb"
  expect rewritten("a\n//~ error \"y\"\nb", [error(1, "y"), error(1, "new")])
    == "a\n//~ error@-1 \"new\"\n//~ error@-2 \"y\"\nb"
}

test "a new marker can have columns that run backward, and an empty fragment" {
  expect rewritten("a", [error(1, " \n ", span(9, 2))]) == "a\n//~ error@-1 9-2 \"\""
}

test "removing a last line that's below an empty one leaves a final newline" {
  expect rewritten("a\n\n//~ error \"x\"", []) == "a\n"
}
