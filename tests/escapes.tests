// What a written marker, or a report, makes of a message that could do harm as it is.
import expected { Options, Style, check, compare, rewrite, rewrite_runs }
import ./helpers { both, error, lax, strict, warning }

const tagged = Options { style: Style { open: "/*@", close: "@*/" } }

test "a message can't end its own comment, however its marker comes to be written" {
  stray = error(1, "stray */ here")
  expect rewrite("int a;", [stray], tagged).sample
    == "int a;\n" + `/*@ error@-1 "stray \x{2a}/ here" @*/`
  expect rewrite("int a;", [stray], Options { ..tagged, beside_code: true }).sample
    == `int a; /*@ error "stray \x{2a}/ here" @*/`

  stale = `x /*@ error "old" @*/`
  reworded = `x /*@ error "stray \x{2a}/ here" @*/`
  expect rewrite(stale, [stray], tagged).sample == reworded
  expect rewrite_runs(stale, both, [lax([stray]), strict([stray])], tagged).sample == reworded
}

test "a marker that needs no change keeps its spelling, even if that lacks an escape" {
  sample = `x /*@ error "stray */" @*/`
  stray = error(1, "stray */ here")
  check(sample, [stray], tagged)
  expect rewrite(sample, [stray], tagged).sample == sample
  expect rewrite(sample, [stray, error(1, "b")], tagged).sample
    == sample + "\n" + `/*@ error@-1 "b" @*/`
}

// The fragment of a new marker for this message, as it's written.
fn written_for(message: Str, open: Str, close: Str) -> Text {
  sample = rewrite("x", [error(1, message)], Options { style: Style { open, close } }).sample
  sample.trim_prefix("x\n{open} error@-1 \"").trim_suffix("\" {close}")
}

test "the first of two symbols that are neighbors in the closing text is escaped" {
  (open, close, message, written) = each(
    (`--[[~`, `--]]`, `t[k[1]] may be nil`, `t[k[1\x{5d}] may be nil`),
    (`{#-~`, `-#}`, `a #} b`, `a \x{23}} b`),
    (`<!--!`, `!-->`, `a -- b`, `a \x{2d}- b`),
    (`<!--~`, `-->`, `a -> b`, `a \x{2d}> b`),
    (`{{!@`, `@}}`, `a }} b`, `a \x(7d)} b`),
    (`/*@`, `@*/`, `a / b * c`, `a / b * c`),
    (`/*~`, `end */`, `the end /* x`, `the end \x{2f}* x`),
  )

  expect written_for(message, open, close) == written
}

test "any character is a symbol, but for an ASCII letter, a digit or a blank" {
  expect written_for("_é é_ é※", "/*~", "~*/_é※") == `\x{5f}é é_ \x{e9}※`
  other = each("a", "Z", "7", " ")
  expect written_for("@{other}!", "/*~", "*/@{other}!") == "@{other}!"
}

test "a symbol is escaped where the backslash of an escape would end the comment, and only there" {
  expect written_for(`a**"b`, `\*~`, `*\`) == `a\x{2a}\x{2a}\"b`
  expect written_for("a*\tb", `\*~`, `*\`) == `a\x{2a}\x{9}b`
  expect written_for(`a ** "b"*`, `\*~`, `*\`) == `a ** \"b\"*`
}

test "a byte order mark in a message is escaped, and the sample keeps its own" {
  sample = "\u{feff}package a"
  diagnostics = [warning(1, "é starts with \u{feff}")]
  expect "{compare(sample, diagnostics)}".lines()[1]
    == `  line 1: unexpected warning "é starts with \x{feff}"`

  result = rewrite(sample, diagnostics)
  expect result.sample == sample + "\n" + `//~ warning@-1 "é starts with \x{feff}"`
  check(result.sample, result.diagnostics)
}

test "so are the two characters that a markup parser refuses" {
  expect written_for("\u{fffe}\u{ffff}", "<!--~", "-->") == `\x{fffe}\x{ffff}`
  expect "{compare("x", [error(1, "\u{fffe}\u{ffff}")]).mismatches()[0]}"
    == `line 1: unexpected error "\x{fffe}\x{ffff}"`
}

test "delimiters that are words are broken up too" {
  options = Options { style: Style { open: "begin~", close: "end" } }
  expect rewrite("x", [error(1, "the end of the beginning")], options).sample
    == "x\n" + `begin~ error@-1 "the \x{65}nd of the \x{62}eginning" end`
}

test "a marker whose offset changes is written afresh, with the escapes that it lacked" {
  sample = [`/*@ error@+2 "stray */" @*/`, "a", "b"].join("\n")
  expect rewrite(sample, [warning(2, "w"), error(3, "stray */ here")], tagged).sample
    == [`/*@ error@+3 "stray \x{2a}/" @*/`, "a", `/*@ warning@-1 "w" @*/`, "b"].join("\n")
}
