import ./diagnostic { Columns, Severity }
import ./helpers { block, parsed, saying }

test "a marker is written with only the parts that it has" {
  expect write_marker(saying("a"), Style {}) == `//~ error "a"`
  full = Expectation { ..saying(`no "b"`), line: 11, columns: Columns { start: 5, end: 9 } }
  expect write_marker(full, block) == `/*~ error@+1 5-9 "no \"b\"" */`
}

test "a list is written before the severity, with commas and no blanks" {
  expect write_marker(saying("a"), block, ["lax", "py3.8"]) == `/*~ [lax,py3.8] error "a" */`
}

test "a fragment can't end or nest the comment that it's in" {
  expect write_marker(saying("/* a */"), block) == `/*~ error "\x{2f}* a \x{2a}/" */`
  xml = Style { open: "<!--~", close: "-->" }
  expect write_marker(saying("try --all"), xml) == `<!--~ error "try \x{2d}-all" -->`
}

test "an escape can't end a comment that a brace closes" {
  pascal = Style { open: "\{~", close: "}" }
  expect write_marker(saying("no }\t"), pascal) == `{~ error "no \x(7d)\x(9)" }`
  handlebars = Style { open: "\{\{!~", close: "}}" }
  expect write_marker(saying("no }}"), handlebars) == `{{!~ error "no \x(7d)}" }}`
}

test "a brace can't nest a Pascal comment" {
  pascal = Style { open: "\{~", close: "}" }
  expect write_marker(saying("illegal '\{'"), pascal) == `{~ error "illegal '\x(7b)'" }`
}

test "a fragment can't end a comment whose closing text has a tag" {
  tagged = Style { open: "/*~", close: "~*/" }
  expect write_marker(saying("stray */"), tagged) == `/*~ error "stray \x{2a}/" ~*/`
}

// These are the languages' own delimiters, which a style adds a tag to.
table Comment | open: Str | close: Str | nests_at: Str {
  c           | "/*"      | "*/"       | "/*"
  ml          | "(*"      | "*)"       | "(*"
  haskell     | "\{-"     | "-}"       | "\{-"
  lua         | "--[["    | "]]"       | "--[["
  xml         | "<!--"    | "-->"      | "--"
  jinja       | "\{#"     | "#}"       | "\{#"
  pascal      | "\{"      | "}"        | "\{"
  handlebars  | "\{\{!"   | "}}"       | "\{\{"
  shen        | "\\*"     | "*\\"      | "\\*"
}

// Every text of up to three characters that are in `alphabet` or always need an escape.
fn short_fragments(alphabet: Str) -> List<Text> {
  pieces = Set.of("{alphabet}\t\"\\".chars.map(char => "{char}") + [""]).keys()
  pieces.flat_map(a => pieces.flat_map(b => pieces.map(c => a + b + c)))
}

fn expect_one_comment(comment: Comment, open_tag: Str, close_tag: Str) {
  style = Style { open: comment.open + open_tag, close: close_tag + comment.close }
  for fragment in short_fragments(style.open + style.close) {
    written = write_marker(saying(fragment), style)
    inside = written[style.open.size..written.size - 1]
    expect not inside.contains(comment.close)
    expect not inside.trim_suffix("--").contains(comment.nests_at)
    expect parsed(written, style) == saying(fragment)
  }
}

test "no short fragment ends or nests a real language's comment, and each reads back" {
  (open_tag, close_tag) = each(("~", ""), ("~", "~"), ("?", ""), (" x", ""), (" x", "x "))
  expect_one_comment(each(Comment.all), open_tag, close_tag)
}

// A comment that one character ends is among README.md's limits.
test "nor does one whatever the tag is, if it takes two characters to end the comment" {
  tag = each("@", "!", "%%", "@ @", "1", "_", "é", "x:")
  expect_one_comment(each(Comment.all.filter(each => each.close.size > 1)), tag, tag)
}

test "no two symbols of any closing text are neighbors in what's written between the quotes" {
  symbols = ["*", "}", ")", "\\", "\"", "※"]
  close = [each(symbols), each(symbols), each(symbols)]
  style = Style { open: "<~", close: close.join("") }
  for fragment in short_fragments(style.close) {
    written = write_marker(saying(fragment), style)
    expect parsed(written, style) == saying(fragment)

    // The parenthesis that ends an escape can't be escaped itself, which is another of the limits.
    var inside = "{written.trim_prefix("<~ error \"").trim_suffix("\" {style.close}")}"
    for char in fragment.chars { inside = inside.replace("\\x({Int(char).hex(1)})", "\\x") }
    expect not inside.contains(close[0] + close[1]) and not inside.contains(close[1] + close[2])
  }
}

test "whatever is written reads back the same" (
  line: Size,
  severity: Severity,
  columns: Columns?,
  fragment: Text,
  style: Style,
) {
  expectation = Expectation { marker_line: 10, line, severity, columns, fragment }
  written = write_marker(expectation, style)
  expect not written.has('\n')
  expect parsed(written, style) == expectation
}
