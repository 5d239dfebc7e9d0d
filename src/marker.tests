import scan

const block = Style { open: "/*~", close: "*/" }

// Reads a whole marker, as if it were on line 10.
fn parsed(text: Str, style: Style = Style {}) -> Expectation {
  var scanner = scan.new(text)
  expect scanner.eat(style.open)
  expectation = read_marker(edit scanner, 10, style)
  expect scanner.is_at_end()
  expectation
}

fn saying(fragment: Str) -> Expectation {
  Expectation { marker_line: 10, line: 10, severity: :error, fragment }
}

test "a marker needs only a severity and a fragment" {
  expect parsed(`//~ error "unknown name"`) == saying("unknown name")
  expect parsed(`//~error""`) == saying("")
  expect parsed(`/*~ error "unknown name" */`, block) == saying("unknown name")
}

test "an offset counts from the marker's own line" {
  expect parsed(`//~ note@+2 "a"`).line == 12
  expect parsed(`//~ note@-1 "a"`).line == 9
}

test "columns are one number or a range" {
  expect parsed(`//~ hint 5 "a"`).columns == Columns { start: 5, end: 5 }
  expect parsed(`//~ hint@-1 0-9 "a"`).columns == Columns { start: 0, end: 9 }
}

expect parsed(`//~ error "\"a\\b\"\x{a}\x{E9} //~"`).fragment == "\"a\\b\"\né //~"

test "each mistake is named" {
  expect parsed(each(`//~`, `//~ eror "a"`, `//~ ERROR "a"`, `//~ "a"`)) fails :bad_severity
  expect parsed(each(`//~ error@1 "a"`, `//~ error@+ "a"`)) fails :bad_offset
  expect parsed(`//~ error@+99999999999999999999 "a"`) fails :bad_offset
  expect parsed(each(`//~ error 5- "a"`, `//~ error 99999999999999999 "a"`)) fails :bad_columns
  expect parsed(each(`//~ error`, `//~ error: a`, `//~ error 5..9 "a"`)) fails :no_fragment
  expect parsed(`//~ error "a\"`) fails :unclosed_quote
  expect parsed(`/*~ error "a"`, block) fails :unclosed_marker
}

test "an escape that stands for no character is refused" {
  escape = each(`\d`, `\x41`, `\x{}`, `\x{41`, `\x{d800}`, `\x{110000}`, `\x{100000041}`)
  expect parsed("//~ error \"{escape}\"") fails :bad_escape
}

test "an escape has to be closed by the bracket that opened it" {
  expect parsed(`//~ error "\x(41)\x{42}"`).fragment == "AB"
  expect parsed(each(`//~ error "\x{41`, `//~ error "\x(41`)) fails :bad_escape
  escape = each(`\x(41}`, `\x{41)`, `\x()`)
  expect parsed("//~ error \"{escape}\"") fails :bad_escape
}

test "a marker is written with only the parts that it has" {
  expect write_marker(saying("a"), Style {}) == `//~ error "a"`
  full = Expectation { ..saying(`no "b"`), line: 11, columns: Columns { start: 5, end: 9 } }
  expect write_marker(full, block) == `/*~ error@+1 5-9 "no \"b\"" */`
}

test "a list is written before the severity, with commas and no blanks" {
  expect write_marker(saying("a"), block, ["lax", "py3.8"]) == `/*~ [lax,py3.8] error "a" */`
}

test "a fragment can't end or nest the comment that it's in" {
  expect write_marker(saying("/* a */"), block) == `/*~ error "\x{2f}* a \x{2a}/" */`
  xml = Style { open: "<!--~", close: "-->" }
  expect write_marker(saying("try --all"), xml) == `<!--~ error "try \x{2d}-all" -->`
}

test "an escape can't end a comment that a brace closes" {
  pascal = Style { open: "\{~", close: "}" }
  expect write_marker(saying("no }\t"), pascal) == `{~ error "no \x(7d)\x(9)" }`
  handlebars = Style { open: "\{\{!~", close: "}}" }
  expect write_marker(saying("no }}"), handlebars) == `{{!~ error "no \x(7d)}" }}`
}

test "a brace can't nest a Pascal comment" {
  pascal = Style { open: "\{~", close: "}" }
  expect write_marker(saying("illegal '\{'"), pascal) == `{~ error "illegal '\x(7b)'" }`
}

test "a fragment can't end a comment whose closing text has a tag" {
  tagged = Style { open: "/*~", close: "~*/" }
  expect write_marker(saying("stray */"), tagged) == `/*~ error "stray \x{2a}/" ~*/`
}

// These are the languages' own delimiters, which a style adds a tag to.
table Comment | open: Str | close: Str | nests_at: Str {
  c           | "/*"      | "*/"       | "/*"
  ml          | "(*"      | "*)"       | "(*"
  haskell     | "\{-"     | "-}"       | "\{-"
  lua         | "--[["    | "]]"       | "--[["
  xml         | "<!--"    | "-->"      | "--"
  jinja       | "\{#"     | "#}"       | "\{#"
  pascal      | "\{"      | "}"        | "\{"
  handlebars  | "\{\{!"   | "}}"       | "\{\{"
  shen        | "\\*"     | "*\\"      | "\\*"
}

// Every text of up to three characters that are in `alphabet` or always need an escape.
fn short_fragments(alphabet: Str) -> List<Text> {
  pieces = Set.of("{alphabet}\t\"\\".chars.map(char => "{char}") + [""]).keys()
  pieces.flat_map(a => pieces.flat_map(b => pieces.map(c => a + b + c)))
}

fn expect_one_comment(comment: Comment, open_tag: Str, close_tag: Str) {
  style = Style { open: comment.open + open_tag, close: close_tag + comment.close }
  for fragment in short_fragments(style.open + style.close) {
    written = write_marker(saying(fragment), style)
    inside = written[style.open.size..written.size - 1]
    expect not inside.contains(comment.close)
    expect not inside.trim_suffix("--").contains(comment.nests_at)
    expect parsed(written, style) == saying(fragment)
  }
}

test "no short fragment ends or nests a real language's comment, and each reads back" {
  (open_tag, close_tag) = each(("~", ""), ("~", "~"), ("?", ""), (" x", ""), (" x", "x "))
  expect_one_comment(each(Comment.all), open_tag, close_tag)
}

// A comment that one character ends is among README.md's limits.
test "nor does one whatever the tag is, if it takes two characters to end the comment" {
  tag = each("@", "!", "%%", "@ @", "1", "_", "é", "x:")
  expect_one_comment(each(Comment.all.filter(each => each.close.size > 1)), tag, tag)
}

test "no two symbols of any closing text are neighbors in what's written between the quotes" {
  symbols = ["*", "}", ")", "\\", "\"", "※"]
  close = [each(symbols), each(symbols), each(symbols)]
  style = Style { open: "<~", close: close.join("") }
  for fragment in short_fragments(style.close) {
    written = write_marker(saying(fragment), style)
    expect parsed(written, style) == saying(fragment)

    // The parenthesis that ends an escape can't be escaped itself, which is another of the limits.
    var inside = "{written.trim_prefix("<~ error \"").trim_suffix("\" {style.close}")}"
    for char in fragment.chars { inside = inside.replace("\\x({Int(char).hex(1)})", "\\x") }
    expect not inside.contains(close[0] + close[1]) and not inside.contains(close[1] + close[2])
  }
}

test "a style that couldn't be read back is refused" {
  expect not is_delimiter(each(" #", "# ", "#\n#", "\u{feff}"))
  expect is_delimiter(each("#", "# expect:", "※"))
}

test "whatever is written reads back the same" (
  line: Size,
  severity: Severity,
  columns: Columns?,
  fragment: Text,
  style: Style,
) {
  expectation = Expectation { marker_line: 10, line, severity, columns, fragment }
  written = write_marker(expectation, style)
  expect not written.has('\n')
  expect parsed(written, style) == expectation
}

// These are XML's rule for what a document may hold, and Go's for what follows a file's start.
fn is_allowed_in_source(code: Int) -> Bool {
  code is 0x9 | 0xa | 0xd | 0x20..=0xd7ff | 0xe000..=0xfffd | 0x10000..=0x10ffff and code != 0xfeff
}

test "a character gets its code just if a source file can't hold it, or a terminal can't show it" {
  for code in 0..=0x10ffff {
    char = Char.of(u32(code)) else continue
    is_harmful = not is_allowed_in_source(code) or char.is_unsafe_to_print()
    expect quote("{char}").starts_with("\"\\x") == is_harmful
  }
}
