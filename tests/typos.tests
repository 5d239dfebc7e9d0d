// Tries every one-character typo in some markers against README.md's grammar, which is written out
// here a second time. Each of its parts returns the text that follows it, or none if it isn't
// there.
import expected { BadMarker, Run, Style, compare_runs, expectations }
import ./helpers { every_sequence, lax }

fn after_blanks(text: Str) -> Str { text.trim_start_chars(ascii_set(" \t")) }

fn after_some(text: Str, set: AsciiSet) -> Str? {
  from text

  rest = text.trim_start_chars(set)
  if rest.size < text.size { rest } else { none }
}

fn after_number(text: Str) -> Str? { after_some(text, ascii_set("0123456789")) }

fn after_severity(text: Str) -> Str? {
  for name in ["hint", "note", "info", "warning", "error"] {
    if text.strip_prefix(name) is some(rest) { return rest }
  }

  none
}

fn after_offset(text: Str) -> Str? {
  after_number(try (text.strip_prefix("@+") else text.strip_prefix("@-")))
}

fn after_columns(text: Str) -> Str? {
  rest = try after_number(text)
  if rest.strip_prefix("-") is some(end) { after_number(end) } else { rest }
}

fn after_hex(text: Str, open: Str, close: Str) -> Str? {
  rest = try after_some(try text.strip_prefix(open), ascii_set("0123456789abcdefABCDEF"))
  rest.strip_prefix(close)
}

fn after_escape(text: Str) -> Str? {
  text.strip_prefix(`\\`)
    else text.strip_prefix(`\"`)
    else after_hex(text, `\x{`, "}")
    else after_hex(text, `\x(`, ")")
}

fn after_fragment(text: Str) -> Str? {
  var rest = try text.strip_prefix("\"")
  while not rest.starts_with("\"") {
    rest = try if rest.starts_with("\\") { after_escape(rest) } else { rest.slice(1, rest.size) }
  }

  rest[1..]
}

// The parts between the opening text and the fragment.
fn after_head(text: Str) -> Str? {
  var rest = after_blanks(try after_severity(after_blanks(text)))
  rest = after_blanks(after_offset(rest) else rest)
  after_blanks(after_columns(rest) else rest)
}

fn after_marker(text: Str, style: Style) -> Str? {
  rest = try after_head(try text.strip_prefix(style.open))
  after_blanks(try after_fragment(rest)).strip_prefix(style.close)
}

// It's none if the text is anything but markers and blanks.
fn count_markers(text: Str, style: Style) -> Int? {
  if text.is_empty() { return 0 }
  1 + try count_markers(after_blanks(try after_marker(text, style)), style)
}

// Every way to leave out, add or change one character, after the first `kept`.
fn typos_in(text: Str, kept: Size) -> List<Text> {
  keys = List.filled_by(95, at => "{Char(u8(32 + at))}") + ["\t", ""]
  var typos = List<Text>()
  for at in kept..=text.size {
    for key in keys {
      typos.push(text[..at] + key + text[at..])
      if at < text.size { typos.push(text[..at] + key + text[at + 1..]) }
    }
  }

  typos
}

test "a marker with a typo is refused, with its line, unless the typo makes another marker" {
  (style, markers) = each(
    (Style {}, `//~ error@+1 5-9 "a \" \\ \x{41} \x(42)"`),
    (Style {}, `//~ warning@-12 7 "a" //~ hint "b"`),
    (Style { open: "<!--~", close: "-->" }, `<!--~ note "a" --> <!--~ info 3 "" -->`),
  )

  for typo in typos_in(markers, style.open.size) {
    sample = "x\n\ny {typo}\nz\n"
    if count_markers(typo, style) is some(count) {
      expect expectations(sample, style).size == count
    } else {
      expect expectations(sample, style) fails BadMarker { line: 3, .. }
    }
  }
}

const declared: List<Text> = ["lax", "Lax", "py3.8", "py3_8", "l"]

// The names in the list that the text starts with, and what follows it.
fn cut_list(text: Str) -> (List<Str>, Str)? {
  (inside, rest) = (try after_blanks(text).strip_prefix("[")).cut(']')
  names = inside.split(',').map(name => name.trim_chars(ascii_set(" \t")))
  is_well_formed = names.all(name => {
    not name.is_empty() and name.bytes.all(c => c.is_letter() or c.is_digit() or c is '_' | '.')
  })

  if is_well_formed { (names, try rest) } else { none }
}

test "a list with a typo is refused, unless the typo makes another list" {
  for typo in typos_in(`//~ [lax, py3.8,l] error "a"`, 3) {
    sample = "x\n\ny {typo}\nz\n"
    if cut_list(typo[3..]) is some((names, rest))
        and names.all(name => declared.has(name) and names.count(each => each == name) == 1)
        and count_markers("//~{rest}", Style {}) == 1 {
      for name in declared {
        report = compare_runs(sample, declared, [Run { name, diagnostics: [] }]).report(name)
        expect report.map(each => each.findings.size) == Int(names.has(name))
      }
    } else {
      expect compare_runs(sample, declared, [lax([])]) fails BadMarker { line: 3, .. }
    }
  }
}

fn without_blanks(text: Str) -> Text { text.replace(" ", "").replace("\t", "") }

// It's none if README.md says that the line is refused.
fn markers_on(line: Str, style: Style) -> Int? {
  code = line.cut_text(style.open).0
  for end in 0..=code.size {
    tail = line.slice(end, line.size) else continue
    rest = after_head(cut_list(tail)?.1 else tail) else continue
    if rest.starts_with("\"")
        and without_blanks(code[..end]).ends_with(without_blanks(style.open)) {
      return none
    }
  }

  is_touching = code.size < line.size and code.char_list().last() == style.open.char_list()[0]
  if is_touching and style.close.is_empty() { return none }
  count_markers(line[code.size..], style)
}

fn expect_read_by_the_grammar(line: Str, style: Style) {
  sample = "x\n\n{line}\nz\n"
  if markers_on(line, style) is some(count) {
    expect expectations(sample, style).size == count
  } else {
    expect expectations(sample, style) fails BadMarker { line: 3, .. }
  }
}

test "a typo in the opening text makes an ordinary comment, unless it's one of the refused slips" {
  (style, line) = each(
    (Style {}, `y //~ error@+1 5-9 "a"`),
    (Style {}, `y / //~ error "a"`),
    (Style { open: "(*~", close: "*)" }, `f((*~ error "a" *)`),
    (Style {}, `y // ~ error@+1 5-9 "a" //~ hint "b"`),
    (Style {}, `y // ~ [a, b.1] error "a"`),
    (Style {}, `y //~ note "// ~ hint \"a\""`),
    (Style { open: "-- expect:" }, `y -- expect: warning "a"`),
    (Style { open: "<!--~", close: "-->" }, `<!-- ~ note 3 "a" -->`),
  )

  for typo in typos_in(line, 0) { expect_read_by_the_grammar(typo, style) }
}

test "every spacing of the opening text is read or refused, whatever is around it" {
  open = each("//~", "#~", "-- x:", "※ é", "\"~", "~")
  before = each("", "é ", open.first_chars(1), open.first_chars(1) + " ", "{open.first_chars(2)} a")
  chars = without_blanks(open).char_list()
  for gaps in every_sequence(["", " ", "\t", " \t "], chars.size) {
    var line = "{before}"
    for at, char in chars { line.add("{char}{gaps[at]}") }

    for after in [`hint"`, `info@-2 7 "a"`, "note {open} error \"a\"", `error a "b"`, `"a"`] {
      expect_read_by_the_grammar(line + after, Style { open })
    }
  }
}
