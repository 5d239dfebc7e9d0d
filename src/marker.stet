// Reads and writes a single marker, such as `//~ [strict] warning@-1 5-9 "unused variable"`.
import scan { Scanner }
import ./diagnostic { Columns, Expectation, Severity }

pub const byte_order_mark = "\u{feff}"
pub const blanks = ascii_set(" \t")
const digits = ascii_set("0123456789")
const letters = ascii_set_where(c => c is 'a'..='z' | 'A'..='Z')
const name_chars = ascii_set_where(c => c is 'a'..='z' | 'A'..='Z' | '0'..='9' | '_' | '.')
const non_symbols = ascii_set_where(c => c is 'a'..='z' | 'A'..='Z' | '0'..='9' | ' ' | '\t')
const tag_chars = ascii_set_where(c => c is '~' | ' ' | 'a'..='z' | 'A'..='Z')

// A line number and an offset that are each a Size can't add up to more.
const farthest_line = 1 << 57

// The text that opens a marker, and the text that closes it if it's a block comment.
pub data Style { open: Text = "//~", close: Text = "" }
  where not open.is_empty() and is_delimiter(open) and is_delimiter(close)

// Blanks around a delimiter couldn't be told from those around the marker, nor a byte order mark
// from the sample's own.
fn is_delimiter(text: Str) -> Bool {
  text == text.trim() and not text.has('\n') and not text.starts_with(byte_order_mark)
}

pub table Mistake      | advice: Str {
  bad_severity         | "expected hint, note, info, warning or error"
  bad_offset           | "expected a line offset such as @+1 or @-2"
  bad_columns          | "expected columns such as 5 or 5-9"
  no_fragment          | "expected a piece of the message in double quotes"
  unclosed_quote       | "the closing quote is missing"
  bad_escape           | `a backslash has to begin \\, \" or \x{HEX}`
  unclosed_marker      | "the comment has to be closed after the quoted text"
  trailing_text        | "only another marker can follow a marker on its line"
  near_miss            | "write the opening text with just the blanks that the style has, as in //~ and not // ~"
  touches_code         | "put a blank before the marker, or drop the extra character, as in //~ and not ///~"
  needs_configurations | "a list of names needs configurations, so use check_runs, compare_runs or rewrite_runs"
  bad_list             | "expected a list of configurations such as [strict] or [strict,py3.8]"
  repeated_name        | "the list names a configuration twice"
  undeclared_name      | "the list names a configuration that wasn't declared"
}

pub data BadMarker { line: Size, mistake: Mistake }

BadMarker is Shown {
  fn text(self) -> Text { "line {@line}: bad marker: {@mistake.advice}" }
}

pub fn is_name(text: Str) -> Bool {
  not text.is_empty() and text.bytes.all(byte => name_chars.has(byte))
}

// Reads the list that may follow a marker's opening text, and returns it as `as_listed` does. The
// calls that have no configurations declare none.
pub fn read_list(edit scanner: Scanner, declared: [Text]) -> List<Text> fails Mistake {
  claim has_only_advanced(old scanner, scanner)

  if not scanner.eat_token("[") { return [] }
  if declared.is_empty() { fail Mistake.needs_configurations }
  names = read_names(edit scanner)
  if not names.all(name => declared.has(name)) { fail Mistake.undeclared_name }
  if Set.of(names).size < names.size { fail Mistake.repeated_name }
  as_listed(names, declared)
}

// Starts just after the opening bracket.
fn read_names(edit scanner: Scanner) -> List<Text> fails Mistake {
  claim has_only_advanced(old scanner, scanner)

  var names = List<Text>()
  loop {
    decreases scanner.remaining()

    name = scanner.eat_word(name_chars)
    if name.is_empty() { fail Mistake.bad_list }
    names.push(name)
    if scanner.eat_token("]") { return names }
    read_token(edit scanner, ",", :bad_list)
  }
}

// The list that's written for a marker of just these configurations. It's in declared order, and
// empty if they're all there, so two markers apply to the same ones if their lists are equal.
fn as_listed(names: [Text], declared: [Text]) -> List<Text> {
  if names.size == declared.size { [] } else { declared.filter(name => names.has(name)) }
}

// Reads a marker that's on the given line, starting just after its opening text and any list.
pub fn read_marker(
  edit scanner: Scanner,
  marker_line: Size,
  style: Style,
  has_list: Bool = false,
) -> Expectation fails Mistake {
  claim has_only_advanced(old scanner, scanner)

  head = read_head(edit scanner, marker_line, has_list)
  fragment = read_fragment(edit scanner)
  if not style.close.is_empty() { read_token(edit scanner, style.close, :unclosed_marker) }
  Expectation { ..head, fragment }
}

// Reads as far as the fragment's opening quote, and leaves the fragment empty.
fn read_head(edit scanner: Scanner, marker_line: Size, has_list: Bool = false) -> Expectation
    fails Mistake {
  claim has_only_advanced(old scanner, scanner)

  word = scanner.eat_word(letters)
  prove has_only_advanced(old scanner, scanner)
  severity = Severity.from_name(word) else fail Mistake.bad_severity
  offset = if scanner.eat_token("@") { read_offset(edit scanner, marker_line, has_list) } else { 0 }
  columns = read_columns(edit scanner)
  read_token(edit scanner, "\"", :no_fragment)
  Expectation { marker_line, line: marker_line + offset, severity, columns, fragment: "" }
}

// Whether the code that starts this line has what would open a marker, but for its blanks. Taking
// that for a comment would switch an expectation off without a word.
pub fn has_near_miss(line: Str, code: Str, style: Style) -> Bool {
  // Most lines have no quote, and so needn't be searched.
  if not line.has('"') { return false }
  var start = 0
  while code.bytes[start..].find(style.open.bytes[0]) is some(skipped) {
    decreases code.size - start

    start += skipped + 1
    end = end_of_opening(code, start - 1, style) else continue
    var scanner = scan.new(line[end..])
    if scanner.eat_token("[") {
      _ = read_names(edit scanner) catch _ { continue }
    }

    _ = read_head(edit scanner, 0) catch _ { continue }
    return true
  }

  false
}

// Where the opening text ends, if it's at `start` when blanks are ignored.
fn end_of_opening(code: Str, start: Size, style: Style) -> Size? {
  var at = start
  for byte in style.open.bytes {
    if blanks.has(byte) { continue }
    at = code.bytes.skip(at, blanks)
    if code.get(at) != byte { return none }
    at += 1
  }

  at
}

// Whether a marker straight after this code could have opened its comment a character earlier, as
// `///~` does. Removing the marker would then leave that character behind as code.
pub fn would_touch(code: Str, style: Style) -> Bool {
  style.close.is_empty() and code.ends_with(style.open.first_chars(1))
}

// Whether a marker that's written after this text would be read from where it starts. In some
// styles the two could make an earlier opening text between them, or a near miss.
pub fn can_follow(before: Str, marker: Str, style: Style) -> Bool {
  line = before + marker
  line.cut_text(style.open).0.size == before.size and not has_near_miss(line, before, style)
}

pub spec fn has_only_advanced(before: Scanner, after: Scanner) -> Bool {
  after.text == before.text
    and after.rest.size <= before.rest.size
    and after.rest.bytes == before.rest.bytes[before.rest.size - after.rest.size..]
}

fn read_token(edit scanner: Scanner, token: Str, if_absent: Mistake) fails Mistake {
  claim has_only_advanced(old scanner, scanner)

  if not scanner.eat_token(token) { fail if_absent }
}

// The sign is required, since `@3` could be taken to mean the third line of the sample.
fn read_offset(edit scanner: Scanner, marker_line: Size, has_list: Bool) -> Int fails Mistake {
  claim has_only_advanced(old scanner, scanner)

  is_below = scanner.eat("+")
  if not is_below and not scanner.eat("-") { fail Mistake.bad_offset }
  distance = scanner.eat_while(digits).to_int() else fail Mistake.bad_offset
  offset = if is_below { distance } else { -distance }

  // A rewrite may move a marker with a list even if no diagnostic could be on its line. To stay
  // readable, it's limited by that line, and not by how far away that is.
  is_in_range = if has_list {
    -farthest_line - marker_line <= offset <= farthest_line - marker_line
  } else {
    Size.of(distance) is not none
  }

  if not is_in_range { fail Mistake.bad_offset }
  offset
}

fn read_columns(edit scanner: Scanner) -> Columns? fails Mistake {
  claim has_only_advanced(old scanner, scanner)

  first = try scanner.skip_to_token()
  if not first.is_digit() { return none }
  start = read_number(edit scanner) else fail Mistake.bad_columns
  if not scanner.eat("-") { return Columns { start, end: start } }
  end = read_number(edit scanner) else fail Mistake.bad_columns
  Columns { start, end }
}

fn read_number(edit scanner: Scanner) -> Size? {
  claim has_only_advanced(old scanner, scanner)

  Size.of(try scanner.eat_while(digits).to_int())
}

// Starts just after the opening quote.
fn read_fragment(edit scanner: Scanner) -> Text fails Mistake {
  claim has_only_advanced(old scanner, scanner)

  var fragment = ""
  while scanner.next() is some(char) {
    match char {
      '"' => return fragment
      '\\' => fragment.push_char(read_escape(edit scanner) else fail Mistake.bad_escape)
      else => fragment.push_char(char)
    }
  }

  fail Mistake.unclosed_quote
}

// This isn't spelled with a u, because Java acts on a backslash and a u even inside a comment.
fn read_escape(edit scanner: Scanner) -> Char? {
  claim has_only_advanced(old scanner, scanner)

  char = try scanner.next()
  if char is '"' | '\\' { return char }
  if char != 'x' { return none }
  close = if scanner.eat("\{") { "}" } else if scanner.eat("(") { ")" } else { return none }
  code = try scanner.eat_until_text(close).parse_digits(16)
  if not scanner.eat(close) { return none }
  Char.of(try u32.of(code))
}

pub fn write_marker(expectation: Expectation, style: Style, names: [Text] = []) -> Text {
  require names.all(name => is_name(name))
  claim result.starts_with(style.open) and not result.bytes.has('\n')

  var marker = "{style.open} "
  if not names.is_empty() { marker.add("[{names.join(",")}] ") }
  marker.add(expectation.severity.name)
  offset = expectation.offset()
  if offset > 0 { marker.add("@+{offset}") } else if offset < 0 { marker.add("@{offset}") }
  if expectation.columns is some(columns) { marker.add(" {write_columns(columns)}") }
  marker.add(" {quote(expectation.fragment, avoided_in(style))}")
  if not style.close.is_empty() { marker.add(" {style.close}") }
  marker
}

pub fn write_columns(columns: Columns) -> Text {
  if columns.start == columns.end { "{columns.start}" } else { "{columns.start}-{columns.end}" }
}

// What the sample's own language mustn't see inside a block comment. The first two characters of
// its delimiters cover an early `*/`, a nested `/*` and XML's `--`. A comment that one character
// closes, such as Pascal's, is opened by one too.
fn avoided_in(style: Style) -> List<Str> {
  if style.close.is_empty() { return [] }
  close = without_tag(style.close).first_chars(2)
  var avoided: List<Str> = [style.open.first_chars(close.char_count()), close]

  // A tag may have symbols too, so any two that are neighbors could be what ends the comment.
  var at = 0
  for char in style.close.chars {
    pair = style.close[at..].first_chars(2)
    if pair.size > char.utf8_size() and pair.bytes.find_in(non_symbols) is none {
      avoided.push_unique(pair)
    }

    at += char.utf8_size()
  }

  avoided
}

// The language's own part of a closing text, such as the `*/` of `~*/`. That may be all of it, even
// if it's a word.
fn without_tag(close: Str) -> Str {
  rest = close.trim_start_chars(tag_chars)
  if rest.is_empty() { close } else { rest }
}

// Puts the text in quotes, on one line. Escapes break up each of the `avoided` texts.
pub fn quote(text: Str, avoided: [Str] = []) -> Text {
  claim not result.bytes.has('\n')

  // An escape's own brace could close a comment in Pascal or Handlebars.
  (open, close) = if avoided.any(each => each.starts_with("}")) { ("(", ")") } else { ("\{", "}") }
  var quoted = "\"", at = 0, breaks = find_breaks(text, avoided)
  for char in text.chars {
    invariant not quoted.bytes.has('\n')

    is_break = breaks.last() == at
    if is_break { _ = breaks.pop() }
    if is_break or is_unsafe(char) {
      quoted.add("\\x{open}{Int(char).hex(1)}{close}")
    } else {
      if char is '"' | '\\' { quoted.push('\\') }
      quoted.push_char(char)
    }

    at += char.utf8_size()
  }

  quoted + "\""
}

// Where each character starts that would make one of the `avoided` texts, from the last to the
// first. It works backward since an escape begins with a backslash, which may complete another.
fn find_breaks(text: Str, avoided: [Str]) -> List<Size> {
  if avoided.is_empty() { return [] }
  var can_begin = [false; 256], breaks = List<Size>()
  for each in avoided { can_begin[each.bytes[0]] = true }
  for at, byte in reverse text.bytes {
    if not can_begin[byte] and byte != '"' { continue }
    char = text[at..].first_chars(1)
    next = at + char.size
    is_before_escape = breaks.last() == next
      or (text[next..].chars.first() is some(after) and (after is '"' | '\\' or is_unsafe(after)))

    if avoided.any(each => text[at..].starts_with(each))
        or (byte is '"' | '\\' and avoided.has("\\{char}"))
        or (is_before_escape and avoided.has("{char}\\")) {
      breaks.push(at)
    }
  }

  breaks
}

// A compiler may refuse a byte order mark after a file's start, and a markup parser the other two.
fn is_unsafe(char: Char) -> Bool {
  char.is_unsafe_to_print() or char is '\u{feff}' | '\u{fffe}' | '\u{ffff}'
}
