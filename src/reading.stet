// Reads a single marker, such as `//~ [strict] warning@-1 5-9 "unused variable"`.
import scan { Scanner }
import ./diagnostic { Columns, Expectation, Severity }
import ./mistake { Mistake }
import ./names { name_chars }
import ./style { Style }

const digits = ascii_set("0123456789")
const letters = ascii_set_where(c => c is 'a'..='z' | 'A'..='Z')

// Any Size can be an offset. A line number and an offset can't add up to more than twice that.
const longest_offset = 1 << 56
const farthest_line = 2 * longest_offset

// Reads a marker that's on the given line, starting just after its opening text. Returns the
// configurations that it applies to, as a Marker has them, and what it expects. The calls that have
// no configurations declare none.
pub fn read_marker(
  edit scanner: Scanner,
  marker_line: Size,
  style: Style,
  declared: [Text] = [],
) -> (List<Text>, Expectation) fails Mistake {
  claim has_only_advanced(old scanner, scanner)

  names = read_list(edit scanner, declared)
  head = read_head(edit scanner, marker_line, is_for_all: names.is_empty())
  fragment = read_fragment(edit scanner)
  if not style.close.is_empty() { read_token(edit scanner, style.close, :unclosed_marker) }
  (names, Expectation { ..head, fragment })
}

// The names are in declared order, and a list that has them all is as good as none. So two markers
// apply to the same configurations if their lists are equal.
fn read_list(edit scanner: Scanner, declared: [Text]) -> List<Text> fails Mistake {
  claim has_only_advanced(old scanner, scanner)

  if not scanner.eat_token("[") { return [] }
  if declared.is_empty() { fail Mistake.needs_configurations }
  names = read_names(edit scanner)
  if not names.all(name => declared.has(name)) { fail Mistake.undeclared_name }
  if Set.of(names).size < names.size { fail Mistake.repeated_name }
  if names.size == declared.size { [] } else { declared.filter(name => names.has(name)) }
}

// Starts just after the opening bracket.
pub fn read_names(edit scanner: Scanner) -> List<Text> fails Mistake {
  claim has_only_advanced(old scanner, scanner)

  var names = List<Text>()
  loop {
    decreases scanner.remaining()

    name = scanner.eat_word(name_chars)
    if name.is_empty() { fail Mistake.bad_list }
    names.push(name)
    if scanner.eat_token("]") { return names }
    read_token(edit scanner, ",", :bad_list)
  }
}

// Reads from the severity to the fragment's opening quote, and leaves the fragment empty.
pub fn read_head(edit scanner: Scanner, marker_line: Size, is_for_all: Bool) -> Expectation
    fails Mistake {
  claim has_only_advanced(old scanner, scanner)

  word = scanner.eat_word(letters)
  severity = Severity.from_name(word) else fail Mistake.bad_severity
  offset = read_offset(edit scanner)

  // A rewrite may move a marker of a configuration that wasn't run, even if no diagnostic could be
  // on its line. To stay readable, it's limited by that line, and not by how far away that is.
  is_in_range = if is_for_all {
    -longest_offset <= offset <= longest_offset
  } else {
    -farthest_line - marker_line <= offset <= farthest_line - marker_line
  }

  if not is_in_range { fail Mistake.bad_offset }
  columns = read_columns(edit scanner)
  read_token(edit scanner, "\"", :no_fragment)
  Expectation { marker_line, line: marker_line + offset, severity, columns, fragment: "" }
}

fn read_token(edit scanner: Scanner, token: Str, if_absent: Mistake) fails Mistake {
  claim has_only_advanced(old scanner, scanner)

  if not scanner.eat_token(token) { fail if_absent }
}

// The sign is required, since `@3` could be taken to mean the third line of the sample.
fn read_offset(edit scanner: Scanner) -> Int fails Mistake {
  claim has_only_advanced(old scanner, scanner)

  if not scanner.eat_token("@") { return 0 }
  is_below = scanner.eat("+")
  if not is_below and not scanner.eat("-") { fail Mistake.bad_offset }
  distance = scanner.eat_while(digits).to_int() else fail Mistake.bad_offset
  if is_below { distance } else { -distance }
}

fn read_columns(edit scanner: Scanner) -> Columns? fails Mistake {
  claim has_only_advanced(old scanner, scanner)

  first = try scanner.skip_to_token()
  if not first.is_digit() { return none }
  start = read_number(edit scanner) else fail Mistake.bad_columns
  if not scanner.eat("-") { return Columns { start, end: start } }
  end = read_number(edit scanner) else fail Mistake.bad_columns
  Columns { start, end }
}

fn read_number(edit scanner: Scanner) -> Size? {
  claim has_only_advanced(old scanner, scanner)

  Size.of(try scanner.eat_while(digits).to_int())
}

// Starts just after the opening quote.
fn read_fragment(edit scanner: Scanner) -> Text fails Mistake {
  claim has_only_advanced(old scanner, scanner)

  var fragment = ""
  while scanner.next() is some(char) {
    match char {
      '"' => return fragment
      '\\' => fragment.push_char(read_escape(edit scanner) else fail Mistake.bad_escape)
      else => fragment.push_char(char)
    }
  }

  fail Mistake.unclosed_quote
}

// This isn't spelled with a u, because Java acts on a backslash and a u even inside a comment.
fn read_escape(edit scanner: Scanner) -> Char? {
  claim has_only_advanced(old scanner, scanner)

  char = try scanner.next()
  if char is '"' | '\\' { return char }
  if char != 'x' { return none }
  close = if scanner.eat("\{") { "}" } else if scanner.eat("(") { ")" } else { return none }
  code = try scanner.eat_until_text(close).parse_digits(16)
  if not scanner.eat(close) { return none }
  Char.of(try u32.of(code))
}

spec fn has_only_advanced(before: Scanner, after: Scanner) -> Bool {
  after.text == before.text
    and after.rest.size <= before.rest.size
    and after.rest.bytes == before.rest.bytes[before.rest.size - after.rest.size..]
}
