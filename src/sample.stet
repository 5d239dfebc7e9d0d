// Takes a sample apart into lines, and each line into its code and its markers.
import scan
import ./diagnostic { Expectation }
import ./marker { BadMarker, Mistake, Style, blanks, byte_order_mark, read_marker }

// There's one more line than there are line endings, so a sample that ends with one has an empty
// last line. That's where checkers report the end of the file.
pub data Sample { preamble: Str, lines: List<Line> }

// Its parts, joined in this order, are the line exactly as it was written. The blanks around a
// marker aren't part of the code, so that removing the marker leaves none behind.
pub data Line { code: Str, markers: List<Marker>, trailing_blanks: Str, ending: Str }

// A marker that a rewrite added or changed has no source.
pub data Marker { leading_blanks: Str, source: Str?, expectation: Expectation }

pub fn parse(text: Str, style: Style) -> Sample fails BadMarker {
  (preamble, body) = if text.strip_prefix(byte_order_mark) is some(rest) {
    (byte_order_mark, rest)
  } else {
    ("", text)
  }

  var pieces = body.split_inclusive('\n'), lines = List<Line>()
  if body.is_empty() or body.ends_with("\n") { pieces.push("") }
  for index, piece in pieces {
    number = index + 1
    line = parse_line(piece, number, style) catch mistake {
      fail BadMarker { line: number, mistake }
    }

    lines.push(line)
  }

  Sample { preamble, lines }
}

// Code can't follow a marker, because rewriting the marker would move that code to other columns.
fn parse_line(text: Str, number: Size, style: Style) -> Line fails Mistake {
  ending = if text.ends_with("\r\n") { "\r\n" } else if text.ends_with("\n") { "\n" } else { "" }
  content = text.trim_suffix(ending)
  (before, after) = content.cut_text(style.open)
  if after is none {
    return Line { code: content, markers: [], trailing_blanks: "", ending }
  }

  code = before.trim_end_chars(blanks)
  var scanner = scan.new(content[code.size..]), markers = List<Marker>()
  loop {
    decreases scanner.remaining()

    leading_blanks = scanner.eat_while(blanks)
    if scanner.is_at_end() {
      return Line { code, markers, trailing_blanks: leading_blanks, ending }
    }

    start = scanner.offset()
    if not scanner.eat(style.open) { fail Mistake.trailing_text }
    expectation = read_marker(edit scanner, number, style)
    markers.push(Marker { leading_blanks, source: scanner.text_since(start), expectation })
  }
}

// They're in the order in which their markers are written.
pub fn Sample.expectations(self) -> List<Expectation> {
  @lines.flat_map(line => line.markers.map(each => each.expectation))
}
