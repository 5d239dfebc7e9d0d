// Takes a sample apart into lines, and each line into its code and its markers.
import scan
import ./diagnostic { Expectation }
import ./mistake { BadMarker, Mistake }
import ./reading { read_marker }
import ./rows { Row, is_blanks }
import ./slips { has_near_miss, would_touch }
import ./style { Style, blanks, byte_order_mark }

// There's one more line than there are line endings, so a sample that ends with one has an empty
// last line. That's where checkers report the end of the file.
pub data Sample { preamble: Str, lines: List<Line> }

// Its parts, joined in this order, are the line exactly as it was written. The blanks around a
// marker aren't part of the code, so that removing the marker leaves none behind.
pub data Line { code: Str, markers: List<Marker>, trailing_blanks: Str, ending: Str }

// A marker that a rewrite added or changed has no source. `names` has the configurations that it
// applies to, in declared order, or is empty if that's all of them.
pub data Marker {
  leading_blanks: Str,
  source: Str?,
  names: List<Text> = [],
  expectation: Expectation,
}

pub fn parse(text: Str, style: Style, declared: [Text] = []) -> Sample fails BadMarker {
  claim if succeeds { result.is_reading_of(text, style) }

  (preamble, body) = if text.strip_prefix(byte_order_mark) is some(rest) {
    (byte_order_mark, rest)
  } else {
    ("", text)
  }

  pieces = split_lines(body)
  var lines = List<Line>()
  for index, piece in pieces {
    invariant lines.size == index

    // Each line so far has every byte of its piece. Without this, the proof takes a long search.
    invariant every at, line in lines {
      line.row().text() == pieces[at].bytes
        and line.is_well_read(at + 1, style)
        and line.ending.is_empty() == (at == pieces.size - 1)
    }

    number = index + 1
    line = parse_line(piece, number, style, declared) catch mistake {
      fail BadMarker { line: number, mistake }
    }

    lines.push(line)
  }

  proof flat_map_same(lines, line => line.row().text(), pieces, piece => piece.bytes)
  Sample { preamble, lines }
}

// Each piece but the last ends with an LF.
fn split_lines(text: Str) -> List<Str> {
  from text
  claim result.size > 0 and result.flat_map(piece => piece.bytes) == text.bytes
  claim every at, piece in result {
    is_one_line(piece) and piece.ends_with("\n") == (at < result.size - 1)
  }

  var pieces = List<Str>(), rest = text
  while rest.find('\n') is some(end) {
    decreases rest.size

    pieces.push(rest[..end + 1])
    rest = rest[end + 1..]
  }

  pieces.push(rest)
  pieces
}

spec fn is_one_line(text: Str) -> Bool {
  text.is_empty() or not text.bytes[..text.size - 1].has('\n')
}

// Code can't follow a marker, because rewriting the marker would move that code to other columns.
fn parse_line(text: Str, number: Size, style: Style, declared: [Text]) -> Line fails Mistake {
  proved require is_one_line(text)
  claim if succeeds { result.row().text() == text.bytes }
  claim if succeeds { result.is_well_read(number, style) }
  claim if succeeds { result.ending.is_empty() == not text.ends_with("\n") }

  ending = if text.ends_with("\r\n") { "\r\n" } else if text.ends_with("\n") { "\n" } else { "" }
  content = text.trim_suffix(ending)
  prove text.bytes == content.bytes + ending.bytes
  prove not content.bytes.has('\n')
  (before, after) = content.cut_text(style.open)
  prove every at in 0..before.size + 1 { not appears_at(before.bytes, style.open.bytes, at) } by {
    utf8_match(content.bytes, style.open.bytes, at)
  }

  if has_near_miss(content, before, style) { fail Mistake.near_miss }
  if after is none {
    return Line { code: content, markers: [], trailing_blanks: "", ending }
  }

  if would_touch(before, style) { fail Mistake.touches_code }
  code = before.trim_end_chars(blanks)
  prove content.bytes == code.bytes + content.bytes[code.size..]
  var scanner = scan.new(content[code.size..]), markers = List<Marker>()
  loop {
    decreases scanner.remaining()
    invariant scanner.text.bytes == markers.flat_map(each => each.text()) + scanner.rest.bytes
    invariant markers.all(each => each.is_well_read(number, style))

    leading_blanks = scanner.eat_while(blanks)
    prove is_blanks(leading_blanks.bytes)
    if scanner.is_at_end() {
      prove not markers.is_empty()
      prove content.bytes
        == code.bytes + (markers.flat_map(each => each.text()) + leading_blanks.bytes)
      return Line { code, markers, trailing_blanks: leading_blanks, ending }
    }

    from_start = scanner.rest
    if not scanner.eat(style.open) { fail Mistake.trailing_text }
    (names, expectation) = read_marker(edit scanner, number, style, declared)
    source = from_start[..from_start.size - scanner.remaining()]
    markers.push(Marker { leading_blanks, source, names, expectation })
  }
}

// The blanks that the line starts with. If it has only markers, those belong to the first.
pub fn Line.indentation(self) -> Str {
  claim is_blanks(result.bytes)

  start = if @code.is_empty() and @markers.first() is some(first) {
    first.leading_blanks
  } else {
    @code
  }

  start[..start.bytes.skip(0, blanks)]
}

// The blanks between the code and its first marker, or those that a first marker would get.
pub fn Line.gap_after_code(self) -> Str {
  if @markers.first() is some(first) { first.leading_blanks } else { " " }
}

// A comment below such a line would become part of it. C compilers allow blanks after the
// backslash.
pub fn Line.is_continued(self) -> Bool { @code.trim_end_chars(blanks).ends_with("\\") }

// They're in the order in which their markers are written.
pub fn Sample.expectations(self) -> List<Expectation> {
  @lines.flat_map(line => line.markers.map(each => each.expectation))
}

// The same, for just the markers that apply to the configuration.
pub fn Sample.expectations_of(self, name: Str) -> List<Expectation> {
  @lines.flat_map(line => line.markers.filter_map(each => if each.applies_to(name) {
    each.expectation
  } else {
    none
  }))
}

pub fn Marker.applies_to(self, name: Str) -> Bool { @names.is_empty() or @names.has(name) }

// The sample has every byte of the text, and no marker has been taken for code.
pub spec fn Sample.is_reading_of(self, text: Str, style: Style) -> Bool {
  @preamble == (if text.starts_with(byte_order_mark) { byte_order_mark } else { "" })
    and text.bytes == @preamble.bytes + @lines.flat_map(line => line.row().text())
    and @lines.size > 0
    and every at, line in @lines {
      line.is_well_read(at + 1, style) and line.ending.is_empty() == (at == @lines.size - 1)
    }
}

pub spec fn Line.is_well_read(self, number: Int, style: Style) -> Bool {
  not @code.bytes.has('\n')
    and not @code.bytes.contains(style.open.bytes)
    and (@ending == "" or @ending == "\n" or @ending == "\r\n")
    and is_blanks(@trailing_blanks.bytes)
    and @markers.all(each => each.is_well_read(number, style))
    and if @markers.is_empty() {
      @trailing_blanks.is_empty()
    } else {
      @code.is_empty() or not blanks.has(@code.bytes[@code.size - 1])
    }
}

pub spec fn Marker.is_well_read(self, number: Int, style: Style) -> Bool {
  is_blanks(@leading_blanks.bytes)
    and @expectation.marker_line == number
    and @source is some(source)
    and source.starts_with(style.open)
    and not source.bytes.has('\n')
}

pub spec fn Line.row(self) -> Row {
  Row {
    code: @code.bytes,
    markers: @markers.flat_map(each => each.text()) + @trailing_blanks.bytes,
    ending: @ending.bytes,
  }
}

pub spec fn Marker.text(self) -> [u8] { @leading_blanks.bytes + (@source else "").bytes }
