// What the steps of a rewrite claim of each other, and the lemmas that take that over to the terms
// in rows.stet.
part of rewriting

spec fn is_code(line: Line) -> Bool { line.markers.is_empty() or not line.code.is_empty() }

// The code and the ending of each line that has more than markers.
spec fn code_in(lines: [Line]) -> [Row] {
  lines
    .filter(line => is_code(line))
    .map(line => Row { code: line.code.bytes, markers: [], ending: line.ending.bytes })
}

spec fn are_writable(lines: [Line], style: Style) -> Bool {
  lines.all(line => is_writable(line, style))
}

// Once it's written, the line can be cut into the same code and markers again.
spec fn is_writable(line: Line, style: Style) -> Bool {
  not line.code.bytes.has('\n')
    and not line.code.bytes.contains(style.open.bytes)
    and (line.markers.is_empty() or not ends_with_blank(line.code.bytes))
    and line.markers.all(each => can_be_written(each, style))
    and is_blanks(line.trailing_blanks.bytes)
    and (line.trailing_blanks.is_empty() or not line.markers.is_empty())
    and (line.ending == "" or line.ending == "\n" or line.ending == "\r\n")
}

spec fn can_be_written(marker: Marker, style: Style) -> Bool {
  is_blanks(marker.leading_blanks.bytes)
    and if marker.source is some(source) {
      source.starts_with(style.open) and not source.bytes.has('\n')
    }
}

spec fn are_rows_of(lines: [Line], rows: [Row]) -> Bool {
  rows.size == lines.size and every at in 0..lines.size { is_row_of(lines[at], rows[at]) }
}

spec fn is_row_of(line: Line, row: Row) -> Bool {
  row.code == line.code.bytes
    and row.markers.is_empty() == line.markers.is_empty()
    and (row.ending == line.ending.bytes or row.ending.is_empty() or line.ending.is_empty())
}

spec fn rows_in(sample: Sample) -> [Row] { sample.lines.map(line => line.row()) }

spec fn is_written_from(sample: Sample, draft: Draft, style: Style) -> Bool {
  any rows: List<Row> {
    draft.sample.bytes == sample.preamble.bytes + text_of(rows)
      and are_well_cut(rows, style)
      and has_same_code(rows_in(sample), rows)
      and are_same_places(rows_in(sample), rows, draft.new_numbers)
  }
}

spec fn are_same_places(old_rows: [Row], new_rows: [Row], new_numbers: [Size]) -> Bool {
  new_numbers.size == old_rows.size + 1
    and every at, number in new_numbers { is_same_place(old_rows, at + 1, new_rows, number) }
}

spec fn Draft.has_moved_line(self, old_line: Int, new_line: Int) -> Bool {
  new_line == if 1 <= old_line <= @new_numbers.size { @new_numbers[old_line - 1] } else { old_line }
}

pub spec fn Draft.has_moved(self, diagnostics: [Diagnostic], moved: [Diagnostic]) -> Bool {
  moved.size == diagnostics.size and every at, original in diagnostics {
    moved[at] == Diagnostic { ..original, line: moved[at].line }
      and @has_moved_line(original.line, moved[at].line)
  }
}

pub spec fn Draft.has_moved_markers(
  self,
  expectations: [Expectation],
  moved: [Expectation],
) -> Bool {
  moved.size == expectations.size and every at, original in expectations {
    moved[at]
        == Expectation { ..original, marker_line: moved[at].marker_line, line: moved[at].line }
      and @has_moved_line(original.line, moved[at].line)
  }
}

// Each number that has been noted so far is right.
spec fn Layout.tracks(self, old_lines: [Line]) -> Bool {
  every at, number in @new_numbers { is_moved_to(old_lines, at, @lines, number - 1) }
}

spec fn is_moved_to(old_lines: [Line], old_index: Int, lines: [Line], index: Int) -> Bool {
  0 <= old_index <= old_lines.size
    and 0 <= index <= lines.size
    and code_in(old_lines[..old_index]).size == code_in(lines[..index]).size
    and if old_index < old_lines.size and is_code(old_lines[old_index]) {
      index < lines.size and is_code(lines[index])
    }
}

proof fn place_is_kept(sample: Sample, layout: Layout, rows: [Row], at: Size) {
  require at < layout.new_numbers.size, layout.tracks(sample.lines)
  require are_rows_of(layout.lines, rows), are_rows_of(sample.lines, rows_in(sample))
  claim is_same_place(rows_in(sample), at + 1, rows, layout.new_numbers[at])

  new_line = layout.new_numbers[at]
  prove is_moved_to(sample.lines, at, layout.lines, new_line - 1)
  rows_have_the_code(sample.lines[..at], rows_in(sample)[..at])
  rows_have_the_code(layout.lines[..new_line - 1], rows[..new_line - 1])
}

proof fn opens_after_blanks(gap: [u8], rest: [u8], style: Style) {
  require is_blanks(gap), rest.starts_with(style.open.bytes)
  claim opens_a_marker(gap + rest, style)

  prove appears_at(gap + rest, style.open.bytes, gap.size)
}

proof fn still_opens(text: [u8], more: [u8], style: Style) {
  claim if opens_a_marker(text, style) { opens_a_marker(text + more, style) }
}

proof fn rows_have_the_code(lines: [Line], rows: [Row]) {
  require are_rows_of(lines, rows)
  decreases lines.size
  claim are_alike(code_in(lines), rows.filter(row => row.is_code()))

  if lines.size > 0 {
    rows_have_the_code(lines[..lines.size - 1], rows[..rows.size - 1])
  }
}

proof fn read_rows_have_the_code(lines: [Line], rows: [Row]) {
  require are_rows_of(lines, rows),
    every at in 0..lines.size { rows[at].ending == lines[at].ending.bytes }
  decreases lines.size
  claim code_in(lines) == rows.filter(row => row.is_code()).map(row => Row { ..row, markers: [] })

  if lines.size > 0 {
    read_rows_have_the_code(lines[..lines.size - 1], rows[..rows.size - 1])
  }
}

proof fn code_is_kept(sample: Sample, lines: [Line], rows: [Row]) {
  require code_in(lines) == code_in(sample.lines),
    are_rows_of(lines, rows),
    are_rows_of(sample.lines, rows_in(sample))
  claim has_same_code(rows_in(sample), rows)

  rows_have_the_code(lines, rows)
  read_rows_have_the_code(sample.lines, rows_in(sample))
}

// However the layout's markers are written, its code and its places are the sample's.
proof fn all_is_kept(sample: Sample, layout: Layout) {
  require are_rows_of(sample.lines, rows_in(sample)), code_in(layout.lines) == code_in(sample.lines)
  require layout.new_numbers.size == sample.lines.size + 1, layout.tracks(sample.lines)
  claim every rows: List<Row> {
    if are_rows_of(layout.lines, rows) {
      has_same_code(rows_in(sample), rows)
        and are_same_places(rows_in(sample), rows, layout.new_numbers)
    }
  } by {
    code_is_kept(sample, layout.lines, rows)
    prove every at, number in layout.new_numbers {
      is_same_place(rows_in(sample), at + 1, rows, number)
    } by {
      place_is_kept(sample, layout, rows, at)
    }
  }
}

proof fn is_read_as_cut(line: Line, number: Int, style: Style) {
  require line.is_well_read(number, style)
  claim is_writable(line, style) and line.row().is_well_cut(style) and is_row_of(line, line.row())

  prove every each in line.markers { not each.text().has('\n') }

  if line.markers.first() is some(first) {
    rest = line.markers[1..].flat_map(each => each.text()) + line.trailing_blanks.bytes
    prove line.row().markers == first.text() + rest
    opens_after_blanks(first.leading_blanks.bytes, (first.source else "").bytes, style)
    still_opens(first.text(), rest, style)
  }
}

proof fn all_are_read_as_cut(text: Str, sample: Sample, style: Style) {
  require sample.is_reading_of(text, style)
  claim are_writable(sample.lines, style)
    and are_well_cut(rows_in(sample), style)
    and are_rows_of(sample.lines, rows_in(sample))
  claim text.bytes == sample.preamble.bytes + text_of(rows_in(sample))

  prove every at, line in sample.lines {
    is_writable(line, style) and line.row().is_well_cut(style) and is_row_of(line, line.row())
  } by {
    is_read_as_cut(line, at + 1, style)
  }

  flat_map_same(sample.lines, line => line.row().text(), rows_in(sample), row => row.text())
}

// This holds of every sample that `parse` returns.
spec fn is_readable(sample: Sample, style: Style) -> Bool {
  are_writable(sample.lines, style) and are_rows_of(sample.lines, rows_in(sample))
}

// The draft has the text's code, and whatever it moves stays with that code.
pub spec fn changes_only_markers(text: Str, draft: Draft, style: Style) -> Bool {
  differ_only_in_markers(text, draft.sample, style)
    and (every diagnostics: List<Diagnostic>, moved: List<Diagnostic> {
      if draft.has_moved(diagnostics, moved) {
        diagnostics_follow(text, diagnostics, draft.sample, moved, style)
      }
    })
    and every expectations: List<Expectation>, moved: List<Expectation> {
      if draft.has_moved_markers(expectations, moved) {
        expectations_follow(text, expectations, draft.sample, moved, style)
      }
    }
}

proof fn only_markers_change(text: Str, sample: Sample, draft: Draft, style: Style) {
  require sample.is_reading_of(text, style), is_written_from(sample, draft, style)
  claim changes_only_markers(text, draft, style)

  all_are_read_as_cut(text, sample, style)
}

pub spec fn Draft.moves_nothing(self) -> Bool {
  every at, number in @new_numbers { number == at + 1 }
}

// Each of the line's markers has just one version, which says what it does.
spec fn is_kept(line: Line, versions: [List<Version>]) -> Bool {
  versions.size == line.markers.size and every at, marker in line.markers {
    versions[at].size == 1
      and versions[at][0].names == marker.names
      and versions[at][0].expectation == marker.expectation
  }
}

// The marker is one of the sample's own, and has the same offset on the line with this number.
spec fn Layout.keeps_spelling(self, marker: Marker, number: Int) -> Bool {
  wanted = marker.expectation
  line = @new_numbers.get(wanted.line - 1) else wanted.line
  marker.source is not none and line - number == wanted.line - wanted.marker_line
}
