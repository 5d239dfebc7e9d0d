// The terms in which claims speak of a sample's text. They say nothing of how it's read or written.
import ./diagnostic { Diagnostic, Expectation }
import ./style { Style, blanks, byte_order_mark }

// One line as it's written. The blanks around its markers count as part of them.
pub spec data Row { code: [u8], markers: [u8], ending: [u8] }

pub spec fn Row.text(self) -> [u8] { @code + @markers + @ending }

// Every line is code, even an empty one, unless it has only markers.
pub spec fn Row.is_code(self) -> Bool { @markers.is_empty() or not @code.is_empty() }

// The two texts differ in nothing but their markers.
pub spec fn differ_only_in_markers(before: Str, after: Str, style: Style) -> Bool {
  any old_rows: List<Row> {
    any new_rows: List<Row> { are_versions(before, old_rows, after, new_rows, style) }
  }
}

pub spec fn are_versions(
  before: Str,
  old_rows: [Row],
  after: Str,
  new_rows: [Row],
  style: Style,
) -> Bool {
  preamble = if before.starts_with(byte_order_mark) { byte_order_mark } else { "" }
  before.bytes == preamble.bytes + text_of(old_rows)
    and after.bytes == preamble.bytes + text_of(new_rows)
    and are_well_cut(old_rows, style)
    and are_well_cut(new_rows, style)
    and has_same_code(old_rows, new_rows)
}

pub spec fn text_of(rows: [Row]) -> [u8] { rows.flat_map(row => row.text()) }

// The text is cut at each line ending, and before the blanks that lead to a line's first marker.
pub spec fn are_well_cut(rows: [Row], style: Style) -> Bool {
  every at, row in rows {
    row.is_well_cut(style) and row.ending.is_empty() == (at == rows.size - 1)
  }
}

pub spec fn Row.is_well_cut(self, style: Style) -> Bool {
  not @code.has('\n')
    and not @code.contains(style.open.bytes)
    and not @markers.has('\n')
    and (@markers.is_empty() or (opens_a_marker(@markers, style) and not ends_with_blank(@code)))
    and (@ending.is_empty() or @ending == "\n" or @ending == "\r\n")
}

pub spec fn opens_a_marker(text: [u8], style: Style) -> Bool {
  any at in 0..text.size {
    is_blanks(text[..at]) and appears_at(text, style.open.bytes, at)
  }
}

pub spec fn is_blanks(text: [u8]) -> Bool { text.all(byte => blanks.has(byte)) }

pub spec fn ends_with_blank(text: [u8]) -> Bool {
  text.size > 0 and blanks.has(text[text.size - 1])
}

// The lines of code are the same, in the same order. So are their endings, except that a text's
// last line has none.
pub spec fn has_same_code(before: [Row], after: [Row]) -> Bool {
  are_alike(before.filter(row => row.is_code()), after.filter(row => row.is_code()))
}

pub spec fn are_alike(before: [Row], after: [Row]) -> Bool {
  before.size == after.size and every at in 0..before.size { before[at].is_like(after[at]) }
}

pub spec fn Row.is_like(self, other: Row) -> Bool {
  @code == other.code and (@ending == other.ending or @ending.is_empty() or other.ending.is_empty())
}

// Each diagnostic is as it was, except that it has moved with its line.
pub spec fn diagnostics_follow(
  before: Str,
  diagnostics: [Diagnostic],
  after: Str,
  moved: [Diagnostic],
  style: Style,
) -> Bool {
  any old_rows: List<Row> {
    any new_rows: List<Row> {
      are_versions(before, old_rows, after, new_rows, style)
        and have_followed(old_rows, diagnostics, new_rows, moved)
    }
  }
}

pub spec fn have_followed(
  old_rows: [Row],
  diagnostics: [Diagnostic],
  new_rows: [Row],
  moved: [Diagnostic],
) -> Bool {
  moved.size == diagnostics.size and every at, original in diagnostics {
    moved[at] == Diagnostic { ..original, line: moved[at].line }
      and is_same_place(old_rows, original.line, new_rows, moved[at].line)
  }
}

// Each marker expects the same as it did, of the same place.
pub spec fn expectations_follow(
  before: Str,
  expectations: [Expectation],
  after: Str,
  moved: [Expectation],
  style: Style,
) -> Bool {
  any old_rows: List<Row> {
    any new_rows: List<Row> {
      are_versions(before, old_rows, after, new_rows, style)
        and expect_the_same(old_rows, expectations, new_rows, moved)
    }
  }
}

pub spec fn expect_the_same(
  old_rows: [Row],
  expectations: [Expectation],
  new_rows: [Row],
  moved: [Expectation],
) -> Bool {
  moved.size == expectations.size and every at, original in expectations {
    moved[at]
        == Expectation { ..original, marker_line: moved[at].marker_line, line: moved[at].line }
      and is_same_place(old_rows, original.line, new_rows, moved[at].line)
  }
}

// The two lines have as many lines of code above them, and if the old one is code, so is the new. A
// number that's neither a line nor the one after the last doesn't change.
pub spec fn is_same_place(old_rows: [Row], old_line: Int, new_rows: [Row], new_line: Int) -> Bool {
  if old_line < 1 or old_line > old_rows.size + 1 { return new_line == old_line }
  1 <= new_line <= new_rows.size + 1
    and old_rows[..old_line - 1].count(row => row.is_code())
      == new_rows[..new_line - 1].count(row => row.is_code())
    and if old_line <= old_rows.size and old_rows[old_line - 1].is_code() {
      new_line <= new_rows.size and new_rows[new_line - 1].is_code()
    }
}
