// Brings a sample's markers into line with a plan. It first decides which lines the new sample
// has, while markers still name the old line numbers, and then works out their offsets.
part rewriting_proofs

import ./beside { Additions, has_room, put_beside }
import ./configurations { Comparison, Run }
import ./diagnostic { Diagnostic, Expectation }
import ./planning { Plan, Version, plan_for }
import ./rows {
  Row, are_alike, are_well_cut, diagnostics_follow, ends_with_blank, expectations_follow,
  differ_only_in_markers, has_same_code, have_followed, is_blanks, is_same_place, opens_a_marker,
  text_of,
}
import ./sample { Line, Marker, Sample }
import ./style { Style }
import ./writing { write_marker }

// The diagnostics are the caller's, in the same order, with the lines that they have in `sample`.
pub data Rewritten { sample: Text, diagnostics: List<Diagnostic> }

// The same, for the caller's runs, which are in the order that they were given.
pub data RewrittenRuns { sample: Text, runs: List<Run> }

// The new sample, and where the old one's lines are in it, as in a Layout.
pub type Draft { pub readonly sample: Text, new_numbers: List<Size> }

// The sample has to be a reading of the text, and the comparison one of that sample.
pub fn rewrite(
  text: Str,
  sample: Sample,
  comparison: Comparison,
  style: Style,
  beside_code: Bool,
) -> Draft {
  proved require sample.is_reading_of(text, style)
  claim changes_only_markers(text, result, style)
  claim if comparison.passed() { result.sample == text and result.moves_nothing() }

  proof all_are_read_as_cut(text, sample, style)
  draft = if comparison.passed() {
    Draft { sample: text, new_numbers: List.filled_by(sample.lines.size + 1, at => at + 1) }
  } else {
    carry_out(plan_for(sample, comparison), sample, style, beside_code)
  }

  proof only_markers_change(text, sample, draft, style)
  draft
}

fn carry_out(take plan: Plan, sample: Sample, style: Style, beside_code: Bool) -> Draft {
  proved require is_readable(sample, style)
  claim is_written_from(sample, result, style)

  additions = if beside_code {
    put_beside(plan.added, sample.lines, style)
  } else {
    Additions { apart: take plan.added }
  }

  layout = lay_out(sample, plan.versions, additions)
  body = layout.write(usual_ending(sample), style)
  proof all_is_kept(sample, layout)
  Draft { sample: sample.preamble + body, new_numbers: layout.new_numbers }
}

// The diagnostics, with the lines that they have in the new sample.
pub fn Draft.moved(self, diagnostics: [Diagnostic]) -> List<Diagnostic> {
  claim @has_moved(diagnostics, result)
  claim if @moves_nothing() { result == diagnostics }

  diagnostics.map(each => Diagnostic { ..each, line: new_number(@new_numbers, each.line) })
}

// Whether the markers of the new sample expect just what those of the old one did, in the same
// places.
pub fn Draft.has_kept(self, before: [Expectation], after: [Expectation]) -> Bool {
  claim if result { @has_moved_markers(before, after) }

  after == before.map(each => Expectation {
    ..each,
    marker_line: new_number(@new_numbers, each.marker_line),
    line: new_number(@new_numbers, each.line),
  })
}

// `new_numbers` says where each old line went, and then where the line after the last did. A line
// that was removed has the number of whatever comes next.
type Layout { lines: List<Line> = [], new_numbers: List<Size> = [] }

fn lay_out(sample: Sample, all_versions: [List<Version>], additions: Additions) -> Layout {
  proved require additions.suits(sample.lines)
  claim code_in(result.lines) == code_in(sample.lines)
  claim result.new_numbers.size == sample.lines.size + 1 and result.tracks(sample.lines)
  claim every style: Style {
    if are_writable(sample.lines, style) { are_writable(result.lines, style) }
  }

  last_gap = find_last_gap(sample.lines)
  var layout = Layout {}, versions = all_versions, unplaced = additions.apart[..]
  for index, line in sample.lines {
    invariant code_in(layout.lines) == code_in(sample.lines[..index])
    invariant layout.new_numbers.size == index and layout.tracks(sample.lines)

    // The new markers about the lines above go in the first gap that can take them.
    due = if index == last_gap {
      unplaced.size
    } else if index > 0 and can_insert_between(sample.lines[index - 1], line) {
      unplaced.partition_point(each => each.expectation.line <= index)
    } else {
      0
    }

    layout.add_marker_lines(unplaced[..due], sample)
    unplaced = unplaced[due..]

    added = additions.beside.get(index + 1) else []
    layout.add_old_line(updated_line(line, versions[..line.markers.size], added))
    versions = versions[line.markers.size..]
  }

  layout.add_marker_lines(unplaced, sample)
  layout.new_numbers.push(layout.lines.size + 1)
  layout
}

// How many lines are above the lowest place for a new marker. The empty line after the final line
// ending has to stay last, and so does a line that's still being continued when the sample ends.
fn find_last_gap(lines: [Line]) -> Size {
  has_final_ending = lines.last() is some(last) and last.code.is_empty() and last.markers.is_empty()
  above = if has_final_ending { lines[..lines.size - 1] } else { lines }
  complete = above.find_last_where(line => not line.is_continued()) else return 0
  complete + 1
}

// New markers go below the lines of markers that point up, so that those keep their offsets.
fn can_insert_between(above: Line, below: Line) -> Bool {
  points_up = below.markers.any(each => each.expectation.offset() < 0)
  not above.is_continued() and not (below.code.is_empty() and points_up)
}

// The line with its markers updated and any new ones after them, or none if that leaves nothing of
// it.
fn updated_line(line: Line, versions: [List<Version>], added: [Version]) -> Line? {
  from line
  proved require added.is_empty() or has_room(line)
  claim if result is some(after) {
    after.code == line.code and after.ending == line.ending and is_code(after) == is_code(line)
  } else {
    not is_code(line)
  }

  claim if is_kept(line, versions) and added.is_empty() { result == some(line) }
  claim every style: Style {
    if is_writable(line, style) and result is some(after) { is_writable(after, style) }
  }

  var markers = updated_markers(line, versions)
  for version in added {
    markers.push(new_marker(version, if markers.is_empty() { line.gap_after_code() } else { " " }))
  }

  has_lost_all = markers.is_empty() and not line.markers.is_empty()
  if has_lost_all and line.code.is_empty() { return none }
  trailing_blanks = if has_lost_all or not added.is_empty() { "" } else { line.trailing_blanks }
  Line { ..line, markers, trailing_blanks }
}

// Puts each marker's versions in its place, one space apart. One that says just what the marker did
// keeps its spelling.
fn updated_markers(line: Line, versions: [List<Version>]) -> List<Marker> {
  from line
  claim if is_kept(line, versions) { result == line.markers }
  claim if line.markers.is_empty() { result.is_empty() }
  claim every style: Style {
    if is_writable(line, style) { result.all(each => can_be_written(each, style)) }
  }

  var markers = List<Marker>()
  for at, marker in line.markers {
    invariant if is_kept(line, versions) { markers == line.markers[..at] }

    // The line's indentation, or its gap after the code, outlives its first marker.
    gap = if markers.is_empty() { line.gap_after_code() } else { marker.leading_blanks }
    for index, version in versions[at] {
      is_same = version.names == marker.names and version.expectation == marker.expectation
      markers.push(Marker {
        leading_blanks: if index == 0 { gap } else { " " },
        source: if is_same { marker.source } else { none },
        names: version.names,
        expectation: version.expectation,
      })
    }
  }

  markers
}

// Notes where the next of the sample's lines is now, and adds what's left of it.
fn Layout.add_old_line(edit self, take line: Line?) {
  from line

  @new_numbers.push(@lines.size + 1)
  if take line is some(left) { @lines.push(left) }
}

// Each of these gets a line of its own. That's the default, since a marker at the end of a line
// could land in another comment, or make the line too long for the checker.
fn Layout.add_marker_lines(edit self, added: [Version], sample: Sample) {
  from sample
  claim code_in(@lines) == code_in(old @lines)
  claim if added.is_empty() { @lines == old @lines }
  claim @new_numbers == old @new_numbers and (old @lines).is_prefix_of(@lines)
  claim every style: Style {
    if are_writable(old @lines, style) { are_writable(@lines, style) }
  }

  for version in added {
    indentation = if sample.lines.get(version.expectation.line - 1) is some(line) {
      line.indentation()
    } else {
      ""
    }

    marker = new_marker(version, indentation)
    @lines.push(Line { code: "", markers: [marker], trailing_blanks: "", ending: "" })
  }
}

fn new_marker(version: Version, leading_blanks: Str) -> Marker {
  from leading_blanks

  Marker { leading_blanks, source: none, names: version.names, expectation: version.expectation }
}

// A number that's no place in the sample, such as 0 for the whole file, doesn't move.
fn new_number(new_numbers: [Size], old_number: Int) -> Int {
  new_numbers.get(old_number - 1) else old_number
}

fn Layout.write(self, usual_ending: Str, style: Style) -> Text {
  proved require usual_ending == "\n" or usual_ending == "\r\n"
  claim if are_writable(@lines, style) {
    any rows: List<Row> {
      result.bytes == text_of(rows) and are_well_cut(rows, style) and are_rows_of(@lines, rows)
    }
  }

  var text = ""
  spec var written: List<Row> = []
  for index, line in @lines {
    invariant written.size == index and text.bytes == text_of(written)
    invariant if are_writable(@lines, style) {
      every at, row in written {
        row.is_well_cut(style)
          and row.ending.is_empty() == (at == @lines.size - 1)
          and is_row_of(@lines[at], row)
      }
    }

    markers = @write_markers(line, index + 1, style)
    ending = if index < @lines.size - 1 { ending_of(line, usual_ending) } else { "" }
    text.add(line.code)
    text.add(markers)
    text.add(ending)
    spec written += [Row { code: line.code.bytes, markers: markers.bytes, ending: ending.bytes }]
  }

  text
}

// All that follows the code on the line that now has this number, up to its ending.
fn Layout.write_markers(self, line: Line, number: Size, style: Style) -> Text {
  claim if is_writable(line, style) {
    not result.bytes.has('\n')
      and if line.markers.is_empty() {
        result.is_empty()
      } else {
        opens_a_marker(result.bytes, style)
      }
  }

  // Markers that say the same and keep their offsets are written exactly as they were.
  claim if line.markers.all(each => @keeps_spelling(each, number)) {
    result.bytes == line.row().markers
  }

  var text = ""
  for at, marker in line.markers {
    invariant if is_writable(line, style) {
      not text.bytes.has('\n')
        and if at == 0 { text.is_empty() } else { opens_a_marker(text.bytes, style) }
    }

    before = marker.expectation
    after = Expectation {
      ..before,
      marker_line: number,
      line: new_number(@new_numbers, before.line),
    }

    text.add(marker.leading_blanks)
    spec start = text.size
    if marker.source is some(source) and after.offset() == before.offset() {
      text.add(source)
    } else {
      text.add(write_marker(after, style, marker.names))
    }

    proof if is_writable(line, style) and at == 0 {
      opens_after_blanks(marker.leading_blanks.bytes, text.bytes[start..], style)
    }
  }

  text.add(line.trailing_blanks)
  text
}

// What ends a line that has another below it. An LF alone would take over a CR that ends the code.
fn ending_of(line: Line, usual_ending: Str) -> Str {
  if not line.ending.is_empty() { return line.ending }
  if line.code.ends_with("\r") { "\r\n" } else { usual_ending }
}

fn usual_ending(sample: Sample) -> Str {
  if sample.lines.first()?.ending == "\r\n" { "\r\n" } else { "\n" }
}
