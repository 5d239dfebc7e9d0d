// Brings a sample's markers into line with a report. It first decides which lines the new sample
// has, while markers still name the old line numbers, and then works out their offsets.
import ./diagnostic { Diagnostic, Expectation }
import ./marker { Style, blanks, write_marker }
import ./report { Finding, Report }
import ./sample { Line, Marker, Sample }

// The diagnostics are the caller's, in the same order, with the lines that they have in `sample`.
pub data Rewritten { sample: Text, diagnostics: List<Diagnostic> }

// The report has to be the one for this sample and these diagnostics.
pub fn rewrite(
  sample: Sample,
  report: Report,
  diagnostics: [Diagnostic],
  style: Style,
) -> Rewritten {
  layout = lay_out(sample, report)
  Rewritten {
    sample: sample.preamble + layout.write(usual_ending(sample), style),
    diagnostics: diagnostics.map(each => Diagnostic { ..each, line: layout.new_number(each.line) }),
  }
}

// `new_numbers` says where each old line went, and then where the line after the last did. A line
// that was removed has the number of whatever comes next.
type Layout { lines: List<Line> = [], new_numbers: List<Size> = [] }

fn lay_out(sample: Sample, report: Report) -> Layout {
  var layout = Layout {}, findings = report.findings[..], unmarked = report.unexpected[..]
  for index, line in sample.lines {
    // The empty line after the final line ending has to stay last.
    is_end = index == sample.lines.size - 1 and line.code.is_empty() and line.markers.is_empty()
    due = if is_end {
      unmarked.size
    } else if index > 0 and can_insert_between(sample.lines[index - 1], line) {
      unmarked.partition_point(each => each.line <= index)
    } else {
      0
    }

    layout.add_markers(unmarked[..due], sample)
    unmarked = unmarked[due..]
    layout.add_line(line, findings[..line.markers.size])
    findings = findings[line.markers.size..]
  }

  layout.add_markers(unmarked, sample)
  layout.new_numbers.push(layout.lines.size + 1)
  layout
}

// A comment after a backslash would cut a continued line in two. New markers also go below any
// that are already under a line, so that those keep their offsets.
fn can_insert_between(above: Line, below: Line) -> Bool {
  points_up = below.markers.any(each => each.expectation.offset() < 0)
  not above.code.ends_with("\\") and not (below.code.is_empty() and points_up)
}

// Adds an old line with its markers updated, unless that leaves nothing of it.
fn Layout.add_line(edit self, line: Line, findings: [Finding]) {
  from line

  @new_numbers.push(@lines.size + 1)
  var markers = List<Marker>()
  for at, marker in line.markers {
    expectation = updated(findings[at]) else continue
    markers.push(Marker {
      // The line's indentation, or its gap after the code, outlives its first marker.
      leading_blanks: line.markers[if markers.is_empty() { 0 } else { at }].leading_blanks,
      source: if expectation == marker.expectation { marker.source } else { none },
      expectation,
    })
  }

  if markers.is_empty() and not line.markers.is_empty() {
    if not line.code.is_empty() { @lines.push(Line { ..line, markers, trailing_blanks: "" }) }
  } else {
    @lines.push(Line { ..line, markers })
  }
}

// What the marker should say, or none if it should go. Only the parts that were wrong change.
fn updated(finding: Finding) -> Expectation? {
  wanted = finding.expectation
  match finding.outcome {
    :satisfied(_) => wanted
    :misplaced(got) => Expectation {
      ..wanted,
      line: got.line,
      columns: if wanted.columns is none { none } else { got.columns },
    }
    :reworded(got) => Expectation { ..wanted, fragment: headline(got.message) }
    :missing => none
  }
}

// Each new marker gets a line of its own, since one at the end of a line could land in another
// comment, or make the line too long for the checker.
fn Layout.add_markers(edit self, diagnostics: [Diagnostic], sample: Sample) {
  from sample

  for diagnostic in diagnostics {
    code = sample.lines.get(diagnostic.line - 1)?.code else ""
    expectation = Expectation {
      marker_line: @lines.size + 1,
      line: diagnostic.line,
      severity: diagnostic.severity,
      columns: diagnostic.columns,
      fragment: headline(diagnostic.message),
    }

    indentation = code[..code.bytes.skip(0, blanks)]
    marker = Marker { leading_blanks: indentation, source: none, expectation }
    @lines.push(Line { code: "", markers: [marker], trailing_blanks: "", ending: "" })
  }
}

// The rest of a long message tends to be advice or an excerpt, which would swamp the sample.
fn headline(message: Str) -> Text { message.trim_start().cut('\n').0.trim_end() }

// A number that's no place in the sample, such as 0 for the whole file, doesn't move.
fn Layout.new_number(self, old_number: Int) -> Int {
  @new_numbers.get(old_number - 1) else old_number
}

fn Layout.write(self, usual_ending: Str, style: Style) -> Text {
  var text = ""
  for index, line in @lines {
    text.add(line.code)
    for marker in line.markers {
      before = marker.expectation
      after = Expectation { ..before, marker_line: index + 1, line: @new_number(before.line) }
      text.add(marker.leading_blanks)
      if marker.source is some(source) and after.offset() == before.offset() {
        text.add(source)
      } else {
        text.add(write_marker(after, style))
      }
    }

    text.add(line.trailing_blanks)
    if index < @lines.size - 1 { text.add(ending_of(line, usual_ending)) }
  }

  text
}

// What ends a line that has another below it. An LF alone would take over a CR that ends the code.
fn ending_of(line: Line, usual_ending: Str) -> Str {
  if not line.ending.is_empty() { return line.ending }
  if line.code.ends_with("\r") { "\r\n" } else { usual_ending }
}

fn usual_ending(sample: Sample) -> Str {
  if sample.lines.first()?.ending == "\r\n" { "\r\n" } else { "\n" }
}
