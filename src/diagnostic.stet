// What a checker reports, what a marker expects, and when the one satisfies the other.

// These go from the mildest to the most severe.
pub type Severity = hint | note | info | warning | error

// The package only compares these numbers, so they're counted in whatever way the checker counts.
pub data Columns { start: Size, end: Size }

// As a marker or a report shows them.
pub fn write_columns(columns: Columns) -> Text {
  if columns.start == columns.end { "{columns.start}" } else { "{columns.start}-{columns.end}" }
}

// Lines are counted from 1. The line needn't be in the sample: some checkers use 0 for a complaint
// about the whole file, or the line after the last for one about its end.
pub data Diagnostic { severity: Severity, line: Size, columns: Columns? = none, message: Text }

// It has every field, so only diagnostics that are equal can tie.
internal fn Diagnostic.sort_key(self) -> (Size, Int, Int, Int, Str) {
  (@line, @columns?.start else -1, @columns?.end else -1, -Int(@severity), @message[..])
}

// What the marker on `marker_line` says will be reported on `line`.
pub data Expectation {
  marker_line: Size,
  line: Int,
  severity: Severity,
  columns: Columns? = none,
  fragment: Text,
}

pub fn Expectation.offset(self) -> Int { @line - @marker_line }

// Whether the diagnostic is where the marker says. A marker without columns accepts any.
pub fn Expectation.is_at(self, diagnostic: Diagnostic) -> Bool {
  @line == diagnostic.line and (@columns is none or @columns == diagnostic.columns)
}

// Whether the diagnostic says what the marker says, wherever it is.
pub fn Expectation.describes(self, diagnostic: Diagnostic) -> Bool {
  @severity == diagnostic.severity and diagnostic.message.contains(@fragment)
}

pub fn Expectation.is_satisfied_by(self, diagnostic: Diagnostic) -> Bool {
  claim result
    == (@line == diagnostic.line
      and @severity == diagnostic.severity
      and diagnostic.message.contains(@fragment)
      and if @columns is some(columns) { diagnostic.columns == some(columns) })

  @is_at(diagnostic) and @describes(diagnostic)
}
