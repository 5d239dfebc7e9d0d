// Samples and diagnostics for generated tests. They're drawn from few values, so that they often
// compete for each other.
import expected { Columns, Diagnostic, Severity, Style }

pub type LineNumber = Int where 0 <= it <= 5
pub type Offset = Int where -2 <= it <= 2

pub table Level | severity: Severity {
  mild          | :warning
  severe        | :error
}

pub table Place | columns: Columns?            | source: Str {
  anywhere      | none                         | ""
  left          | Columns { start: 1, end: 1 } | " 1"
  right         | Columns { start: 1, end: 4 } | " 1-4"
}

pub table Words | message: Str {
  nothing       | ""
  a             | "a"
  b             | "b"
  ab            | "ab"
}

pub data Said { line: LineNumber, level: Level, place: Place, words: Words }

pub fn Said.diagnostic(self) -> Diagnostic {
  Diagnostic {
    severity: @level.severity,
    line: @line,
    columns: @place.columns,
    message: @words.message,
  }
}

pub data Mark { offset: Offset, level: Level, place: Place, words: Words }

pub fn Mark.source(self, style: Style = Style {}) -> Text {
  sign = if @offset < 0 { "" } else { "+" }
  body = "{@level.severity.name}@{sign}{@offset}{@place.source} \"{@words.message}\""
  "{style.open} {body}{style.close}"
}

// A sample of three lines, with these markers on the second.
pub fn sample_with(marks: [Mark]) -> Text {
  "first\nsecond {marks.map(mark => mark.source()).join(" ")}\nthird\n"
}

// Whether the diagnostic satisfies the marker in that sample, going by README.md alone.
pub fn Mark.accepts(self, said: Said) -> Bool {
  said.line == 2 + @offset
    and said.level == @level
    and (@place == :anywhere or said.place == @place)
    and (@words == :nothing or said.words == :ab or said.words == @words)
}
