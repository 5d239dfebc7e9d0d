import scan
import ./diagnostic { Columns, Diagnostic, Expectation }
import ./reading { read_marker }
import ./style { Style }

pub const block = Style { open: "/*~", close: "*/" }

// Reads a whole marker, as if it were on line 10.
pub fn parsed(text: Str, style: Style = Style {}) -> Expectation {
  var scanner = scan.new(text)
  expect scanner.eat(style.open)
  (_, expectation) = read_marker(edit scanner, 10, style)
  expect scanner.is_at_end()
  expectation
}

pub fn saying(fragment: Str) -> Expectation {
  Expectation { marker_line: 10, line: 10, severity: :error, fragment }
}

pub fn wanted(line: Int, fragment: Str, columns: Columns? = none) -> Expectation {
  Expectation { marker_line: 1, line, severity: :error, columns, fragment }
}

pub fn reported(line: Size, message: Str, columns: Columns? = none) -> Diagnostic {
  Diagnostic { severity: :error, line, columns, message }
}
