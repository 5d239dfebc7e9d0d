import expected { Columns, Diagnostic }

pub fn error(line: Size, message: Str, columns: Columns? = none) -> Diagnostic {
  Diagnostic { severity: :error, line, columns, message }
}

pub fn warning(line: Size, message: Str, columns: Columns? = none) -> Diagnostic {
  Diagnostic { severity: :warning, line, columns, message }
}

pub fn span(start: Size, end: Size) -> Columns { Columns { start, end } }
