import expected { Columns, Diagnostic, Run }

pub fn error(line: Size, message: Str, columns: Columns? = none) -> Diagnostic {
  Diagnostic { severity: :error, line, columns, message }
}

pub fn warning(line: Size, message: Str, columns: Columns? = none) -> Diagnostic {
  Diagnostic { severity: :warning, line, columns, message }
}

pub fn span(start: Size, end: Size) -> Columns { Columns { start, end } }

// The configurations that most tests declare, and a run of each.
pub const both: List<Text> = ["lax", "strict"]

pub fn lax(take diagnostics: List<Diagnostic>) -> Run { Run { name: "lax", diagnostics } }

pub fn strict(take diagnostics: List<Diagnostic>) -> Run { Run { name: "strict", diagnostics } }
