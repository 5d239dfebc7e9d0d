import expected { Columns, Diagnostic, Options, Run, check, check_runs, rewrite, rewrite_runs }

pub fn error(line: Size, message: Str, columns: Columns? = none) -> Diagnostic {
  Diagnostic { severity: :error, line, columns, message }
}

pub fn warning(line: Size, message: Str, columns: Columns? = none) -> Diagnostic {
  Diagnostic { severity: :warning, line, columns, message }
}

pub fn note(line: Size, message: Str) -> Diagnostic {
  Diagnostic { severity: :note, line, message }
}

pub fn span(start: Size, end: Size) -> Columns { Columns { start, end } }

// The configurations that most tests declare, and a run of each.
pub const both: List<Text> = ["lax", "strict"]

pub fn lax(take diagnostics: List<Diagnostic>) -> Run { Run { name: "lax", diagnostics } }

pub fn strict(take diagnostics: List<Diagnostic>) -> Run { Run { name: "strict", diagnostics } }

// The new sample, which has to pass.
pub fn rewritten(sample: Str, diagnostics: [Diagnostic], options: Options = Options {}) -> Text {
  result = rewrite(sample, diagnostics, options)
  check(result.sample, result.diagnostics, options)
  result.sample
}

// The new sample, which has to pass, and be the same with the runs and their diagnostics reversed.
pub fn rewritten_runs(
  sample: Str,
  declared: [Text],
  runs: [Run],
  options: Options = Options {},
) -> Text {
  result = rewrite_runs(sample, declared, runs, options)
  check_runs(result.sample, declared, result.runs, options)
  reversed = runs.reversed().map(run => Run { ..run, diagnostics: run.diagnostics.reversed() })
  expect rewrite_runs(sample, declared, reversed, options).sample == result.sample
  result.sample
}

// Every way to put this many of the pieces in a row. A piece may be used more than once.
pub fn every_sequence(pieces: [Str], length: Size) -> List<List<Text>> {
  var sequences: List<List<Text>> = [[]]
  for _ in 0..length {
    sequences = sequences.flat_map(start => pieces.map(piece => start + ["{piece}"]))
  }

  sequences
}

expect every_sequence(["a", ""], 2) == [["a", "a"], ["a", ""], ["", "a"], ["", ""]]
