// Runs large samples through the package, in the shapes that cost it the most, and prints how long
// each one took.
import expected { Columns, Diagnostic }
import ./helpers { error }

data WrongReport { shape: Text }

const marker_count = 3_000

// Gives each diagnostic a marker, compares those markers with what `change` makes of the
// diagnostics, which should satisfy none of them, and then rewrites them to match.
fn try_shape(shape: Str, diagnostics: [Diagnostic], change: fn(Diagnostic) -> Diagnostic) {
  started = Clock.monotonic()
  marked = expected.rewrite("some code\n".repeat(marker_count), diagnostics)
  expected.check(marked.sample, marked.diagnostics)
  passed_at = Clock.monotonic()

  changed = marked.diagnostics.map(change)
  report = expected.compare(marked.sample, changed)
  if report.mismatches().size != marker_count { fail WrongReport { shape } }
  explaining = Clock.monotonic() - passed_at

  updated = expected.rewrite(marked.sample, changed)
  expected.check(updated.sample, updated.diagnostics)
  Console.print("{shape}: marked and checked in {passed_at - started}, explained in {explaining}")
}

fn reworded(diagnostic: Diagnostic) -> Diagnostic {
  error(diagnostic.line, "nothing has that name")
}

fn moved(diagnostic: Diagnostic, by: Size) -> Diagnostic {
  Diagnostic { ..diagnostic, line: diagnostic.line + by }
}

fn in_column(diagnostic: Diagnostic, column: Size) -> Diagnostic {
  Diagnostic { ..diagnostic, columns: Columns { start: column, end: column } }
}

fn main() {
  distinct = List.filled_by(marker_count, at => error(at + 1, "the name x{at} is unknown"))
  try_shape("all reworded", distinct, reworded)
  try_shape("all moved by a line", distinct, each => moved(each, 1))

  alike = List.filled_by(marker_count, at => error(at + 1, "unknown name"))
  try_shape("all alike, and moved far", alike, each => moved(each, 2 * marker_count))

  piled = List.filled(marker_count, error(1, "unknown name"))
  try_shape("all alike on one line, and reworded", piled, reworded)

  in_a_row = List.filled_by(marker_count, at => in_column(error(1, "unknown name"), at + 1))
  try_shape("all on one line, and moved along it", in_a_row, each => in_column(each, 0))
}
