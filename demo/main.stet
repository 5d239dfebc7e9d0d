// Tests a tiny linter against a sample whose markers are out of date, and then updates them.
import expected { Columns, Diagnostic }

const sample = """
  var total = 0  //~ warning 1-3 "prefer let"
  //~ error@+1 "eval"
  total += 1
  eval(input)
  debugger
  print(total)  //~ warning "print"
  """

fn lint(source: Str) -> List<Diagnostic> {
  rules = [
    ("var", expected.Severity.warning, "use let in place of var"),
    ("eval", expected.Severity.error, "eval runs untrusted code"),
    ("debugger", expected.Severity.error, "debugger was left in"),
  ]

  var diagnostics = List<Diagnostic>()
  for index, line in source.lines() {
    // A checker should ignore comments, or it would find its own words in the markers.
    (code, _) = line.cut_text("//")
    for (word, severity, message) in rules {
      at = code.bytes.find_bytes(word) else continue
      columns = Columns { start: at + 1, end: at + word.size }
      diagnostics.push(Diagnostic { severity, line: index + 1, columns, message })
    }
  }

  diagnostics
}

fn main() {
  diagnostics = lint(sample)
  Console.print("{expected.compare(sample, diagnostics)}\n")

  updated = expected.rewrite(sample, diagnostics).sample
  Console.print("{updated}\n")
  Console.print("{expected.compare(updated, lint(updated))}")
}
