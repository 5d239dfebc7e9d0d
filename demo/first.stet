import expected { Columns, Diagnostic }

const sample = """
  var total = 0  //~ warning 1-3 "use let"
  //~ error@+1 "eval"
  total += 1
  eval(input)
  """

fn main() {
  // These would come from running your tool on the sample.
  diagnostics = [
    Diagnostic { severity: :error, line: 4, message: "eval runs untrusted code" },
    Diagnostic {
      severity: :warning,
      line: 1,
      columns: Columns { start: 1, end: 3 },
      message: "use let in place of var",
    },
  ]

  expected.check(sample, diagnostics) catch problem { Console.print("{problem}") }
  Console.print(expected.rewrite(sample, diagnostics).sample)
}
