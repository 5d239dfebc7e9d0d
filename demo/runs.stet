import expected { Diagnostic, Run }

const sample = """
  var a  //~ warning "use let"
  eval(x)  //~ [strict] error "eval"
  """

fn main() {
  declared: List<Text> = ["lax", "strict", "py3.8"]

  // These would come from running your tool once for each configuration that this machine has.
  eval = Diagnostic { severity: :error, line: 2, message: "eval is unsafe" }
  use_let = Diagnostic { severity: :warning, line: 1, message: "use let here" }
  runs = [
    Run { name: "strict", diagnostics: [use_let, eval] },
    Run { name: "lax", diagnostics: [eval] },
  ]

  expected.check_runs(sample, declared, runs) catch problem { Console.print("{problem}") }
  Console.print(expected.rewrite_runs(sample, declared, runs).sample)
}
