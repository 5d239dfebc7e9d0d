// Marks and checks ten runs of 10,000 diagnostics, in each shape that a rewrite can take, and fails
// if that takes far longer than it should.
import expected { Diagnostic, Options, Run }
import tasks

data TooSlow { shape: Text }
data WrongCount { shape: Text, markers: Size }

const size = 10_000
const declared = List.filled_by(10, at => "c{at}")

// `diagnostic` is given the index of the run, and then that of the diagnostic.
fn runs_of(diagnostic: fn(Size, Size) -> Diagnostic) -> List<Run> {
  List.filled_by(declared.size, run => Run {
    name: declared[run],
    diagnostics: List.filled_by(size, at => diagnostic(run, at)),
  })
}

fn mark_quickly(shape: Str, sample: Str, runs: [Run], wanted_markers: Size) {
  mark_with(Options {}, shape, sample, runs, wanted_markers)
  mark_with(Options { beside_code: true }, "{shape}, beside the code", sample, runs, wanted_markers)
}

// The limit is on CPU time, so a busy machine doesn't count against it.
fn mark_with(options: Options, shape: Str, sample: Str, runs: [Run], wanted_markers: Size) {
  started = Clock.monotonic()
  markers = tasks.isolated(limits: tasks.Limits { cpu: :total(30s) }, () => {
    marked = expected.rewrite_runs(sample, declared, runs, options)
    expected.check_runs(marked.sample, declared, marked.runs)
    marked.sample.count("//~")
  }) catch tasks.StopReport(_) {
    fail TooSlow { shape }
  }

  if markers != wanted_markers { fail WrongCount { shape, markers } }
  Console.print("{shape}: marked and checked in {Clock.monotonic() - started}")
}

fn error(line: Size, message: Str) -> Diagnostic { Diagnostic { severity: :error, line, message } }

fn main() {
  plain = "some code\n".repeat(size)
  alike = runs_of((_, at) => error(at + 1, "x{at} is unknown"))
  mark_quickly("all shared", plain, alike, size)

  different = runs_of((run, at) => error(at + 1, "x{at} is unknown in c{run}"))
  mark_quickly("none shared", plain, different, 10 * size)

  mark_quickly("all joined", "some code //~ [c0] error \"unknown\"\n".repeat(size), different, size)

  piled = runs_of((_, at) => error(at % 10 + 1, "unknown name"))
  mark_quickly("all alike on ten lines", plain, piled, size)
  crowded_line = `//~ [c0] error "unknown"`.repeat(size / 10) + "\n"
  mark_quickly("all joined on ten lines", crowded_line.repeat(10), piled, size)

  long_lines = ("a / b;".repeat(100_000) + "\n").repeat(10)
  mark_quickly("all alike on ten long lines", long_lines, piled, size)

  mark_quickly("all split", "some code //~ error \"old\"\n".repeat(size), different, 10 * size)
}
