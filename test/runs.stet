// Marks and checks ten runs of 10,000 diagnostics, in each shape that a rewrite can take, and fails
// if that takes far longer than it should.
import expected { Options, Run }
import ./helpers { declared, error, runs_of, with_time_limit }

data WrongCount { shape: Text, markers: Size }

const size = 10_000

fn mark_quickly(shape: Str, sample: Str, runs: [Run], wanted_markers: Size) {
  mark_with(Options {}, shape, sample, runs, wanted_markers)
  mark_with(Options { beside_code: true }, "{shape}, beside the code", sample, runs, wanted_markers)
}

fn mark_with(options: Options, shape: Str, sample: Str, runs: [Run], wanted_markers: Size) {
  started = Clock.monotonic()
  markers = with_time_limit(shape, 30s, () => {
    marked = expected.rewrite_runs(sample, declared, runs, options)
    expected.check_runs(marked.sample, declared, marked.runs)
    marked.sample.count("//~")
  })

  if markers != wanted_markers { fail WrongCount { shape, markers } }
  Console.print("{shape}: marked and checked in {Clock.monotonic() - started}")
}

fn main() {
  plain = "some code\n".repeat(size)
  alike = runs_of(size, (_, at) => error(at + 1, "x{at} is unknown"))
  mark_quickly("all shared", plain, alike, size)

  different = runs_of(size, (run, at) => error(at + 1, "x{at} is unknown in c{run}"))
  mark_quickly("none shared", plain, different, 10 * size)

  mark_quickly("all joined", "some code //~ [c0] error \"unknown\"\n".repeat(size), different, size)

  piled = runs_of(size, (_, at) => error(at % 10 + 1, "unknown name"))
  mark_quickly("all alike on ten lines", plain, piled, size)
  crowded_line = `//~ [c0] error "unknown"`.repeat(size / 10) + "\n"
  mark_quickly("all joined on ten lines", crowded_line.repeat(10), piled, size)

  long_lines = ("a / b;".repeat(100_000) + "\n").repeat(10)
  mark_quickly("all alike on ten long lines", long_lines, piled, size)

  mark_quickly("all split", "some code //~ error \"old\"\n".repeat(size), different, 10 * size)
}
