// Updates a sample whose one line already has some of the markers for ten runs of 10,000
// diagnostics, and fails if that takes longer than README.md says.
import expected { Diagnostic, Run }
import tasks

data TooSlow { shape: Text }
data WrongCount { shape: Text, markers: Size }

const size = 10_000
const declared = List.filled_by(10, at => "c{at}")

// `diagnostic` is given the index of the run, and then that of the diagnostic.
fn runs_of(count: Size, diagnostic: fn(Size, Size) -> Diagnostic) -> List<Run> {
  List.filled_by(declared.size, run => Run {
    name: declared[run],
    diagnostics: List.filled_by(count, at => diagnostic(run, at)),
  })
}

// The sample starts with markers for the first `marked` of each run, and no two runs share any.
fn update_quickly(shape: Str, marked: Size, diagnostic: fn(Size, Size) -> Diagnostic) {
  sample = expected.rewrite_runs("code\n", declared, runs_of(marked, diagnostic)).sample
  runs = runs_of(size, diagnostic)

  // The limit is on CPU time, so a busy machine doesn't count against it.
  started = Clock.monotonic()
  updated = tasks.isolated(limits: tasks.Limits { cpu: :total(30s) }, () => {
    expected.rewrite_runs(sample, declared, runs)
  }) catch tasks.StopReport(_) {
    fail TooSlow { shape }
  }

  Console.print("{shape}: updated in {Clock.monotonic() - started}")
  markers = updated.sample.count("//~")
  if markers != declared.size * size { fail WrongCount { shape, markers } }
  expected.check_runs(updated.sample, declared, updated.runs)
}

fn error(message: Str) -> Diagnostic { Diagnostic { severity: :error, line: 1, message } }

fn undefined(run: Size, variable: Size) -> Diagnostic {
  error("variable 'v{variable}' is not defined in configuration c{run}")
}

// Each run's new diagnostics meet the markers of nine other runs, and satisfy none of them.
fn main() {
  update_quickly("all different", 5_000, undefined)
  update_quickly("nearly all marked", 9_900, undefined)
  update_quickly("all alike", 5_000, (run, _) => undefined(run, 0))
  update_quickly("a hundred kinds", 5_000, (run, at) => undefined(run, at % 100))
  update_quickly("only numbers", 5_000, (run, at) => error("<{run * size + at}>"))
  update_quickly("250 bytes each", 5_000, (run, at) => {
    error(undefined(run, at).message.pad_start(250, '.'))
  })
}
