// Updates a sample whose one line already has some of the markers for ten runs of 10,000
// diagnostics, and fails if that takes longer than README.md says.
import expected { Diagnostic }
import ./helpers { declared, error, runs_of, with_time_limit }

data WrongCount { shape: Text, markers: Size }

const size = 10_000

// The sample starts with markers for the first `marked` of each run, and no two runs share any.
fn update_quickly(shape: Str, marked: Size, diagnostic: fn(Size, Size) -> Diagnostic) {
  sample = expected.rewrite_runs("code\n", declared, runs_of(marked, diagnostic)).sample
  runs = runs_of(size, diagnostic)

  started = Clock.monotonic()
  updated = with_time_limit(shape, 30s, () => expected.rewrite_runs(sample, declared, runs))

  Console.print("{shape}: updated in {Clock.monotonic() - started}")
  markers = updated.sample.count("//~")
  if markers != declared.size * size { fail WrongCount { shape, markers } }
  expected.check_runs(updated.sample, declared, updated.runs)
}

fn undefined(run: Size, variable: Size) -> Diagnostic {
  error(1, "variable 'v{variable}' is not defined in configuration c{run}")
}

// Each run's new diagnostics meet the markers of nine other runs, and satisfy none of them.
fn main() {
  update_quickly("all different", 5_000, undefined)
  update_quickly("nearly all marked", 9_900, undefined)
  update_quickly("all alike", 5_000, (run, _) => undefined(run, 0))
  update_quickly("a hundred kinds", 5_000, (run, at) => undefined(run, at % 100))
  update_quickly("only numbers", 5_000, (run, at) => error(1, "<{run * size + at}>"))
  update_quickly("250 bytes each", 5_000, (run, at) => {
    error(1, undefined(run, at).message.pad_start(250, '.'))
  })
}
