// What the scripts in this folder share.
import expected { Diagnostic, Run }
import tasks

pub data TooSlow { shape: Text }

// Fails if the work takes longer than the limit. That's on CPU time, so a busy machine doesn't
// count against it.
pub fn with_time_limit<T: Copy + Owned, E: Copy>(
  shape: Str,
  limit: Duration,
  work: fn() -> T fails E,
) -> T fails E | TooSlow {
  tasks.isolated(limits: tasks.Limits { cpu: :total(limit) }, work) catch tasks.StopReport(_) {
    fail TooSlow { shape }
  }
}

pub fn error(line: Size, message: Str) -> Diagnostic {
  Diagnostic { severity: :error, line, message }
}

pub const declared = List.filled_by(10, at => "c{at}")

// A run for each declared name. `diagnostic` is given the index of the run, and then that of the
// diagnostic.
pub fn runs_of(count: Size, diagnostic: fn(Size, Size) -> Diagnostic) -> List<Run> {
  List.filled_by(declared.size, run => Run {
    name: declared[run],
    diagnostics: List.filled_by(count, at => diagnostic(run, at)),
  })
}
