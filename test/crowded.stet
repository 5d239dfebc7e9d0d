// Checks thousands of markers that compete for the diagnostics of one line, and fails if that takes
// far longer than it should.
import expected { Diagnostic }
import tasks

data TooSlow { shape: Text }

// The limit is on CPU time, so a busy machine doesn't count against it.
fn check_quickly(shape: Str, markers: Str, diagnostics: [Diagnostic]) {
  tasks.isolated(limits: tasks.Limits { cpu: :total(10s) }, () => {
    expected.check("code {markers}", diagnostics)
  }) catch tasks.StopReport(_) {
    fail TooSlow { shape }
  }
}

fn error(message: Str) -> Diagnostic { Diagnostic { severity: :error, line: 1, message } }

fn main() {
  check_quickly(
    "vague before precise",
    `//~ error "unused"`.repeat(1_500) + `//~ error "unused import"`.repeat(1_500),
    List.filled(1_500, error("unused import")) + List.filled(1_500, error("unused variable")),
  )
}
