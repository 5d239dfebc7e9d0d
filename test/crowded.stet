// Checks thousands of markers that compete for the diagnostics of one line, and fails if that takes
// far longer than it should.
import expected { Columns, Diagnostic }
import ./helpers { error, with_time_limit }

fn check_quickly(shape: Str, markers: Str, diagnostics: [Diagnostic]) {
  with_time_limit(shape, 10s, () => expected.check("code {markers}", diagnostics))
}

// Each kind's marker also fits the diagnostics of the kinds after it.
type Kind = vague | middling | precise

const kind_size = 1_200

fn Kind.marker(self, at: Size) -> Text {
  match self {
    :vague => `//~ error ""`
    :middling => `//~ error "unused"`
    :precise => "//~ error \"import x{at};\""
  }
}

// The column decides which diagnostics a marker tries first.
fn Kind.diagnostic(self, at: Size, column: Size) -> Diagnostic {
  message = match self {
    :vague => "unknown name"
    :middling => "unused variable"
    :precise => "unused import x{at};"
  }

  Diagnostic { ..error(1, message), columns: Columns { start: column, end: column } }
}

fn every_order() -> List<List<Kind>> {
  var orders = List<List<Kind>>()
  for first in Kind.all {
    rest = Kind.all.filter(kind => kind != first)
    orders.extend([[first, rest[0], rest[1]], [first, rest[1], rest[0]]])
  }

  orders
}

fn main() {
  check_quickly(
    "vague before precise",
    `//~ error "unused"`.repeat(1_500) + `//~ error "unused import"`.repeat(1_500),
    List.filled(1_500, error(1, "unused import")) + List.filled(1_500, error(1, "unused variable")),
  )

  for written in every_order() {
    markers = written.flat_map(kind => List.filled_by(kind_size, at => kind.marker(at))).join(" ")
    for reported in every_order() {
      var diagnostics = List<Diagnostic>()
      for column, kind in reported {
        diagnostics += List.filled_by(kind_size, at => kind.diagnostic(at, column))
      }

      check_quickly("written as {written}, reported as {reported}", markers, diagnostics)
    }
  }
}
