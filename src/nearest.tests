import ./diagnostic { Columns }

type Few = Int where 0 <= it <= 6
type Word = a | b | ab
data Spot { line: Few, column: Bool?, word: Word }

fn Spot.columns(self) -> Columns? {
  @column.map(is_far => Columns { start: 1, end: if is_far { 9 } else { 1 } })
}

test "it gives the same pairs as going through them all, closest first" (
  wanted: List<Spot>,
  reported: List<Spot>,
) {
  var candidates = List<(Int, Bool, Size, Size)>()
  for i, want in wanted {
    for j, got in reported {
      if got.word != want.word and got.word != :ab { continue }
      is_off = want.column is not none and want.column != got.column
      candidates.push(((want.line - got.line).abs(), is_off, i, j))
    }
  }

  var partners = List<Size?>.filled(wanted.size, none)
  for (_, _, i, j) in candidates.sorted() {
    if partners[i] is none and not partners.has(some(j)) { partners[i] = j }
  }

  expectations = wanted.map(spot => Expectation {
    marker_line: 1,
    line: spot.line,
    severity: :error,
    columns: spot.columns(),
    fragment: spot.word.name,
  })

  diagnostics = reported.map(spot => Diagnostic {
    severity: :error,
    line: spot.line,
    columns: spot.columns(),
    message: spot.word.name,
  })

  expect pair_nearest(expectations, diagnostics) == partners
}
