import random
import ./diagnostic { Columns }
import ./helpers { reported, wanted }
import ./pairing { pair }

type Few = Int where 0 <= it <= 6
type Word = a | b | ab
data Spot { line: Few, column: Bool?, word: Word }

fn Spot.columns(self) -> Columns? {
  @column.map(is_far => Columns { start: 1, end: if is_far { 9 } else { 1 } })
}

// NOTES.md's rule, worked out slowly from a list of every possible pair, closest first.
fn by_the_rule(expectations: [Expectation], diagnostics: [Diagnostic]) -> List<Size?> {
  var possible = List<(Int, Bool, Size, Size)>()
  for i, want in expectations {
    for j, got in diagnostics {
      if not got.message.contains(want.fragment) { continue }
      is_off = want.columns is not none and want.columns != got.columns
      possible.push(((want.line - got.line).abs(), is_off, i, j))
    }
  }

  pairs = possible.sorted().map(((_, _, i, j)) => (i, j))
  var partners = List<Size?>.filled(expectations.size, none)
  for (i, j) in pairs {
    if partners[i] is none and not partners.has(some(j)) { partners[i] = j }
  }

  for start in Set.of(pairs.map(((i, _)) => i).filter(i => partners[i] is none)) {
    moves = moves_to_free(pairs, partners, diagnostics.size)
    var moving = start
    loop {
      choices = pairs.filter_map(((i, j)) => if i == moving { (try moves[j], j) } else { none })
      (_, choice) = choices.min_by(((count, _)) => count) else break
      owner = partners.find(some(choice))
      partners[moving] = choice
      moving = owner else break
    }
  }

  partners
}

// For each diagnostic, the fewest markers that would have to give way to free it, if any can.
fn moves_to_free(pairs: [(Size, Size)], partners: [Size?], count: Size) -> List<Int?> {
  var moves = List.filled_by(count, j => if partners.has(some(j)) { none } else { some(0) })
  for round in 0..count {
    for (i, j) in pairs {
      if moves[j] == round and partners[i] is some(held) and moves[held] is none {
        moves[held] = round + 1
      }
    }
  }

  moves
}

test "it gives the same pairs as going through them all by the rule" (
  wants: List<Spot>,
  gots: List<Spot>,
) {
  expectations = wants.map(spot => wanted(spot.line, spot.word.name, spot.columns()))
  diagnostics = gots.map(spot => reported(spot.line, spot.word.name, spot.columns()))
  expect pair(expectations, diagnostics, :misplaced) == by_the_rule(expectations, diagnostics)
}

// Each message has a few of many words, so making room can take a long chain of moves.
test "it follows the rule in a crowd" {
  var rng = random.new(each(0..40))
  expectations = List.filled_by(80, _ => wanted(rng.below(50), "<{rng.below(60)}>"))
  diagnostics = List.filled_by(80, _ => {
    reported(rng.below(50), List.filled_by(3, _ => "<{rng.below(60)}>").join(""))
  })

  expect pair(expectations, diagnostics, :misplaced) == by_the_rule(expectations, diagnostics)
}

test "a marker that gives way takes the nearest diagnostic that's free" {
  diagnostics = [reported(1, "a"), reported(12, "ab"), reported(14, "a")]
  expect pair([wanted(10, "b"), wanted(11, "a")], diagnostics, :misplaced) == [some(1), some(2)]
}

test "if there's room for only one more marker, the closer gets it" {
  expectations = [wanted(1, "b"), wanted(10, "b"), wanted(11, "a")]
  expect pair(expectations, [reported(12, "ab"), reported(14, "a")], :misplaced)
    == [none, some(0), some(1)]
}
