// Says which pairs to prefer, among diagnostics that say the right thing in the wrong place.
import bitset { BitSet }
import ./diagnostic { Diagnostic, Expectation }

// The expectations and diagnostics that aren't paired yet, with their Candidates in the shape of
// sets.
pub data Leftovers {
  expectations: [Expectation],
  diagnostics: [Diagnostic],
  sets: [BitSet],
  group_of: [Size],
}

fn Leftovers.described_by(self, expectation: Size) -> read BitSet { @sets[@group_of[expectation]] }

// Pairs the two that are closest together, then the closest of the rest, and so on. It notes each
// expectation's diagnostic in `partners`, and each diagnostic's expectation in `owners`.
//
// Sorting every possible pair would take too much memory. So this follows a chain of ever closer
// rivals until it comes to two that are each other's nearest, which gives the same pairs.
pub fn Leftovers.pair_closest_first(self, edit partners: [Size?], edit owners: [Size?]) {
  for start in 0..@expectations.size {
    var chain: List<Size> = [start]
    while chain.pop() is some(at) {
      if partners[at] is not none { continue }
      candidate = @nearest_diagnostic(at, owners) else continue
      rival = @nearest_expectation(candidate, partners)
        else panic("the expectation that chose this diagnostic is still free")

      if rival == at {
        partners[at] = candidate
        owners[candidate] = at
      } else {
        chain.extend([at, rival])
      }
    }
  }
}

// Of those that are free and that the expectation describes.
fn Leftovers.nearest_diagnostic(self, expectation: Size, owners: [Size?]) -> Size? {
  wanted = @expectations[expectation]
  described = @described_by(expectation)
  if described.is_empty() { return none }
  nearest(@diagnostics, (at, got) => {
    if owners[at] is none and described.has(at) { distance(wanted, got) } else { none }
  })
}

// Of those that are free and that describe the diagnostic.
fn Leftovers.nearest_expectation(self, diagnostic: Size, partners: [Size?]) -> Size? {
  got = @diagnostics[diagnostic]
  nearest(@expectations, (at, wanted) => {
    is_rival = partners[at] is none and @described_by(at).has(diagnostic)
    if is_rival { distance(wanted, got) } else { none }
  })
}

// The expectations that describe a diagnostic and got none, from the closest to one. They may not
// all find room, and this lets the likeliest try first.
pub fn Leftovers.left_out(self, partners: [Size?]) -> List<Size> {
  var waiting = List<(Distance, Size)>()
  for at, expectation in @expectations {
    if partners[at] is not none { continue }
    distances = @described_by(at).iter().map(each => distance(expectation, @diagnostics[each]))
    waiting.push((distances.min() else continue, at))
  }

  waiting.sorted().map(((_, at)) => at)
}

// The order in which an expectation that needs room tries its choices.
pub fn nearest_first(
  expectation: Expectation,
  diagnostics: [Diagnostic],
  choices: BitSet,
  except: BitSet,
) -> List<Size> {
  var untried = copy choices
  untried.remove_all(except)
  untried.list().sorted_by(each => distance(expectation, diagnostics[each]))
}

// The index of the first item that has the least distance.
fn nearest<T>(items: [T], distance_to: fn(Size, T) -> Distance?) -> Size? {
  claim if result is some(at) { at < items.size and distance_to(at, items[at]) is not none }

  var best: (Distance, Size)? = none
  for at, item in items {
    found = distance_to(at, item) else continue
    if best is not some((least, _)) or found < least { best = (found, at) }
  }

  best?.1
}

// Lines count first, and columns settle a tie.
type Distance { lines: Int, has_other_columns: Bool }

Distance is Ordered

fn distance(expectation: Expectation, diagnostic: Diagnostic) -> Distance {
  Distance {
    lines: (expectation.line - diagnostic.line).abs(),
    has_other_columns: expectation.columns is not none
      and expectation.columns != diagnostic.columns,
  }
}
