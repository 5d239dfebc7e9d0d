// Pairs expectations with diagnostics that say the right thing in the wrong place.
import bitset { BitSet }
import ./candidates { Candidates, find_candidates }
import ./diagnostic { Diagnostic, Expectation }
import ./pairing { Search, Step, is_pairing, none_is_larger, paired }

// Returns the index of each expectation's diagnostic, if it has one. The closest are paired first,
// and a pair is only changed if that makes room for another.
pub fn pair_nearest(expectations: [Expectation], diagnostics: [Diagnostic]) -> List<Size?> {
  claim is_pairing(expectations, diagnostics, :misplaced, result)
  claim every other: List<Size?> {
    if is_pairing(expectations, diagnostics, :misplaced, other) {
      paired(other).size <= paired(result).size
    }
  }

  candidates = find_candidates(expectations, diagnostics, :misplaced)
  var search = pair_closest_first(expectations, diagnostics, candidates)
  for start in left_out(search, expectations, diagnostics, candidates) {
    make_room(edit search, start, expectations, diagnostics, candidates)
  }

  if not search.is_best(expectations, diagnostics, candidates, :misplaced) {
    panic("the pairing is wrong")
  }

  prove every other: List<Size?> {
    if is_pairing(expectations, diagnostics, :misplaced, other) {
      paired(other).size <= paired(search.partners).size
    }
  } by {
    none_is_larger(expectations, diagnostics, :misplaced, search, other)
  }

  search.partners
}

fn described_by(candidates: Candidates, expectation: Size) -> read BitSet {
  :anywhere(bits) = candidates.of(expectation) else panic("the fit names no line")
  bits
}

// Pairs the two that are closest together, then the closest of the rest, and so on.
//
// Sorting every possible pair would take too much memory. So this follows a chain of ever closer
// rivals until it comes to two that are each other's nearest, which gives the same pairs.
fn pair_closest_first(
  expectations: [Expectation],
  diagnostics: [Diagnostic],
  candidates: Candidates,
) -> Search {
  var search = Search.new(expectations.size, diagnostics.size)
  for start in 0..expectations.size {
    var chain: List<Size> = [start]
    while chain.pop() is some(at) {
      if search.partners[at] is not none { continue }
      described = described_by(candidates, at)
      candidate = nearest(diagnostics.size, each => {
        if described.has(each) and search.owners[each] is none {
          distance(expectations[at], diagnostics[each])
        } else {
          none
        }
      }) else continue

      rival = nearest(expectations.size, each => {
        if search.partners[each] is none and described_by(candidates, each).has(candidate) {
          distance(expectations[each], diagnostics[candidate])
        } else {
          none
        }
      }) else panic("the expectation that chose this diagnostic is still free")

      if rival == at {
        search.partners[at] = candidate
        search.owners[candidate] = at
      } else {
        chain.extend([at, rival])
      }
    }
  }

  search
}

// The expectations that describe a diagnostic and got none, from the closest to one. They may not
// all find room, and this lets the likeliest try first.
fn left_out(
  search: Search,
  expectations: [Expectation],
  diagnostics: [Diagnostic],
  candidates: Candidates,
) -> List<Size> {
  var waiting = List<(Distance, Size)>()
  for at, expectation in expectations {
    if search.partners[at] is not none { continue }
    distances =
      described_by(candidates, at).iter().map(each => distance(expectation, diagnostics[each]))
    waiting.push((distances.min() else continue, at))
  }

  waiting.sorted().map(((_, at)) => at)
}

// Finds a diagnostic for the expectation at `start`, if others can give way. This is the search of
// pairing.stet's `place`, so it moves as few as it can, but each tries its nearest diagnostic
// first.
fn make_room(
  edit search: Search,
  start: Size,
  expectations: [Expectation],
  diagnostics: [Diagnostic],
  candidates: Candidates,
) {
  var steps: List<Step> = [Step { expectation: start, previous: none }], at = 0
  while at < steps.size {
    moving = steps[at].expectation
    var untried = copy described_by(candidates, moving)
    untried.remove_all(search.reached)
    for candidate in untried.list()
        .sorted_by(each => distance(expectations[moving], diagnostics[each])) {
      owner = search.owners[candidate] else return search.shift_along(steps, at, candidate)
      search.reached.add(candidate)
      steps.push(Step { expectation: owner, previous: at })
    }

    at += 1
  }
}

// The first index below `count` that has the least distance.
fn nearest(count: Size, distance_to: fn(Size) -> Distance?) -> Size? {
  claim if result is some(at) { at < count and distance_to(at) is not none }

  var best: (Distance, Size)? = none
  for at in 0..count {
    found = distance_to(at) else continue
    if best is not some((least, _)) or found < least { best = (found, at) }
  }

  best?.1
}

// Lines count first, and columns settle a tie.
type Distance { lines: Int, has_other_columns: Bool }

Distance is Ordered

fn distance(expectation: Expectation, diagnostic: Diagnostic) -> Distance {
  Distance {
    lines: (expectation.line - diagnostic.line).abs(),
    has_other_columns: expectation.columns is not none
      and expectation.columns != diagnostic.columns,
  }
}
