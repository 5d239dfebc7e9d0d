// Pairs expectations with diagnostics that say the right thing in the wrong place.
import bitset { BitSet }
import ./diagnostic { Diagnostic, Expectation, Severity }
import ./pairing { Search, Step, is_pairing, none_is_larger, paired }

// Returns the index of each expectation's diagnostic, if it has one. The closest are paired first,
// and a pair is only changed if that makes room for another.
pub fn pair_nearest(expectations: [Expectation], diagnostics: [Diagnostic]) -> List<Size?> {
  claim is_pairing(expectations, diagnostics, :misplaced, result)
  claim every other: List<Size?> {
    if is_pairing(expectations, diagnostics, :misplaced, other) {
      paired(other).size <= paired(result).size
    }
  }

  candidates = find_candidates(expectations, diagnostics)
  var search = pair_closest_first(expectations, diagnostics, candidates)
  for start in left_out(search, expectations, diagnostics, candidates) {
    make_room(edit search, start, expectations, diagnostics, candidates)
  }

  if not is_best(search, expectations, diagnostics, candidates) { panic("the pairing is wrong") }
  prove every other: List<Size?> {
    if is_pairing(expectations, diagnostics, :misplaced, other) {
      paired(other).size <= paired(search.partners).size
    }
  } by {
    none_is_larger(expectations, diagnostics, :misplaced, search, other)
  }

  search.partners
}

// The diagnostics that each expectation describes. Thousands of expectations can each describe
// thousands, so they're kept as bits, and expectations that say the same share a set.
type Candidates { sets: List<BitSet> = [], set_of: List<Size> = [] }

fn Candidates.of(self, expectation: Size) -> read BitSet { @sets[@set_of[expectation]] }

fn find_candidates(expectations: [Expectation], diagnostics: [Diagnostic]) -> Candidates {
  claim result.are_for(expectations, diagnostics)

  var candidates = Candidates {}, by_words = Map<(Severity, Text), Size>()
  for index, expectation in expectations {
    invariant candidates.are_for(expectations[..index], diagnostics)
    invariant every words, at in by_words {
      at < candidates.sets.size and every each, got in diagnostics {
        if got.severity == words.0 and got.message.contains(words.1) {
          candidates.sets[at].has(each)
        }
      }
    }

    at = by_words.get_or_insert((expectation.severity, expectation.fragment), candidates.sets.size)
    if at == candidates.sets.size { candidates.sets.push(described_by(expectation, diagnostics)) }
    candidates.set_of.push(at)
  }

  candidates
}

fn described_by(expectation: Expectation, diagnostics: [Diagnostic]) -> BitSet {
  claim has_all_described(result, expectation, diagnostics)

  var described = BitSet.new()
  for at, diagnostic in diagnostics {
    if expectation.describes(diagnostic) { described.add(at) }
  }

  described
}

// Pairs the two that are closest together, then the closest of the rest, and so on.
//
// Sorting every possible pair would take too much memory. So this follows a chain of ever closer
// rivals until it comes to two that are each other's nearest, which gives the same pairs.
fn pair_closest_first(
  expectations: [Expectation],
  diagnostics: [Diagnostic],
  candidates: Candidates,
) -> Search {
  var search = Search.new(expectations.size, diagnostics.size)
  for start in 0..expectations.size {
    var chain: List<Size> = [start]
    while chain.pop() is some(at) {
      if search.partners[at] is not none { continue }
      described = candidates.of(at)
      candidate = nearest(diagnostics.size, each => {
        if described.has(each) and search.owners[each] is none {
          distance(expectations[at], diagnostics[each])
        } else {
          none
        }
      }) else continue

      rival = nearest(expectations.size, each => {
        if search.partners[each] is none and candidates.of(each).has(candidate) {
          distance(expectations[each], diagnostics[candidate])
        } else {
          none
        }
      }) else panic("the expectation that chose this diagnostic is still free")

      if rival == at {
        search.partners[at] = candidate
        search.owners[candidate] = at
      } else {
        chain.extend([at, rival])
      }
    }
  }

  search
}

// The expectations that describe a diagnostic and got none, from the closest to one. They may not
// all find room, and this lets the likeliest try first.
fn left_out(
  search: Search,
  expectations: [Expectation],
  diagnostics: [Diagnostic],
  candidates: Candidates,
) -> List<Size> {
  var waiting = List<(Distance, Size)>()
  for at, expectation in expectations {
    if search.partners[at] is not none { continue }
    distances = candidates.of(at).iter().map(each => distance(expectation, diagnostics[each]))
    waiting.push((distances.min() else continue, at))
  }

  waiting.sorted().map(((_, at)) => at)
}

// Finds a diagnostic for the expectation at `start`, if others can give way. This is the search of
// pairing.stet's `place`, so it moves as few as it can, but each tries its nearest diagnostic
// first.
fn make_room(
  edit search: Search,
  start: Size,
  expectations: [Expectation],
  diagnostics: [Diagnostic],
  candidates: Candidates,
) {
  var steps: List<Step> = [Step { expectation: start, previous: none }], at = 0
  while at < steps.size {
    moving = steps[at].expectation
    var untried = copy candidates.of(moving)
    untried.remove_all(search.reached)
    for candidate in untried.list()
        .sorted_by(each => distance(expectations[moving], diagnostics[each])) {
      owner = search.owners[candidate] else return search.shift_along(steps, at, candidate)
      search.reached.add(candidate)
      steps.push(Step { expectation: owner, previous: at })
    }

    at += 1
  }
}

// Checks the search's answer, so that the claims of `pair_nearest` don't depend on how it was
// found.
fn is_best(
  search: Search,
  expectations: [Expectation],
  diagnostics: [Diagnostic],
  candidates: Candidates,
) -> Bool {
  proved require candidates.are_for(expectations, diagnostics)
  claim if result {
    is_pairing(expectations, diagnostics, :misplaced, search.partners)
  }

  claim if result { search.is_cover(expectations, diagnostics, :misplaced) }

  if not search.is_consistent(expectations, diagnostics, :misplaced) { return false }
  for at, partner in search.partners {
    if partner is some(taken) and not search.reached.has(taken) { continue }
    if not search.reached.has_all(candidates.of(at)) { return false }
  }

  true
}

spec fn Candidates.are_for(self, expectations: [Expectation], diagnostics: [Diagnostic]) -> Bool {
  @set_of.size == expectations.size and every at, expectation in expectations {
    @set_of[at] < @sets.size and has_all_described(@sets[@set_of[at]], expectation, diagnostics)
  }
}

spec fn has_all_described(
  set: BitSet,
  expectation: Expectation,
  diagnostics: [Diagnostic],
) -> Bool {
  every at, diagnostic in diagnostics {
    if expectation.describes(diagnostic) { set.has(at) }
  }
}

// The first index below `count` that has the least distance.
fn nearest(count: Size, distance_to: fn(Size) -> Distance?) -> Size? {
  claim if result is some(at) { at < count and distance_to(at) is not none }

  var best: (Distance, Size)? = none
  for at in 0..count {
    found = distance_to(at) else continue
    if best is not some((least, _)) or found < least { best = (found, at) }
  }

  best?.1
}

// Lines count first, and columns settle a tie.
type Distance { lines: Int, has_other_columns: Bool }

Distance is Ordered

fn distance(expectation: Expectation, diagnostic: Diagnostic) -> Distance {
  Distance {
    lines: (expectation.line - diagnostic.line).abs(),
    has_other_columns: expectation.columns is not none
      and expectation.columns != diagnostic.columns,
  }
}
