// Pairs expectations with diagnostics that say the right thing in the wrong place.
import ./diagnostic { Diagnostic, Expectation }
import ./pairing { is_one_to_one }

// Returns the index of each expectation's diagnostic, if it has one. The two that are closest
// together are paired first, then the closest of the rest, and so on.
//
// Sorting every possible pair would take too much memory. So this follows a chain of ever closer
// rivals until it comes to two that are each other's nearest, which gives the same pairs.
pub fn pair_nearest(expectations: [Expectation], diagnostics: [Diagnostic]) -> List<Size?> {
  claim result.size == expectations.size and is_one_to_one(result, diagnostics.size)
  claim are_described(expectations, diagnostics, result)

  var partners = List<Size?>.filled(expectations.size, none)
  var is_taken = List.filled(diagnostics.size, false)
  for start in 0..expectations.size {
    invariant every partner in partners {
      if partner is some(taken) { is_taken[taken] }
    }

    var chain: List<Size> = [start]
    while chain.pop() is some(at) {
      if partners[at] is not none { continue }
      candidate = nearest(diagnostics.size, each => {
        if is_taken[each] { none } else { distance(expectations[at], diagnostics[each]) }
      }) else continue

      rival = nearest(expectations.size, each => {
        if partners[each] is none {
          distance(expectations[each], diagnostics[candidate])
        } else {
          none
        }
      }) else panic("the expectation that chose this diagnostic is still free")

      if rival == at {
        partners[at] = candidate
        is_taken[candidate] = true
      } else {
        chain.extend([at, rival])
      }
    }
  }

  partners
}

spec fn are_described(
  expectations: [Expectation],
  diagnostics: [Diagnostic],
  partners: [Size?],
) -> Bool {
  every at, expectation in expectations {
    if partners.get(at) is some(some(taken)) {
      taken < diagnostics.size and expectation.describes(diagnostics[taken])
    }
  }
}

// The first index below `count` that has the least distance.
fn nearest(count: Size, distance_to: fn(Size) -> Distance?) -> Size? {
  claim if result is some(at) { at < count and distance_to(at) is not none }

  var best: (Distance, Size)? = none
  for at in 0..count {
    found = distance_to(at) else continue
    if best is not some((least, _)) or found < least { best = (found, at) }
  }

  best?.1
}

// Lines count first, and columns settle a tie.
type Distance { lines: Int, has_other_columns: Bool }

Distance is Ordered

// It's none if the diagnostic doesn't say what the marker expects.
fn distance(expectation: Expectation, diagnostic: Diagnostic) -> Distance? {
  if not expectation.describes(diagnostic) { return none }
  Distance {
    lines: (expectation.line - diagnostic.line).abs(),
    has_other_columns: expectation.columns is not none
      and expectation.columns != diagnostic.columns,
  }
}
