// Finds the diagnostics that each expectation may be paired with.
import bitset { BitSet }
import ./diagnostic { Diagnostic, Expectation }
import ./fit { Demand, Fit }
import ./sieve { Sieve, are_sieves_for, has_fragment, sieves_for }

// Expectations that demand the same are one group, so that their choices are found and kept only
// once. `group_of` has each expectation's index into `groups`.
pub data Candidates { groups: List<Choices>, group_of: List<Size> }

// The indexes of the diagnostics that meet a demand. They have two shapes to save memory. Those on
// one line are usually few, so they're listed, in ascending order. But thousands of demands that
// name no line can each be met by thousands, so those take a bit for each diagnostic.
pub type Choices = on_line(List<Size>) | anywhere(BitSet)

pub fn Candidates.of(self, expectation: Size) -> read Choices { @groups[@group_of[expectation]] }

pub fn Choices.has(self, at: Size) -> Bool {
  match self {
    :on_line(listed) => listed.has(at)
    :anywhere(bits) => bits.has(at)
  }
}

pub fn Choices.are_all_in(self, set: BitSet) -> Bool {
  claim if result {
    every at: Size {
      if @has(at) { set.has(at) }
    }
  }

  match self {
    :on_line(listed) => listed.all(at => set.has(at))
    :anywhere(bits) => set.has_all(bits)
  }
}

pub fn find_candidates(
  expectations: [Expectation],
  diagnostics: [Diagnostic],
  fit: Fit,
) -> Candidates {
  claim result.are_for(expectations, diagnostics, fit)

  (demands, group_of) = group_by_demand(expectations, fit)
  needs_index = demands.any(demand => demand.line is not none)
  by_line = if needs_index { index_by_line(diagnostics) } else { Map<Int, List<Size>>() }
  sieves = sieves_for(demands, diagnostics, by_line)
  groups = demands.map(demand => if demand.line is some(line) {
    Choices.on_line(find_on_line(demand, diagnostics, by_line.get(line) else [], sieves.get(line)))
  } else {
    Choices.anywhere(find_anywhere(demand, diagnostics))
  })

  Candidates { groups, group_of }
}

// Returns the different demands, and the index of each expectation's among them.
fn group_by_demand(expectations: [Expectation], fit: Fit) -> (List<Demand>, List<Size>) {
  claim result.1.size == expectations.size
    and every at, group in result.1 { result.0.get(group) == some(fit.demand_of(expectations[at])) }

  var demands = List<Demand>(), group_of = List<Size>(), by_demand = Map<Demand, Size>()
  for expectation in expectations {
    invariant every demand, group in by_demand { demands.get(group) == some(demand) }

    demand = fit.demand_of(expectation)
    group = by_demand.get_or_insert(demand, demands.size)
    if group == demands.size { demands.push(demand) }
    group_of.push(group)
  }

  (demands, group_of)
}

pub fn index_by_line(diagnostics: [Diagnostic]) -> Map<Int, List<Size>> {
  claim is_index(result, diagnostics)

  var by_line = Map<Int, List<Size>>()
  for at, diagnostic in diagnostics {
    invariant is_index(by_line, diagnostics[..at])

    by_line.get_or_insert(diagnostic.line, []).push(at)
  }

  by_line
}

// `on_line` has the indexes of the line's diagnostics, and a crowded line has a sieve too.
fn find_on_line(
  demand: Demand,
  diagnostics: [Diagnostic],
  on_line: [Size],
  line_sieve: read Sieve?,
) -> List<Size> {
  proved require if line_sieve is some(sieve) { sieve.is_for(diagnostics, on_line) }
  claim every at, got in diagnostics {
    if on_line.has(at) and demand.is_met_by(got) { result.has(at) }
  }

  if line_sieve is some(sieve) and sieve.sift(demand.fragment) is some(left) {
    prove every at, got in diagnostics {
      if on_line.has(at) and demand.is_met_by(got) { left.has(at) }
    } by {
      if on_line.has(at) and demand.is_met_by(got) {
        has_fragment(sieve, at, got.message, demand.fragment)
      }
    }

    return left.filter(at => demand.is_met_by(diagnostics[at]))
  }

  on_line.filter(at => demand.is_met_by(diagnostics[at]))
}

fn find_anywhere(demand: Demand, diagnostics: [Diagnostic]) -> BitSet {
  claim every at, got in diagnostics {
    if demand.is_met_by(got) { result.has(at) }
  }

  var found = BitSet.new()
  for at, diagnostic in diagnostics {
    if demand.is_met_by(diagnostic) { found.add(at) }
  }

  found
}

// No diagnostic that an expectation may be paired with is left out of its choices.
pub spec fn Candidates.are_for(
  self,
  expectations: [Expectation],
  diagnostics: [Diagnostic],
  fit: Fit,
) -> Bool {
  @group_of.size == expectations.size and every at, expectation in expectations {
    @group_of[at] < @groups.size and every each, got in diagnostics {
      if fit.accepts(expectation, got) { @groups[@group_of[at]].has(each) }
    }
  }
}

spec fn is_index(by_line: Map<Int, List<Size>>, diagnostics: [Diagnostic]) -> Bool {
  every at in 0..diagnostics.size {
    by_line.get(diagnostics[at].line) is some(same) and same.has(at)
  }
}
