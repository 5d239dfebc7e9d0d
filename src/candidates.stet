// Finds the diagnostics that each expectation may be paired with.
import bitset { BitSet }
import ./diagnostic { Diagnostic, Expectation }
import ./fit { Demand, Fit }
import ./sieve { Sieve, are_sieves_for, has_fragment, sieves_for }

// Expectations that demand the same are one group, so that their candidates are found and kept only
// once. `group_of` has each expectation's index into `groups`.
pub data Candidates { groups: Groups, group_of: List<Size> }

// The indexes of each group's diagnostics, which have two shapes to save memory. Those on one line
// are usually few, so they're listed, in ascending order. But thousands of groups can each have
// thousands from anywhere, so those take a bit for each diagnostic.
pub type Groups = on_line(List<List<Size>>) | anywhere(List<BitSet>)

pub fn Groups.count(self) -> Size {
  match self {
    :on_line(lists) => lists.size
    :anywhere(sets) => sets.size
  }
}

// Whether the set has all of the expectation's candidates.
pub fn Candidates.are_all_in(self, set: BitSet, expectation: Size) -> Bool {
  claim if result {
    every at: Size {
      if @has(expectation, at) { set.has(at) }
    }
  }

  group = @group_of[expectation]
  match @groups {
    :on_line(lists) => lists[group].all(at => set.has(at))
    :anywhere(sets) => set.has_all(sets[group])
  }
}

pub fn find_candidates(
  expectations: [Expectation],
  diagnostics: [Diagnostic],
  fit: Fit,
) -> Candidates {
  claim result.are_for(expectations, diagnostics, fit)

  (demands, group_of) = group_by_demand(expectations, fit)
  groups: Groups = if fit == :misplaced {
    :anywhere(demands.map(demand => find_anywhere(demand, diagnostics)))
  } else {
    :on_line(find_on_lines(demands, diagnostics))
  }

  Candidates { groups, group_of }
}

// Returns the different demands, and the index of each expectation's among them.
fn group_by_demand(expectations: [Expectation], fit: Fit) -> (List<Demand>, List<Size>) {
  claim result.1.size == expectations.size
    and every at, group in result.1 { result.0.get(group) == some(fit.demand_of(expectations[at])) }

  var demands = List<Demand>(), group_of = List<Size>(), by_demand = Map<Demand, Size>()
  for expectation in expectations {
    invariant every demand, group in by_demand { demands.get(group) == some(demand) }

    demand = fit.demand_of(expectation)
    group = by_demand.get_or_insert(demand, demands.size)
    if group == demands.size { demands.push(demand) }
    group_of.push(group)
  }

  (demands, group_of)
}

fn find_on_lines(demands: [Demand], diagnostics: [Diagnostic]) -> List<List<Size>> {
  claim result.size == demands.size
    and every group, demand in demands { has_all_that_meet(result[group], demand, diagnostics) }

  if demands.is_empty() { return [] }
  by_line = index_by_line(diagnostics)
  sieves = sieves_for(demands, diagnostics, by_line)
  demands.map(demand => find_on_line(demand, diagnostics, by_line, sieves))
}

pub fn index_by_line(diagnostics: [Diagnostic]) -> Map<Int, List<Size>> {
  claim is_index(result, diagnostics)

  var by_line = Map<Int, List<Size>>()
  for at, diagnostic in diagnostics {
    invariant is_index(by_line, diagnostics[..at])

    by_line.get_or_insert(diagnostic.line, []).push(at)
  }

  by_line
}

fn find_on_line(
  demand: Demand,
  diagnostics: [Diagnostic],
  by_line: Map<Int, List<Size>>,
  sieves: Map<Int, Sieve>,
) -> List<Size> {
  proved require is_index(by_line, diagnostics), are_sieves_for(sieves, diagnostics, by_line)
  claim has_all_that_meet(result, demand, diagnostics)

  on_line = by_line.get(demand.line) else return []
  if sieves.get(demand.line) is some(sieve) and sieve.sift(demand.fragment) is some(left) {
    prove every at, got in diagnostics {
      if demand.is_met_by(got) { left.has(at) }
    } by {
      if demand.is_met_by(got) { has_fragment(sieve, at, got.message, demand.fragment) }
    }

    return left.filter(at => demand.is_met_by(diagnostics[at]))
  }

  on_line.filter(at => demand.is_met_by(diagnostics[at]))
}

fn find_anywhere(demand: Demand, diagnostics: [Diagnostic]) -> BitSet {
  claim every at, got in diagnostics {
    if demand.describes(got) { result.has(at) }
  }

  var found = BitSet.new()
  for at, diagnostic in diagnostics {
    if demand.describes(diagnostic) { found.add(at) }
  }

  found
}

// No diagnostic that an expectation may be paired with is left out of its candidates.
pub spec fn Candidates.are_for(
  self,
  expectations: [Expectation],
  diagnostics: [Diagnostic],
  fit: Fit,
) -> Bool {
  @group_of.size == expectations.size and every at, expectation in expectations {
    every each, got in diagnostics {
      if fit.accepts(expectation, got) { @has(at, each) }
    }
  }
}

pub spec fn Candidates.has(self, expectation: Int, at: Int) -> Bool {
  group = @group_of.get(expectation) else return false
  match @groups {
    :on_line(lists) => lists.get(group) is some(listed) and listed.has(at)
    :anywhere(sets) => sets.get(group) is some(set) and set.has(at)
  }
}

spec fn has_all_that_meet(listed: [Size], demand: Demand, diagnostics: [Diagnostic]) -> Bool {
  every at, got in diagnostics {
    if demand.is_met_by(got) { listed.has(at) }
  }
}

spec fn is_index(by_line: Map<Int, List<Size>>, diagnostics: [Diagnostic]) -> Bool {
  every at in 0..diagnostics.size {
    by_line.get(diagnostics[at].line) is some(same) and same.has(at)
  }
}
