// Pairs as many expectations with diagnostics as possible, one to one. Taking the first diagnostic
// that fits isn't enough, since a vague marker could take the only one that a precise marker fits.
import bitset { BitSet }
import ./diagnostic { Columns, Diagnostic, Expectation, Severity }
import ./sieve { Sieve, are_sieves_for, has_fragment, sieves_for }

// Which diagnostics an expectation may be paired with.
pub type Fit = satisfied | misplaced | reworded

pub fn Fit.accepts(self, expectation: Expectation, diagnostic: Diagnostic) -> Bool {
  match self {
    :satisfied => expectation.is_satisfied_by(diagnostic)
    :misplaced => expectation.describes(diagnostic)
    :reworded => expectation.is_at(diagnostic) and expectation.severity == diagnostic.severity
  }
}

// All that `accepts` looks at in an expectation.
type Demand { line: Int, severity: Severity, columns: Columns?, fragment: Text }

fn Fit.demand_of(self, expectation: Expectation) -> Demand {
  Demand {
    line: expectation.line,
    severity: expectation.severity,
    columns: expectation.columns,
    fragment: if self == :reworded { "" } else { expectation.fragment },
  }
}

// Returns the index of each expectation's diagnostic, if it has one. It only looks on the line that
// the expectation names, so nearest.stet pairs those that are misplaced.
pub fn pair(expectations: [Expectation], diagnostics: [Diagnostic], fit: Fit) -> List<Size?> {
  proved require fit != :misplaced
  claim is_pairing(expectations, diagnostics, fit, result)
  claim every other: List<Size?> {
    if is_pairing(expectations, diagnostics, fit, other) {
      paired(other).size <= paired(result).size
    }
  }

  groups = group_by_demand(expectations, diagnostics, fit)
  var search = Search.new(expectations.size, diagnostics.size)
  var tried_for: List<Size?> = List.filled(groups.candidates.size, none)
  for start in 0..expectations.size { search.place(start, groups, edit tried_for) }
  if not search.is_best(expectations, diagnostics, groups, fit) { panic("the pairing is wrong") }
  prove every other: List<Size?> {
    if is_pairing(expectations, diagnostics, fit, other) {
      paired(other).size <= paired(search.partners).size
    }
  } by {
    none_is_larger(expectations, diagnostics, fit, search, other)
  }

  search.partners
}

fn index_by_line(diagnostics: [Diagnostic]) -> Map<Int, List<Size>> {
  claim is_index(result, diagnostics)

  var by_line = Map<Int, List<Size>>()
  for at, diagnostic in diagnostics {
    invariant is_index(by_line, diagnostics[..at])

    by_line.get_or_insert(diagnostic.line, []).push(at)
  }

  by_line
}

// Expectations that demand the same are one group, so that their candidates are found only once,
// and a search tries them only once, however many of them it reaches. `of` has each expectation's
// group.
type Groups { candidates: List<List<Size>> = [], of: List<Size> = [] }

fn group_by_demand(expectations: [Expectation], diagnostics: [Diagnostic], fit: Fit) -> Groups {
  proved require fit != :misplaced
  claim result.are_for(expectations, diagnostics, fit)

  by_line = index_by_line(diagnostics)

  // A rewording needn't have its fragment, so it can't be sifted for.
  sieves = if fit == :satisfied {
    sieves_for(expectations, diagnostics, by_line)
  } else {
    Map<Int, Sieve>()
  }

  var groups = Groups {}, by_demand = Map<Demand, Size>()
  for index, expectation in expectations {
    invariant groups.are_for(expectations[..index], diagnostics, fit)
    invariant every demand, at in by_demand {
      at < groups.candidates.size and has_all_that_meet(groups.candidates[at], demand, diagnostics)
    }

    at = by_demand.get_or_insert(fit.demand_of(expectation), groups.candidates.size)
    groups.of.push(at)
    if at < groups.candidates.size { continue }
    groups.candidates.push(find_candidates(expectation, diagnostics, by_line, sieves, fit))
  }

  groups
}

// The indexes of the diagnostics that the expectation may be paired with, in ascending order.
fn find_candidates(
  expectation: Expectation,
  diagnostics: [Diagnostic],
  by_line: Map<Int, List<Size>>,
  sieves: Map<Int, Sieve>,
  fit: Fit,
) -> List<Size> {
  proved require is_index(by_line, diagnostics), fit != :misplaced
  proved require fit == :satisfied or sieves.is_empty(),
    are_sieves_for(sieves, diagnostics, by_line)
  claim every at, got in diagnostics {
    if fit.accepts(expectation, got) { result.has(at) }
  }

  on_line = by_line.get(expectation.line) else return []
  if sieves.get(expectation.line) is some(sieve)
      and sieve.sift(expectation.fragment) is some(left) {
    prove every at, got in diagnostics {
      if fit.accepts(expectation, got) { left.has(at) }
    } by {
      if fit.accepts(expectation, got) {
        has_fragment(sieve, at, got.message, expectation.fragment)
      }
    }

    return left.filter(at => fit.accepts(expectation, diagnostics[at]))
  }

  on_line.filter(at => fit.accepts(expectation, diagnostics[at]))
}

// `partners` has each expectation's diagnostic, and `owners` has each diagnostic's expectation.
pub data Search { partners: List<Size?>, owners: List<Size?>, reached: BitSet }

pub fn Search.new(expectation_count: Size, diagnostic_count: Size) -> Search {
  Search {
    partners: List.filled(expectation_count, none),
    owners: List.filled(diagnostic_count, none),
    reached: BitSet.new(),
  }
}

// Finds a diagnostic for the expectation at `start`, moving others to different ones if that makes
// room. This is a breadth-first search for an augmenting path. If there's none, the diagnostics
// that it reached can never be freed, so they stay marked and later searches skip them.
// `tried_for` has, for each group, where the last search that tried its candidates started.
fn Search.place(edit self, start: Size, groups: Groups, edit tried_for: [Size?]) {
  var steps: List<Step> = [Step { expectation: start, previous: none }], at = 0
  while at < steps.size {
    group = groups.of[steps[at].expectation]
    if tried_for[group] != start {
      tried_for[group] = start
      for candidate in groups.candidates[group] {
        if @reached.has(candidate) { continue }
        owner = @owners[candidate] else return @shift_along(steps, at, candidate)
        @reached.add(candidate)
        steps.push(Step { expectation: owner, previous: at })
      }
    }

    at += 1
  }
}

// An expectation that the search reached, and the earlier step that could use its diagnostic.
pub data Step { expectation: Size, previous: Size? }

// Gives the free diagnostic to the step at `last`, that step's old one to the step before it, and
// so on back to the start.
pub fn Search.shift_along(edit self, steps: [Step], last: Size, free: Size) {
  for step in steps {
    if @partners[step.expectation] is some(taken) { @reached.remove(taken) }
  }

  var at = last, vacant = free
  loop {
    step = steps[at]
    @owners[vacant] = step.expectation
    vacant = replace(edit @partners[step.expectation], vacant) else return
    at = step.previous else panic("only the first step has no diagnostic")
  }
}

// Checks the search's answer, so that the claims of `pair` don't depend on how it was found.
fn Search.is_best(
  self,
  expectations: [Expectation],
  diagnostics: [Diagnostic],
  groups: Groups,
  fit: Fit,
) -> Bool {
  proved require groups.are_for(expectations, diagnostics, fit)
  claim if result { is_pairing(expectations, diagnostics, fit, @partners) }
  claim if result { @is_cover(expectations, diagnostics, fit) }

  if not @is_consistent(expectations, diagnostics, fit) { return false }
  for at, partner in @partners {
    if partner is some(taken) and not @reached.has(taken) { continue }
    if not groups.candidates[groups.of[at]].all(each => @reached.has(each)) { return false }
  }

  true
}

// The part of that check that doesn't ask what else an expectation could be paired with.
pub fn Search.is_consistent(
  self,
  expectations: [Expectation],
  diagnostics: [Diagnostic],
  fit: Fit,
) -> Bool {
  claim if result { is_pairing(expectations, diagnostics, fit, @partners) }
  claim if result {
    @owners.size == diagnostics.size and @has_paired_all_reached()
  }

  if @partners.size != expectations.size or @owners.size != diagnostics.size { return false }
  for at, partner in @partners {
    if partner is some(taken) {
      if taken >= diagnostics.size or @owners[taken] != at { return false }
      if not fit.accepts(expectations[at], diagnostics[taken]) { return false }
    }
  }

  for at in 0..diagnostics.size {
    if not @reached.has(at) { continue }
    owner = @owners[at] else return false
    if owner >= @partners.size or @partners[owner] != at { return false }
  }

  true
}

// Each expectation has at most one diagnostic, which fits it and which no other has.
pub spec fn is_pairing(
  expectations: [Expectation],
  diagnostics: [Diagnostic],
  fit: Fit,
  partners: [Size?],
) -> Bool {
  partners.size == expectations.size and every at in 0..partners.size {
    if partners[at] is some(taken) {
      taken < diagnostics.size
        and fit.accepts(expectations[at], diagnostics[taken])
        and every earlier in 0..at { partners[earlier] != some(taken) }
    }
  }
}

// The partners are indexes below `count`, and no two are the same.
pub spec fn is_one_to_one(partners: [Size?], count: Int) -> Bool {
  every at in 0..partners.size {
    if partners[at] is some(taken) {
      taken < count and every earlier in 0..at { partners[earlier] != some(taken) }
    }
  }
}

// The indexes of the expectations that have a diagnostic.
pub spec fn paired(partners: [Size?]) -> [Int] {
  claim result.all_distinct(at => at)
  claim every at: Int { result.has(at) == (partners.get(at) is some(some(_))) }

  range_list(0, partners.size).filter(at => partners.get(at) is some(some(_)))
}

spec fn is_index(by_line: Map<Int, List<Size>>, diagnostics: [Diagnostic]) -> Bool {
  every at in 0..diagnostics.size {
    by_line.get(diagnostics[at].line) is some(same) and same.has(at)
  }
}

// No diagnostic that an expectation may be paired with is left out of its group's candidates.
spec fn Groups.are_for(
  self,
  expectations: [Expectation],
  diagnostics: [Diagnostic],
  fit: Fit,
) -> Bool {
  @of.size == expectations.size and every at, expectation in expectations {
    @of[at] < @candidates.size and every each, got in diagnostics {
      if fit.accepts(expectation, got) { @candidates[@of[at]].has(each) }
    }
  }
}

spec fn has_all_that_meet(candidates: [Size], demand: Demand, diagnostics: [Diagnostic]) -> Bool {
  every each, got in diagnostics {
    if got.line == demand.line
        and got.severity == demand.severity
        and (demand.columns is none or got.columns == demand.columns)
        and got.message.contains(demand.fragment) {
      candidates.has(each)
    }
  }
}

// Every diagnostic that was reached is paired, and an expectation that fits one that wasn't reached
// is paired with one that wasn't.
pub spec fn Search.is_cover(
  self,
  expectations: [Expectation],
  diagnostics: [Diagnostic],
  fit: Fit,
) -> Bool {
  @partners.size == expectations.size
    and @owners.size == diagnostics.size
    and @has_paired_all_reached()
    and every at in 0..expectations.size {
      every each in 0..diagnostics.size {
        if not @reached.has(each) and fit.accepts(expectations[at], diagnostics[each]) {
          @partners[at] is some(taken) and taken < diagnostics.size and not @reached.has(taken)
        }
      }
    }
}

spec fn Search.has_paired_all_reached(self) -> Bool {
  every at in 0..@owners.size {
    if @reached.has(at) {
      @owners[at] is some(owner)
        and owner < @partners.size
        and @partners[owner] is some(taken)
        and taken == at
    }
  }
}

// This is the easy half of König's theorem. Each of the other pairing's pairs stands for a
// different one of ours: the one that has its diagnostic if that was reached, and otherwise its
// expectation.
pub proof fn none_is_larger(
  expectations: [Expectation],
  diagnostics: [Diagnostic],
  fit: Fit,
  search: Search,
  other: [Size?],
) {
  require search.is_cover(expectations, diagnostics, fit)
  require is_pairing(expectations, diagnostics, fit, other)
  claim paired(other).size <= paired(search.partners).size

  pigeonhole(paired(other), at => search.stand_in(other, at), paired(search.partners))
}

spec fn Search.stand_in(self, other: [Size?], at: Int) -> Int {
  if other.get(at) is some(some(taken))
      and @reached.has(taken)
      and @owners.get(taken) is some(some(owner)) {
    owner
  } else {
    at
  }
}
