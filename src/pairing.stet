// Pairs as many expectations with diagnostics as possible, one to one. Taking the first diagnostic
// that fits isn't enough, since a vague marker could take the only one that a precise marker fits.
import bitset { BitSet }
import ./candidates { Candidates, find_candidates }
import ./diagnostic { Diagnostic, Expectation }
import ./fit { Fit }

// Returns the index of each expectation's diagnostic, if it has one. It only looks on the line that
// the expectation names, so nearest.stet pairs those that are misplaced.
pub fn pair(expectations: [Expectation], diagnostics: [Diagnostic], fit: Fit) -> List<Size?> {
  proved require fit != :misplaced
  claim is_pairing(expectations, diagnostics, fit, result)
  claim every other: List<Size?> {
    if is_pairing(expectations, diagnostics, fit, other) {
      paired(other).size <= paired(result).size
    }
  }

  candidates = find_candidates(expectations, diagnostics, fit)
  var search = Search.new(expectations.size, diagnostics.size)
  var tried_for: List<Size?> = List.filled(candidates.groups.size, none)
  for start in 0..expectations.size { search.place(start, candidates, edit tried_for) }
  if not search.is_best(expectations, diagnostics, candidates, fit) {
    panic("the pairing is wrong")
  }

  prove every other: List<Size?> {
    if is_pairing(expectations, diagnostics, fit, other) {
      paired(other).size <= paired(search.partners).size
    }
  } by {
    none_is_larger(expectations, diagnostics, fit, search, other)
  }

  search.partners
}

// `partners` has each expectation's diagnostic, and `owners` has each diagnostic's expectation.
pub data Search { partners: List<Size?>, owners: List<Size?>, reached: BitSet }

pub fn Search.new(expectation_count: Size, diagnostic_count: Size) -> Search {
  Search {
    partners: List.filled(expectation_count, none),
    owners: List.filled(diagnostic_count, none),
    reached: BitSet.new(),
  }
}

// Finds a diagnostic for the expectation at `start`, moving others to different ones if that makes
// room. This is a breadth-first search for an augmenting path. If there's none, the diagnostics
// that it reached can never be freed, so they stay marked and later searches skip them.
// `tried_for` has, for each group, where the last search that tried its candidates started.
fn Search.place(edit self, start: Size, candidates: Candidates, edit tried_for: [Size?]) {
  var steps: List<Step> = [Step { expectation: start, previous: none }], at = 0
  while at < steps.size {
    group = candidates.group_of[steps[at].expectation]
    if tried_for[group] != start {
      tried_for[group] = start
      :on_line(listed) = candidates.groups[group] else panic("the fit names a line")
      for candidate in listed {
        if @reached.has(candidate) { continue }
        owner = @owners[candidate] else return @shift_along(steps, at, candidate)
        @reached.add(candidate)
        steps.push(Step { expectation: owner, previous: at })
      }
    }

    at += 1
  }
}

// An expectation that the search reached, and the earlier step that could use its diagnostic.
pub data Step { expectation: Size, previous: Size? }

// Gives the free diagnostic to the step at `last`, that step's old one to the step before it, and
// so on back to the start.
pub fn Search.shift_along(edit self, steps: [Step], last: Size, free: Size) {
  for step in steps {
    if @partners[step.expectation] is some(taken) { @reached.remove(taken) }
  }

  var at = last, vacant = free
  loop {
    step = steps[at]
    @owners[vacant] = step.expectation
    vacant = replace(edit @partners[step.expectation], vacant) else return
    at = step.previous else panic("only the first step has no diagnostic")
  }
}

// Checks the search's answer, so that the claims of `pair` don't depend on how it was found.
pub fn Search.is_best(
  self,
  expectations: [Expectation],
  diagnostics: [Diagnostic],
  candidates: Candidates,
  fit: Fit,
) -> Bool {
  proved require candidates.are_for(expectations, diagnostics, fit)
  claim if result { is_pairing(expectations, diagnostics, fit, @partners) }
  claim if result { @is_cover(expectations, diagnostics, fit) }

  if not @is_consistent(expectations, diagnostics, fit) { return false }
  for at, partner in @partners {
    if partner is some(taken) and not @reached.has(taken) { continue }
    if not candidates.of(at).are_all_in(@reached) { return false }
  }

  true
}

// The part of that check that doesn't ask what else an expectation could be paired with.
fn Search.is_consistent(
  self,
  expectations: [Expectation],
  diagnostics: [Diagnostic],
  fit: Fit,
) -> Bool {
  claim if result { is_pairing(expectations, diagnostics, fit, @partners) }
  claim if result {
    @owners.size == diagnostics.size and @has_paired_all_reached()
  }

  if @partners.size != expectations.size or @owners.size != diagnostics.size { return false }
  for at, partner in @partners {
    if partner is some(taken) {
      if taken >= diagnostics.size or @owners[taken] != at { return false }
      if not fit.accepts(expectations[at], diagnostics[taken]) { return false }
    }
  }

  for at in 0..diagnostics.size {
    if not @reached.has(at) { continue }
    owner = @owners[at] else return false
    if owner >= @partners.size or @partners[owner] != at { return false }
  }

  true
}

// Each expectation has at most one diagnostic, which fits it and which no other has.
pub spec fn is_pairing(
  expectations: [Expectation],
  diagnostics: [Diagnostic],
  fit: Fit,
  partners: [Size?],
) -> Bool {
  partners.size == expectations.size and every at in 0..partners.size {
    if partners[at] is some(taken) {
      taken < diagnostics.size
        and fit.accepts(expectations[at], diagnostics[taken])
        and every earlier in 0..at { partners[earlier] != some(taken) }
    }
  }
}

// The partners are indexes below `count`, and no two are the same.
pub spec fn is_one_to_one(partners: [Size?], count: Int) -> Bool {
  every at in 0..partners.size {
    if partners[at] is some(taken) {
      taken < count and every earlier in 0..at { partners[earlier] != some(taken) }
    }
  }
}

// The indexes of the expectations that have a diagnostic.
pub spec fn paired(partners: [Size?]) -> [Int] {
  claim result.all_distinct(at => at)
  claim every at: Int { result.has(at) == (partners.get(at) is some(some(_))) }

  range_list(0, partners.size).filter(at => partners.get(at) is some(some(_)))
}

// Every diagnostic that was reached is paired, and an expectation that fits one that wasn't reached
// is paired with one that wasn't.
pub spec fn Search.is_cover(
  self,
  expectations: [Expectation],
  diagnostics: [Diagnostic],
  fit: Fit,
) -> Bool {
  @partners.size == expectations.size
    and @owners.size == diagnostics.size
    and @has_paired_all_reached()
    and every at in 0..expectations.size {
      every each in 0..diagnostics.size {
        if not @reached.has(each) and fit.accepts(expectations[at], diagnostics[each]) {
          @partners[at] is some(taken) and taken < diagnostics.size and not @reached.has(taken)
        }
      }
    }
}

spec fn Search.has_paired_all_reached(self) -> Bool {
  every at in 0..@owners.size {
    if @reached.has(at) {
      @owners[at] is some(owner)
        and owner < @partners.size
        and @partners[owner] is some(taken)
        and taken == at
    }
  }
}

// This is the easy half of König's theorem. Each of the other pairing's pairs stands for a
// different one of ours: the one that has its diagnostic if that was reached, and otherwise its
// expectation.
pub proof fn none_is_larger(
  expectations: [Expectation],
  diagnostics: [Diagnostic],
  fit: Fit,
  search: Search,
  other: [Size?],
) {
  require search.is_cover(expectations, diagnostics, fit)
  require is_pairing(expectations, diagnostics, fit, other)
  claim paired(other).size <= paired(search.partners).size

  pigeonhole(paired(other), at => search.stand_in(other, at), paired(search.partners))
}

spec fn Search.stand_in(self, other: [Size?], at: Int) -> Int {
  if other.get(at) is some(some(taken))
      and @reached.has(taken)
      and @owners.get(taken) is some(some(owner)) {
    owner
  } else {
    at
  }
}
