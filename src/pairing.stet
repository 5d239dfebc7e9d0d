// Pairs as many expectations with diagnostics as possible, one to one. Taking the first diagnostic
// that fits isn't enough, since a vague marker could take the only one that a precise marker fits.
part pairing_proofs

import bitset { BitSet }
import ./candidates { Candidates, find_candidates }
import ./diagnostic { Diagnostic, Expectation }
import ./fit { Fit }
import ./nearest { Leftovers, nearest_first }

// Returns the index of each expectation's diagnostic, if it has one.
pub fn pair(expectations: [Expectation], diagnostics: [Diagnostic], fit: Fit) -> List<Size?> {
  claim is_pairing(expectations, diagnostics, fit, result)
  claim every other: List<Size?> {
    if is_pairing(expectations, diagnostics, fit, other) {
      paired(other).size <= paired(result).size
    }
  }

  candidates = find_candidates(expectations, diagnostics, fit)
  var search = Search.new(candidates, diagnostics.size)

  // Pairs from anywhere can be near or far. The closest are made first, and one is only changed if
  // that makes room for another. On one line, expectations just take turns in order.
  if candidates.groups is :anywhere(sets) {
    leftovers = Leftovers { expectations, diagnostics, sets, group_of: candidates.group_of }
    leftovers.pair_closest_first(edit search.partners, edit search.owners)
    for start in leftovers.left_out(search.partners) {
      search.make_room(start, expectations, diagnostics, candidates)
    }
  } else {
    for start in 0..expectations.size {
      search.make_room(start, expectations, diagnostics, candidates)
    }
  }

  if not search.is_best(expectations, diagnostics, candidates, fit) {
    panic("the pairing is wrong")
  }

  prove every other: List<Size?> {
    if is_pairing(expectations, diagnostics, fit, other) {
      paired(other).size <= paired(search.partners).size
    }
  } by {
    none_is_larger(expectations, diagnostics, fit, search, other)
  }

  search.partners
}

// `partners` has each expectation's diagnostic, and `owners` has each diagnostic's expectation.
// `tried_for` has, for each group of expectations, where the last search that tried its choices
// started. A search then tries them only once, however many of the group it reaches.
type Search { partners: List<Size?>, owners: List<Size?>, reached: BitSet, tried_for: List<Size?> }

fn Search.new(candidates: Candidates, diagnostic_count: Size) -> Search {
  Search {
    partners: List.filled(candidates.group_of.size, none),
    owners: List.filled(diagnostic_count, none),
    reached: BitSet.new(),
    tried_for: List.filled(candidates.groups.count(), none),
  }
}

// Finds a diagnostic for the expectation at `start`, moving as few others as it can to different
// ones. This is a breadth-first search for an augmenting path. If there's none, the diagnostics
// that it reached can never be freed, so they stay marked and later searches skip them.
fn Search.make_room(
  edit self,
  start: Size,
  expectations: [Expectation],
  diagnostics: [Diagnostic],
  candidates: Candidates,
) {
  var steps: List<Step> = [Step { expectation: start, previous: none }], at = 0
  while at < steps.size {
    moving = steps[at].expectation
    group = candidates.group_of[moving]
    if replace(edit @tried_for[group], start) != start {
      found = match candidates.groups {
        :on_line(lists) => @find_free(lists[group], edit steps, at)
        :anywhere(sets) => {
          untried = nearest_first(expectations[moving], diagnostics, sets[group], except: @reached)
          @find_free(untried, edit steps, at)
        }
      }

      if found is some(free) { return @shift_along(steps, at, free) }
    }

    at += 1
  }
}

// Returns the first of these diagnostics that has no owner. The owners of those before it become
// later steps, since they might give way to the step at `asking`.
fn Search.find_free(edit self, choices: [Size], edit steps: List<Step>, asking: Size) -> Size? {
  for choice in choices {
    if @reached.has(choice) { continue }
    owner = @owners[choice] else return choice
    @reached.add(choice)
    steps.push(Step { expectation: owner, previous: asking })
  }

  none
}

// An expectation that the search reached, and the earlier step that could use its diagnostic.
type Step { expectation: Size, previous: Size? }

// Gives the free diagnostic to the step at `last`, that step's old one to the step before it, and
// so on back to the start.
fn Search.shift_along(edit self, steps: [Step], last: Size, free: Size) {
  for step in steps {
    if @partners[step.expectation] is some(taken) { @reached.remove(taken) }
  }

  var at = last, vacant = free
  loop {
    step = steps[at]
    @owners[vacant] = step.expectation
    vacant = replace(edit @partners[step.expectation], vacant) else return
    at = step.previous else panic("only the first step has no diagnostic")
  }
}

// Checks the search's answer, so that the claims of `pair` don't depend on how it was found.
fn Search.is_best(
  self,
  expectations: [Expectation],
  diagnostics: [Diagnostic],
  candidates: Candidates,
  fit: Fit,
) -> Bool {
  proved require candidates.are_for(expectations, diagnostics, fit)
  claim if result { is_pairing(expectations, diagnostics, fit, @partners) }
  claim if result { @is_cover(expectations, diagnostics, fit) }

  if not @is_consistent(expectations, diagnostics, fit) { return false }
  for at, partner in @partners {
    if partner is some(taken) and not @reached.has(taken) { continue }
    if not candidates.are_all_in(@reached, at) { return false }
  }

  true
}

// The part of that check that doesn't ask what else an expectation could be paired with.
fn Search.is_consistent(
  self,
  expectations: [Expectation],
  diagnostics: [Diagnostic],
  fit: Fit,
) -> Bool {
  claim if result { is_pairing(expectations, diagnostics, fit, @partners) }
  claim if result {
    @owners.size == diagnostics.size and @has_paired_all_reached()
  }

  if @partners.size != expectations.size or @owners.size != diagnostics.size { return false }
  for at, partner in @partners {
    if partner is some(taken) {
      if taken >= diagnostics.size or @owners[taken] != at { return false }
      if not fit.accepts(expectations[at], diagnostics[taken]) { return false }
    }
  }

  for at in 0..diagnostics.size {
    if not @reached.has(at) { continue }
    owner = @owners[at] else return false
    if owner >= @partners.size or @partners[owner] != at { return false }
  }

  true
}
