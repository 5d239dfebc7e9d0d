// What a pairing is, and why one that passes `is_best` has the most pairs.
part of pairing

// Each expectation has at most one diagnostic, which fits it and which no other has.
pub spec fn is_pairing(
  expectations: [Expectation],
  diagnostics: [Diagnostic],
  fit: Fit,
  partners: [Size?],
) -> Bool {
  partners.size == expectations.size and every at in 0..partners.size {
    if partners[at] is some(taken) {
      taken < diagnostics.size
        and fit.accepts(expectations[at], diagnostics[taken])
        and every earlier in 0..at { partners[earlier] != some(taken) }
    }
  }
}

// The partners are indexes below `count`, and no two are the same.
pub spec fn is_one_to_one(partners: [Size?], count: Int) -> Bool {
  every at in 0..partners.size {
    if partners[at] is some(taken) {
      taken < count and every earlier in 0..at { partners[earlier] != some(taken) }
    }
  }
}

// The indexes of the expectations that have a diagnostic.
pub spec fn paired(partners: [Size?]) -> [Int] {
  claim result.all_distinct(at => at)
  claim every at: Int { result.has(at) == (partners.get(at) is some(some(_))) }

  range_list(0, partners.size).filter(at => partners.get(at) is some(some(_)))
}

// Every diagnostic that was reached is paired, and an expectation that fits one that wasn't reached
// is paired with one that wasn't.
spec fn Search.is_cover(
  self,
  expectations: [Expectation],
  diagnostics: [Diagnostic],
  fit: Fit,
) -> Bool {
  @partners.size == expectations.size
    and @owners.size == diagnostics.size
    and @has_paired_all_reached()
    and every at in 0..expectations.size {
      every each in 0..diagnostics.size {
        if not @reached.has(each) and fit.accepts(expectations[at], diagnostics[each]) {
          @partners[at] is some(taken) and taken < diagnostics.size and not @reached.has(taken)
        }
      }
    }
}

spec fn Search.has_paired_all_reached(self) -> Bool {
  every at in 0..@owners.size {
    if @reached.has(at) {
      @owners[at] is some(owner)
        and owner < @partners.size
        and @partners[owner] is some(taken)
        and taken == at
    }
  }
}

// This is the easy half of König's theorem. Each of the other pairing's pairs stands for a
// different one of ours: the one that has its diagnostic if that was reached, and otherwise its
// expectation.
proof fn none_is_larger(
  expectations: [Expectation],
  diagnostics: [Diagnostic],
  fit: Fit,
  search: Search,
  other: [Size?],
) {
  require search.is_cover(expectations, diagnostics, fit)
  require is_pairing(expectations, diagnostics, fit, other)
  claim paired(other).size <= paired(search.partners).size

  pigeonhole(paired(other), at => search.stand_in(other, at), paired(search.partners))
}

spec fn Search.stand_in(self, other: [Size?], at: Int) -> Int {
  if other.get(at) is some(some(taken))
      and @reached.has(taken)
      and @owners.get(taken) is some(some(owner)) {
    owner
  } else {
    at
  }
}
