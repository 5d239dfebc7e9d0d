// The lemmas that take what `pair` claims, which is about indexes into the sorted diagnostics, over
// to the terms in rules.stet.
part of comparing

// The index of the diagnostic that's equal to `got` and has `earlier` such ones before it.
spec fn index_of(diagnostics: [Diagnostic], got: Diagnostic, earlier: Int) -> Int {
  decreases diagnostics.size
  claim if 0 <= earlier < diagnostics.count_of(got) {
    0 <= result < diagnostics.size
      and diagnostics[result] == got
      and diagnostics[..result].count_of(got) == earlier
  }

  if diagnostics.is_empty() { return 0 }
  front = diagnostics[..diagnostics.size - 1]
  if earlier < front.count_of(got) { index_of(front, got, earlier) } else { front.size }
}

// The first marker that chose a diagnostic gets its first copy, the second its second, and so on.
spec fn partner_for(chosen: [Diagnostic?], diagnostics: [Diagnostic], at: Int) -> Size? {
  if chosen.get(at) is some(some(got)) {
    index = index_of(diagnostics, got, chosen[..at].count_of(some(got)))
    if 0 <= index < 1 << 56 { some(index) } else { none }
  } else {
    none
  }
}

proof fn has_a_partner(chosen: [Diagnostic?], diagnostics: [Diagnostic], at: Int) {
  require 0 <= at < chosen.size, diagnostics.size <= 1 << 48
  require every got: Diagnostic { chosen.count_of(some(got)) <= diagnostics.count_of(got) }
  claim if chosen[at] is some(got) {
    partner_for(chosen, diagnostics, at) is some(taken)
      and taken < diagnostics.size
      and diagnostics[taken] == got
      and diagnostics[..taken].count_of(got) == chosen[..at].count_of(some(got))
  } else {
    partner_for(chosen, diagnostics, at) is none
  }

  if chosen[at] is some(got) { comes_later(chosen, at, chosen.size) }
}

proof fn comes_later(chosen: [Diagnostic?], at: Int, later: Int) {
  require 0 <= at < later <= chosen.size
  claim chosen[..at].count_of(chosen[at]) < chosen[..later].count_of(chosen[at])

  prove chosen[..later] == chosen[..at] + chosen[at..later]

  count_of_concat(chosen[..at], chosen[at..later], chosen[at])
  prove chosen[at..later][0] == chosen[at]
  count_of_positive(chosen[at..later], chosen[at])
}

spec fn partners_for(chosen: [Diagnostic?], diagnostics: [Diagnostic]) -> [Size?] {
  claim result.size == chosen.size
  claim every at in 0..chosen.size { result[at] == partner_for(chosen, diagnostics, at) }

  range_list(0, chosen.size).map(at => partner_for(chosen, diagnostics, at))
}

proof fn is_a_pairing_too(
  chosen: [Diagnostic?],
  expectations: [Expectation],
  diagnostics: [Diagnostic],
) {
  require is_possible(chosen, expectations, diagnostics), diagnostics.size <= 1 << 48
  claim is_pairing(expectations, diagnostics, :satisfied, partners_for(chosen, diagnostics))
  claim paired(partners_for(chosen, diagnostics)).size == chosen.count(choice => choice is not none)

  partners = partners_for(chosen, diagnostics)
  prove every at in 0..chosen.size {
    if partners[at] is some(taken) {
      taken < diagnostics.size and chosen[at] == some(diagnostics[taken])
    } else {
      chosen[at] is none
    }
  } by {
    has_a_partner(chosen, diagnostics, at)
  }

  prove every at in 0..chosen.size {
    every earlier in 0..at { partners[at] is none or partners[earlier] != partners[at] }
  } by {
    has_a_partner(chosen, diagnostics, at)
    has_a_partner(chosen, diagnostics, earlier)
    comes_later(chosen, earlier, at)
  }

  paired_size(partners)
  prove partners.count(partner => partner is not none) == chosen.count(choice => choice is not none)
}

proof fn paired_size(partners: [Size?]) {
  claim paired(partners).size == partners.count(partner => partner is not none)
}

proof fn none_satisfies_more(
  report: Report,
  expectations: [Expectation],
  diagnostics: [Diagnostic],
  ordered: [Diagnostic],
  partners: [Size?],
) {
  require is_permutation(ordered, diagnostics), ordered.size <= 1 << 48
  require shows_pairs(report.findings, expectations, ordered, partners)
  require every other: List<Size?> {
    if is_pairing(expectations, ordered, :satisfied, other) {
      paired(other).size <= paired(partners).size
    }
  }

  claim satisfies_most(report, expectations, diagnostics)

  paired_size(partners)
  prove partners.count(partner => partner is not none)
    == report.findings.count(finding => finding.outcome is :satisfied(_))
  prove every got: Diagnostic { ordered.count_of(got) == diagnostics.count_of(got) } by {
    permutation_count_of(ordered, diagnostics, got)
  }

  prove every chosen: List<Diagnostic?> {
    if is_possible(chosen, expectations, diagnostics) {
      chosen.count(choice => choice is not none) <= paired(partners).size
    }
  } by {
    is_a_pairing_too(chosen, expectations, ordered)
  }
}
