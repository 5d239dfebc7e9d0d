// The lemmas that take what `pair` claims, which is about indexes into the sorted diagnostics, over
// to the terms in rules.stet.
part of comparing

// How many of the partners are the index of a diagnostic that's equal to `got`.
spec fn times_taken(diagnostics: [Diagnostic], partners: [Size?], got: Diagnostic) -> Int {
  partners.count(partner => partner is some(taken) and diagnostics.get(taken) == some(got))
}

proof fn each_is_taken_once(diagnostics: [Diagnostic], partners: [Size?], at: Size) {
  require is_one_to_one(partners, diagnostics.size), at < diagnostics.size
  claim every got: Diagnostic {
    times_taken(diagnostics[..at + 1], partners, got)
      == times_taken(diagnostics[..at], partners, got)
        + Int(partners.has(some(at)) and diagnostics[at] == got)
  }
}

// The index of the diagnostic that's equal to `got` and has `earlier` such ones before it.
spec fn index_of(diagnostics: [Diagnostic], got: Diagnostic, earlier: Int) -> Int {
  decreases diagnostics.size
  claim if 0 <= earlier < diagnostics.count_of(got) {
    0 <= result < diagnostics.size
      and diagnostics[result] == got
      and diagnostics[..result].count_of(got) == earlier
  }

  if diagnostics.is_empty() { return 0 }
  front = diagnostics[..diagnostics.size - 1]
  if earlier < front.count_of(got) { index_of(front, got, earlier) } else { front.size }
}

// The first marker that chose a diagnostic gets its first copy, the second its second, and so on.
spec fn partner_for(chosen: [Diagnostic?], diagnostics: [Diagnostic], at: Int) -> Size? {
  if chosen.get(at) is some(some(got)) {
    index = index_of(diagnostics, got, chosen[..at].count_of(some(got)))
    if 0 <= index < 1 << 56 { some(index) } else { none }
  } else {
    none
  }
}

proof fn has_a_partner(chosen: [Diagnostic?], diagnostics: [Diagnostic], at: Int) {
  require 0 <= at < chosen.size, diagnostics.size <= 1 << 48
  require every got: Diagnostic { chosen.count_of(some(got)) <= diagnostics.count_of(got) }
  claim if chosen[at] is some(got) {
    partner_for(chosen, diagnostics, at) is some(taken)
      and taken < diagnostics.size
      and diagnostics[taken] == got
      and diagnostics[..taken].count_of(got) == chosen[..at].count_of(some(got))
  } else {
    partner_for(chosen, diagnostics, at) is none
  }
}

proof fn comes_later(chosen: [Diagnostic?], at: Int, later: Int) {
  require 0 <= at < later <= chosen.size
  claim chosen[..at].count_of(chosen[at]) < chosen[..later].count_of(chosen[at])
}

spec fn partners_for(chosen: [Diagnostic?], diagnostics: [Diagnostic]) -> [Size?] {
  claim result.size == chosen.size
  claim every at in 0..chosen.size { result[at] == partner_for(chosen, diagnostics, at) }

  range_list(0, chosen.size).map(at => partner_for(chosen, diagnostics, at))
}

// Any choice of diagnostics is one of the pairings that `pair` claims to do as well as.
proof fn is_a_pairing_too(
  chosen: [Diagnostic?],
  expectations: [Expectation],
  diagnostics: [Diagnostic],
  fit: Fit,
) {
  require chosen.size == expectations.size, diagnostics.size <= 1 << 48
  require every at, choice in chosen {
    if choice is some(got) { fit.accepts(expectations[at], got) }
  }

  require every got: Diagnostic { chosen.count_of(some(got)) <= diagnostics.count_of(got) }
  claim is_pairing(expectations, diagnostics, fit, partners_for(chosen, diagnostics))
  claim paired(partners_for(chosen, diagnostics)).size == chosen.count(choice => choice is not none)

  partners = partners_for(chosen, diagnostics)
  prove every at in 0..chosen.size {
    if partners[at] is some(taken) {
      taken < diagnostics.size and chosen[at] == some(diagnostics[taken])
    } else {
      chosen[at] is none
    }
  } by {
    has_a_partner(chosen, diagnostics, at)
  }

  prove every at in 0..chosen.size {
    every earlier in 0..at { partners[at] is none or partners[earlier] != partners[at] }
  } by {
    comes_later(chosen, earlier, at)
  }
}

proof fn paired_size(partners: [Size?]) {
  claim paired(partners).size == partners.count(partner => partner is not none)
}

proof fn none_satisfies_more(
  report: Report,
  expectations: [Expectation],
  diagnostics: [Diagnostic],
  ordered: [Diagnostic],
  partners: [Size?],
) {
  require is_permutation(ordered, diagnostics), ordered.size <= 1 << 48
  require shows_pairs(report.findings, expectations, ordered, partners)
  require every other: List<Size?> {
    if is_pairing(expectations, ordered, :satisfied, other) {
      paired(other).size <= paired(partners).size
    }
  }

  claim satisfies_most(report, expectations, diagnostics)

  paired_size(partners)
  prove partners.count(partner => partner is not none)
    == report.findings.count(finding => finding.outcome is :satisfied(_))

  prove every chosen: List<Diagnostic?> {
    if is_possible(chosen, expectations, diagnostics) {
      chosen.count(choice => choice is not none) <= paired(partners).size
    }
  } by {
    is_a_pairing_too(chosen, expectations, ordered, :satisfied)
  }
}

spec fn is_paired_by(fit: Fit, finding: Finding) -> Bool {
  match fit {
    :satisfied => finding.outcome is :satisfied(_)
    :misplaced => finding.outcome is :misplaced(_)
    :reworded => finding.outcome is :reworded(_)
  }
}

spec fn count_paired_by(fit: Fit, findings: [Finding]) -> Int {
  findings.count(finding => is_paired_by(fit, finding))
}

// `chosen` gives some of the missing markers an unexpected diagnostic that fits them.
spec fn can_explain(chosen: [Diagnostic?], report: Report, fit: Fit) -> Bool {
  chosen.size == report.findings.size
    and (every at, finding in report.findings {
      if chosen[at] is some(got) {
        finding.outcome is :missing and fit.accepts(finding.expectation, got)
      }
    })
    and every got: Diagnostic {
      chosen.count_of(some(got)) <= report.unexpected.count_of(got)
    }
}

spec fn explains_at_most(report: Report, fit: Fit, most: Int) -> Bool {
  every chosen: List<Diagnostic?> {
    if can_explain(chosen, report, fit) { chosen.count(choice => choice is not none) <= most }
  }
}

spec fn choices_at(chosen: [Diagnostic?], places: [Size]) -> [Diagnostic?] {
  places.map(at => if at < chosen.size { chosen[at] } else { none })
}

// Leaving out markers that chose nothing changes no count.
proof fn keeps_choices(chosen: [Diagnostic?], places: [Size]) {
  require every at in places { at < chosen.size }
  require every i in 0..places.size {
    every j in 0..i { places[j] < places[i] }
  }

  require every at, choice in chosen { choice is none or places.has(at) }
  decreases chosen.size
  claim choices_at(chosen, places).count(choice => choice is not none)
    == chosen.count(choice => choice is not none)
  claim every got: Diagnostic {
    choices_at(chosen, places).count_of(some(got)) == chosen.count_of(some(got))
  }

  if chosen.size > 0 {
    front = chosen[..chosen.size - 1]
    if places.last() is some(last) and last == front.size {
      keeps_choices(front, places[..places.size - 1])
      prove choices_at(chosen, places)
        == choices_at(front, places[..places.size - 1]) + [chosen[last]]
    } else {
      keeps_choices(front, places)
      prove choices_at(chosen, places) == choices_at(front, places)
    }
  }
}

proof fn none_explains_more(
  report: Report,
  fit: Fit,
  missing: [Size],
  expectations: [Expectation],
  partners: [Size?],
) {
  require every at in missing { at < report.findings.size }
  require every i in 0..missing.size {
    every j in 0..i { missing[j] < missing[i] }
  }

  require every at, finding in report.findings {
    if finding.outcome is :missing { missing.has(at) }
  }

  require expectations.size == missing.size
  require every index, at in missing { expectations[index] == report.findings[at].expectation }
  require every other: List<Size?> {
    if is_pairing(expectations, report.unexpected, fit, other) {
      paired(other).size <= paired(partners).size
    }
  }

  claim explains_at_most(report, fit, partners.count(partner => partner is not none))

  prove every chosen: List<Diagnostic?> {
    if can_explain(chosen, report, fit) {
      chosen.count(choice => choice is not none) <= paired(partners).size
    }
  } by {
    keeps_choices(chosen, missing)
    is_a_pairing_too(choices_at(chosen, missing), expectations, report.unexpected, fit)
  }
}

// `matched` is the report as it was before anything was explained.
proof fn none_misplaces_more(matched: Report, report: Report, diagnostics: [Diagnostic]) {
  require matched.findings.all(finding => finding.outcome is :satisfied(_) | :missing)
  require matched.tolerated.is_empty(), has_each_diagnostic(matched, diagnostics)
  require keeps_pairs(matched.findings, report.findings)
  require explains_at_most(matched, :misplaced, count_paired_by(:misplaced, report.findings))
  claim misplaces_most(report, diagnostics)

  prove every got: Diagnostic {
    report.findings.count(finding => finding.outcome == :satisfied(got))
      == matched.findings.count(finding => finding.outcome.diagnostic() == some(got))
  }
}

spec fn chosen_in(report: Report) -> [Diagnostic?] {
  claim result.size == report.findings.size
  claim every at, finding in report.findings { result[at] == finding.outcome.diagnostic() }
  claim every got: Diagnostic {
    result.count_of(some(got))
      == report.findings.count(finding => finding.outcome.diagnostic() == some(got))
  }

  report.findings.map(finding => finding.outcome.diagnostic())
}

spec fn count_with_severity(chosen: [Diagnostic?], severity: Severity) -> Int {
  chosen.count(choice => choice is some(got) and got.severity == severity)
}

// If one list has no more copies of any diagnostic than another, it has no more in all.
proof fn has_no_more(fewer: [Diagnostic?], more: [Diagnostic?], severity: Severity) {
  require every got: Diagnostic {
    if got.severity == severity { fewer.count_of(some(got)) <= more.count_of(some(got)) }
  }

  decreases fewer.size
  claim count_with_severity(fewer, severity) <= count_with_severity(more, severity)

  if fewer.size > 0 {
    front = fewer[..fewer.size - 1]
    last = fewer[fewer.size - 1]
    if last is some(one) and one.severity == severity {
      if more.find_where(choice => choice == last) is some(at) {
        has_no_more(front, more.with_item_at(at, none), severity)
      }
    } else {
      has_no_more(front, more, severity)
    }
  }
}

proof fn severities_agree(chosen: [Diagnostic?], expectations: [Expectation], severity: Severity) {
  require chosen.size == expectations.size
  require every at, choice in chosen {
    choice is some(got) and got.severity == expectations[at].severity
  }

  claim count_with_severity(chosen, severity)
    == expectations.count(wanted => wanted.severity == severity)
}

// Any two pairings that satisfy every marker use as many diagnostics of each severity. So if one of
// them leaves none over that matters, then neither does the report's.
proof fn passes_if_possible(
  report: Report,
  expectations: [Expectation],
  diagnostics: [Diagnostic],
  tolerate_below: Severity,
  chosen: List<Diagnostic?>,
) {
  require has_each_marker(report, expectations), has_each_diagnostic(report, diagnostics)
  require satisfies_most(report, expectations, diagnostics), tolerates_just(report, tolerate_below)
  require is_possible(chosen, expectations, diagnostics),
    is_complete(chosen, diagnostics, tolerate_below)
  claim report.unexpected.is_empty()
  claim report.findings.all(finding => finding.outcome is :satisfied(_))

  prove chosen.count(choice => choice is not none) == chosen.size
  prove report.findings.count(finding => finding.outcome is :satisfied(_)) == report.findings.size

  if report.unexpected.first() is some(stray) {
    ours = chosen_in(report)
    has_no_more(ours + [some(stray)], chosen, stray.severity)
    severities_agree(ours, expectations, stray.severity)
    severities_agree(chosen, expectations, stray.severity)
  }
}

proof fn passes_when_it_should(
  report: Report,
  expectations: [Expectation],
  diagnostics: [Diagnostic],
  tolerate_below: Severity,
) {
  require has_each_marker(report, expectations), has_each_diagnostic(report, diagnostics)
  require satisfies_most(report, expectations, diagnostics), tolerates_just(report, tolerate_below)
  claim report.passed() == should_pass(expectations, diagnostics, tolerate_below)

  if report.passed() {
    prove every got: Diagnostic {
      chosen_in(report).count_of(some(got)) + report.tolerated.count_of(got)
        == diagnostics.count_of(got)
    }
  }

  prove every chosen: List<Diagnostic?> {
    if is_possible(chosen, expectations, diagnostics)
        and is_complete(chosen, diagnostics, tolerate_below) {
      report.passed()
    }
  } by {
    passes_if_possible(report, expectations, diagnostics, tolerate_below, chosen)
  }
}

pub proof fn no_error_shares_a_marker(
  expectations: [Expectation],
  diagnostics: [Diagnostic],
  tolerate_below: Severity,
) {
  claim if should_pass(expectations, diagnostics, tolerate_below) {
    has_a_marker_per_error(expectations, diagnostics)
  }

  prove every chosen: List<Diagnostic?> {
    if is_possible(chosen, expectations, diagnostics)
        and is_complete(chosen, diagnostics, tolerate_below) {
      has_a_marker_per_error(expectations, diagnostics)
    }
  } by {
    all = diagnostics.map(got => some(got))
    has_no_more(all, chosen, :error)
    has_no_more(chosen, all, :error)
  }
}
