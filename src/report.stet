// The result of comparing a sample's markers with a checker's diagnostics.
import ./diagnostic { Diagnostic, Expectation }

// What became of one marker.
pub type Outcome = satisfied(Diagnostic) | missing

pub data Finding { expectation: Expectation, outcome: Outcome }

// There's a finding for each marker, in the order in which they're written. Each diagnostic is in
// exactly one place: a finding, `unexpected` or `tolerated`.
pub data Report {
  findings: List<Finding>,
  unexpected: List<Diagnostic>,
  tolerated: List<Diagnostic> = [],
}

pub fn Report.passed(self) -> Bool {
  @unexpected.is_empty() and @findings.all(finding => finding.outcome is :satisfied(_))
}
