// The result of comparing a sample's markers with a checker's diagnostics.
import ./diagnostic { Diagnostic, Expectation }

// What became of one marker. A misplaced diagnostic says the right thing on another line or in
// other columns, and a reworded one has the right place and severity but not the fragment.
pub type Outcome = satisfied(Diagnostic) | misplaced(Diagnostic) | reworded(Diagnostic) | missing

pub fn Outcome.diagnostic(self) -> Diagnostic? {
  match self {
    :satisfied(diagnostic) | :misplaced(diagnostic) | :reworded(diagnostic) => diagnostic
    :missing => none
  }
}

pub data Finding { expectation: Expectation, outcome: Outcome }

// There's a finding for each marker, in the order in which they're written. Each diagnostic is in
// exactly one place: a finding, `unexpected` or `tolerated`.
pub data Report {
  findings: List<Finding>,
  unexpected: List<Diagnostic>,
  tolerated: List<Diagnostic> = [],
}

pub fn Report.passed(self) -> Bool {
  @unexpected.is_empty() and @findings.all(finding => finding.outcome is :satisfied(_))
}
