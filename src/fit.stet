// The ways in which an expectation may be paired with a diagnostic.
import ./diagnostic { Columns, Diagnostic, Expectation, Severity }

pub type Fit = satisfied | misplaced | reworded

pub fn Fit.accepts(self, expectation: Expectation, diagnostic: Diagnostic) -> Bool {
  match self {
    :satisfied => expectation.is_satisfied_by(diagnostic)
    :misplaced => expectation.describes(diagnostic)
    :reworded => expectation.is_at(diagnostic) and expectation.severity == diagnostic.severity
  }
}

// All that `accepts` looks at in an expectation. With no line or no columns, any will do.
pub data Demand { line: Int?, columns: Columns?, severity: Severity, fragment: Str }

pub fn Fit.demand_of(self, expectation: Expectation) -> Demand {
  claim every got: Diagnostic { result.is_met_by(got) == @accepts(expectation, got) }

  whole = Demand {
    line: expectation.line,
    columns: expectation.columns,
    severity: expectation.severity,
    fragment: expectation.fragment,
  }

  match self {
    :satisfied => whole
    :misplaced => Demand { ..whole, line: none, columns: none }
    :reworded => Demand { ..whole, fragment: "" }
  }
}

pub fn Demand.is_met_by(self, diagnostic: Diagnostic) -> Bool {
  (@line is not some(line) or line == diagnostic.line)
    and (@columns is none or @columns == diagnostic.columns)
    and @severity == diagnostic.severity
    and diagnostic.message.contains(@fragment)
}
