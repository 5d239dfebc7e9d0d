// The ways in which an expectation may be paired with a diagnostic.
import ./diagnostic { Columns, Diagnostic, Expectation, Severity }
import ./report { Outcome }

pub type Fit = satisfied | misplaced | reworded

pub fn Fit.accepts(self, expectation: Expectation, diagnostic: Diagnostic) -> Bool {
  match self {
    :satisfied => expectation.is_satisfied_by(diagnostic)
    :misplaced => expectation.describes(diagnostic)
    :reworded => expectation.is_at(diagnostic) and expectation.severity == diagnostic.severity
  }
}

// What a report says of a marker that's paired with the diagnostic in this way.
pub fn Fit.outcome(self, take diagnostic: Diagnostic) -> Outcome {
  match self {
    :satisfied => :satisfied(diagnostic)
    :misplaced => :misplaced(diagnostic)
    :reworded => :reworded(diagnostic)
  }
}

// All that `accepts` looks at in an expectation. The parts that a fit ignores are blanked out, so
// that expectations which differ only in those have the same demand.
pub data Demand { line: Int, columns: Columns?, severity: Severity, fragment: Str }

pub fn Fit.demand_of(self, expectation: Expectation) -> Demand {
  claim every got: Diagnostic {
    @accepts(expectation, got)
      == if self == :misplaced { result.describes(got) } else { result.is_met_by(got) }
  }

  whole = Demand {
    line: expectation.line,
    columns: expectation.columns,
    severity: expectation.severity,
    fragment: expectation.fragment,
  }

  match self {
    :satisfied => whole
    :misplaced => Demand { ..whole, line: 0, columns: none }
    :reworded => Demand { ..whole, fragment: "" }
  }
}

pub fn Demand.is_met_by(self, diagnostic: Diagnostic) -> Bool {
  @line == diagnostic.line
    and (@columns is none or @columns == diagnostic.columns)
    and @describes(diagnostic)
}

pub fn Demand.describes(self, diagnostic: Diagnostic) -> Bool {
  @severity == diagnostic.severity and diagnostic.message.contains(@fragment)
}
