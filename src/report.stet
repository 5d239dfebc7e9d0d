// The result of comparing a sample's markers with a checker's diagnostics.
import ./diagnostic { Columns, Diagnostic, Expectation, write_columns }
import ./escaping { quote }

// What became of one marker. A misplaced diagnostic says the right thing on another line or in
// other columns, and a reworded one has the right place and severity but not the fragment.
pub type Outcome = satisfied(Diagnostic) | misplaced(Diagnostic) | reworded(Diagnostic) | missing

pub fn Outcome.diagnostic(self) -> Diagnostic? {
  match self {
    :satisfied(diagnostic) | :misplaced(diagnostic) | :reworded(diagnostic) => diagnostic
    :missing => none
  }
}

pub data Finding { expectation: Expectation, outcome: Outcome }

// There's a finding for each marker, in the order in which they're written. Each diagnostic is in
// exactly one place: a finding, `unexpected` or `tolerated`.
pub data Report {
  findings: List<Finding>,
  unexpected: List<Diagnostic>,
  tolerated: List<Diagnostic> = [],
}

pub fn Report.passed(self) -> Bool {
  @unexpected.is_empty() and @findings.all(finding => finding.outcome is :satisfied(_))
}

// One reason that a check failed.
pub type Mismatch =
  | missing(Expectation)
  | unexpected(Diagnostic)
  | misplaced(Expectation, Diagnostic)
  | reworded(Expectation, Diagnostic)

// They're in order of line: the one that the marker names, or else the diagnostic's own.
pub fn Report.mismatches(self) -> List<Mismatch> {
  all = @findings.filter_map(finding => finding.mismatch())
    + @unexpected.map(diagnostic => Mismatch.unexpected(diagnostic))

  all.sorted_by(mismatch => mismatch.line())
}

fn Finding.mismatch(self) -> Mismatch? {
  match @outcome {
    :satisfied(_) => none
    :misplaced(diagnostic) => :misplaced(@expectation, diagnostic)
    :reworded(diagnostic) => :reworded(@expectation, diagnostic)
    :missing => :missing(@expectation)
  }
}

pub fn Mismatch.line(self) -> Int {
  match self {
    :missing(wanted) | :misplaced(wanted, _) | :reworded(wanted, _) => wanted.line
    :unexpected(got) => got.line
  }
}

// Messages are quoted as they are in a marker, so each mismatch takes one line, and a message can't
// send control characters to a terminal.
Mismatch is Shown {
  fn text(self) -> Text {
    match self {
      :missing(wanted) => about_marker("missing", wanted)
      :unexpected(got) =>
        "{place(got.line, got.columns)}: unexpected {got.severity.name} {quote(got.message)}"
      :misplaced(wanted, got) =>
        "{about_marker("misplaced", wanted)}: it was reported at {place(got.line, got.columns)}"
      :reworded(wanted, got) =>
        "{about_marker("reworded", wanted)}: it now says {quote(got.message)}"
    }
  }
}

fn about_marker(kind: Str, wanted: Expectation) -> Text {
  source = if wanted.marker_line == wanted.line {
    ""
  } else {
    " (marker on line {wanted.marker_line})"
  }

  "{place(wanted.line, wanted.columns)}: {kind} {wanted.severity.name} {quote(wanted.fragment)}{source}"
}

fn place(line: Int, columns: Columns?) -> Text {
  if columns is some(range) { "line {line}:{write_columns(range)}" } else { "line {line}" }
}

Report is Shown {
  fn text(self) -> Text {
    satisfied = @findings.count(finding => finding.outcome is :satisfied(_))
    var text = if @passed() { "passed" } else { "failed" }
    text.add(
      ": {satisfied.with_commas()} of {@findings.size.with_noun("marker", "markers")} satisfied"
    )
    if not @tolerated.is_empty() {
      text.add(", {@tolerated.size.with_noun("diagnostic", "diagnostics")} tolerated")
    }

    for mismatch in @mismatches() { text.add("\n  {mismatch}") }
    text
  }
}
