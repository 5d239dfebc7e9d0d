// Pairs as many expectations with diagnostics as possible, one to one. Taking the first diagnostic
// that fits isn't enough, since a vague marker could take the only one that a precise marker fits.
import ./diagnostic { Diagnostic, Expectation }

// Which diagnostics an expectation may be paired with. Either way, they're on the line it names.
pub type Fit = satisfied | reworded

pub fn Fit.accepts(self, expectation: Expectation, diagnostic: Diagnostic) -> Bool {
  match self {
    :satisfied => expectation.is_satisfied_by(diagnostic)
    :reworded => expectation.is_at(diagnostic) and expectation.severity == diagnostic.severity
  }
}

// Returns the index of each expectation's diagnostic, if it has one.
pub fn pair(expectations: [Expectation], diagnostics: [Diagnostic], fit: Fit) -> List<Size?> {
  by_line = index_by_line(diagnostics)
  var search = Search {
    partners: List.filled(expectations.size, none),
    owners: List.filled(diagnostics.size, none),
    is_reached: List.filled(diagnostics.size, false),
  }

  for start in 0..expectations.size { search.place(start, expectations, diagnostics, by_line, fit) }
  search.partners
}

fn index_by_line(diagnostics: [Diagnostic]) -> Map<Int, List<Size>> {
  var by_line = Map<Int, List<Size>>()
  for at, diagnostic in diagnostics { by_line.get_or_insert(diagnostic.line, []).push(at) }
  by_line
}

// `partners` has each expectation's diagnostic, and `owners` has each diagnostic's expectation.
type Search { partners: List<Size?>, owners: List<Size?>, is_reached: List<Bool> }

// Finds a diagnostic for the expectation at `start`, moving others to different ones if that makes
// room. This is a breadth-first search for an augmenting path. If there's none, the diagnostics
// that it reached can never be freed, so they stay marked and later searches skip them.
fn Search.place(
  edit self,
  start: Size,
  expectations: [Expectation],
  diagnostics: [Diagnostic],
  by_line: Map<Int, List<Size>>,
  fit: Fit,
) {
  var steps: List<Step> = [Step { expectation: start, previous: none }], at = 0
  while at < steps.size {
    expectation = expectations[steps[at].expectation]
    candidates = by_line.get(expectation.line) else return
    for candidate in candidates {
      if @is_reached[candidate] or not fit.accepts(expectation, diagnostics[candidate]) { continue }
      owner = @owners[candidate] else return @shift_along(steps, at, candidate)
      @is_reached[candidate] = true
      steps.push(Step { expectation: owner, previous: at })
    }

    at += 1
  }
}

// An expectation that the search reached, and the earlier step that could use its diagnostic.
type Step { expectation: Size, previous: Size? }

// Gives the free diagnostic to the step at `last`, that step's old one to the step before it, and
// so on back to the start.
fn Search.shift_along(edit self, steps: [Step], last: Size, free: Size) {
  for step in steps {
    if @partners[step.expectation] is some(reached) { @is_reached[reached] = false }
  }

  var at = last, vacant = free
  loop {
    step = steps[at]
    @owners[vacant] = step.expectation
    vacant = replace(edit @partners[step.expectation], vacant) else return
    at = step.previous else panic("only the first step has no diagnostic")
  }
}
