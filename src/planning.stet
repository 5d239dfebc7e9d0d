// Decides which markers a rewritten sample has. Lines have the numbers that they had before the
// rewrite, and rewriting.stet works out where everything goes.
import ./diagnostic { Diagnostic, Expectation }
import ./report { Finding, Report }

// What a marker of the new sample says. `names` is as in a Marker.
pub data Version { names: List<Text> = [], expectation: Expectation }

// `versions` has what takes the place of each of the sample's markers, which is nothing if it's
// removed. The `added` markers are in order of the line that they name.
pub data Plan { versions: List<List<Version>>, added: List<Version> = [] }

// The plan for a sample that has no configurations.
pub fn for_report(report: Report) -> Plan {
  Plan {
    versions: report.findings.map(finding => {
      if updated(finding) is some(expectation) {
        [Version { expectation }]
      } else {
        List<Version>()
      }
    }),
    added: report.unexpected.map(each => Version { expectation: marker_for(each) }),
  }
}

// What the marker should say, or none if it should go. Only the parts that were wrong change.
fn updated(finding: Finding) -> Expectation? {
  wanted = finding.expectation
  match finding.outcome {
    :satisfied(_) => wanted
    :misplaced(got) => Expectation {
      ..wanted,
      line: got.line,
      columns: if wanted.columns is none { none } else { got.columns },
    }
    :reworded(got) => Expectation { ..wanted, fragment: headline(got.message) }
    :missing => none
  }
}

// A new marker isn't on any line yet.
fn marker_for(diagnostic: Diagnostic) -> Expectation {
  Expectation {
    marker_line: 0,
    line: diagnostic.line,
    severity: diagnostic.severity,
    columns: diagnostic.columns,
    fragment: headline(diagnostic.message),
  }
}

// The rest of a long message tends to be advice or an excerpt, which would swamp the sample.
fn headline(message: Str) -> Text { message.trim_start().cut('\n').0.trim_end() }
