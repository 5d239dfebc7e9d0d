// Decides which markers a rewritten sample has. Lines have the numbers that they had before the
// rewrite, and rewriting.stet works out where everything goes.
import ./comparing { unpaired }
import ./configurations { Comparison, Configuration }
import ./diagnostic { Diagnostic, Expectation }
import ./marker { as_listed }
import ./pairing { pair }
import ./report { Finding, Report }
import ./rewriting { needs_no_change }
import ./sample { Marker, Sample }

// What a marker of the new sample says. `names` is as in a Marker.
pub data Version { names: List<Text> = [], expectation: Expectation }

// `versions` has what takes the place of each of the sample's markers, which is nothing if it's
// removed. The `added` markers are in order of the line that they name.
pub data Plan { versions: List<List<Version>>, added: List<Version> = [] }

// The plan for a sample that has no configurations.
pub fn for_report(report: Report) -> Plan {
  claim if report.passed() { result.is_as_found(report) }

  Plan {
    versions: report.findings.map(finding => {
      if updated(finding) is some(expectation) {
        [Version { expectation }]
      } else {
        List<Version>()
      }
    }),
    added: report.unexpected.map(each => Version { expectation: marker_for(each) }),
  }
}

// The comparison has to be one of this sample.
pub fn for_comparison(sample: Sample, comparison: Comparison) -> Plan {
  claim if comparison.passed() { needs_no_change(sample, result) }

  markers = sample.lines.flat_map(line => line.markers)
  if comparison.passed() { return keeping(markers) }

  // Until the end, a version names all of its configurations, in any order.
  var versions = List.filled(markers.size, List<Version>()), needs = List<Need>()
  for configuration in comparison.configurations {
    add_wishes(edit versions, markers, configuration)
  }

  for configuration in comparison.configurations {
    report = configuration.report else continue
    for diagnostic in join(edit versions, configuration.name, report.unexpected) {
      needs.push(Need { name: configuration.name, diagnostic })
    }
  }

  var plan = Plan { versions, added: new_markers(needs) }
  declared = comparison.configurations.map(each => each.name)
  for edit of_marker in plan.versions { tidy_lists(edit of_marker, declared) }
  tidy_lists(edit plan.added, declared)
  plan
}

fn keeping(markers: [Marker]) -> Plan {
  Plan {
    versions: markers.map(each => [Version { names: each.names, expectation: each.expectation }]),
  }
}

// Gives the configuration the version that it wants of each of its markers, and shares that with
// any earlier configuration that wants the same.
fn add_wishes(edit versions: [List<Version>], markers: [Marker], configuration: Configuration) {
  var seen = 0
  for at, marker in markers {
    if not marker.applies_to(configuration.name) { continue }
    seen += 1
    expectation = if configuration.report is some(report) {
      updated(report.findings[seen - 1]) else continue
    } else {
      marker.expectation
    }

    if versions[at].find_where(each => each.expectation == expectation) is some(same) {
      versions[at][same].names.push(configuration.name)
    } else {
      versions[at].push(Version { names: [configuration.name], expectation })
    }
  }
}

// Adds the configuration to as many markers of others as its unexpected diagnostics can satisfy,
// one to one, and returns the diagnostics that are left.
fn join(edit versions: [List<Version>], name: Str, unexpected: [Diagnostic]) -> List<Diagnostic> {
  if unexpected.is_empty() { return [] }
  var places = List<(Size, Size)>()
  for at, of_marker in versions {
    for index, version in of_marker {
      if not version.names.has(name) { places.push((at, index)) }
    }
  }

  partners =
    pair(places.map(((at, index)) => versions[at][index].expectation), unexpected, :satisfied)
  for place, (at, index) in places {
    if partners[place] is not none { versions[at][index].names.push(name) }
  }

  unpaired(unexpected, partners)
}

// A configuration needs a new marker for this diagnostic.
type Need { name: Str, diagnostic: Diagnostic }

// Runs that need the same marker share it, first copy with first and second with second.
fn new_markers(take needs: List<Need>) -> List<Version> {
  needs.sort_by(need => need.diagnostic.sort_key())
  var added = List<Version>(), copies_of = Map<Expectation, List<Size>>()
  for need in needs {
    expectation = marker_for(need.diagnostic)
    edit copies = copies_of.get_or_insert(expectation, [])
    next = copies.partition_point(at => added[at].names.has(need.name))
    if next == copies.size {
      copies.push(added.size)
      added.push(Version { expectation })
    }

    added[copies[next]].names.push(need.name)
  }

  added
}

fn tidy_lists(edit versions: [Version], declared: [Text]) {
  for edit version in versions { version.names = as_listed(version.names, declared) }
}

// What the marker should say, or none if it should go. Only the parts that were wrong change.
fn updated(finding: Finding) -> Expectation? {
  wanted = finding.expectation
  match finding.outcome {
    :satisfied(_) => wanted
    :misplaced(got) => Expectation {
      ..wanted,
      line: got.line,
      columns: if wanted.columns is none { none } else { got.columns },
    }
    :reworded(got) => Expectation { ..wanted, fragment: headline(got.message) }
    :missing => none
  }
}

// A new marker isn't on any line yet.
fn marker_for(diagnostic: Diagnostic) -> Expectation {
  Expectation {
    marker_line: 0,
    line: diagnostic.line,
    severity: diagnostic.severity,
    columns: diagnostic.columns,
    fragment: headline(diagnostic.message),
  }
}

// The rest of a long message tends to be advice or an excerpt, which would swamp the sample.
fn headline(message: Str) -> Text { message.trim_start().cut('\n').0.trim_end() }

// Each of the report's markers is kept as it is, with no list, and none is added.
pub spec fn Plan.is_as_found(self, report: Report) -> Bool {
  @added.is_empty()
    and @versions.size == report.findings.size
    and every at, finding in report.findings {
      @versions[at].size == 1
        and @versions[at][0].names.is_empty()
        and @versions[at][0].expectation == finding.expectation
    }
}
