// Decides which markers a rewritten sample has. Lines have the numbers that they had before the
// rewrite, and rewriting.stet works out where everything goes.
import bitset { BitSet }
import ./configurations { Comparison, Configuration }
import ./diagnostic { Diagnostic, Expectation }
import ./pairing { pair }
import ./report { Finding }
import ./sample { Marker, Sample }

// What a marker of the new sample says. `names` is as in a Marker.
pub data Version { names: List<Text> = [], expectation: Expectation }

// `versions` has what takes the place of each of the sample's markers, which is nothing if it's
// removed. The `added` markers are in order of the line that they name.
pub data Plan { versions: List<List<Version>>, added: List<Version> = [] }

// The comparison has to be one of this sample.
pub fn plan_for(sample: Sample, comparison: Comparison) -> Plan {
  var wishes = split_markers(sample, comparison.configurations), needs = List<Need>()
  for number, configuration in comparison.configurations {
    report = configuration.report else continue
    joined = join(edit wishes, number, report.unexpected)
    for at, diagnostic in report.unexpected {
      if not joined.has(at) { needs.push(Need { configuration: number, diagnostic }) }
    }
  }

  declared = comparison.configurations.map(each => each.name)
  var plan = Plan { versions: [], added: as_versions(new_markers(needs), declared) }
  for of_marker in take wishes { plan.versions.push(as_versions(of_marker, declared)) }
  plan
}

// A version while it's being planned, and the configurations that want it so far. Those are
// numbered in declared order.
type Wish { expectation: Expectation, wanted_by: BitSet }

fn as_versions(take wishes: List<Wish>, declared: [Text]) -> List<Version> {
  var versions = List<Version>()
  versions.reserve(wishes.size)
  for wish in take wishes {
    is_for_all = wish.wanted_by.count() == declared.size
    names: List<Text> = if is_for_all { [] } else { wish.wanted_by.iter().map(at => declared[at]) }
    versions.push(Version { names, expectation: take wish.expectation })
  }

  versions
}

// Returns what the configurations want in place of each of the sample's markers.
fn split_markers(sample: Sample, configurations: [Configuration]) -> List<List<Wish>> {
  var wishes = List<List<Wish>>(), seen = List<Size>.filled(configurations.size, 0)
  for line in sample.lines {
    for marker in line.markers { wishes.push(split(marker, configurations, edit seen)) }
  }

  wishes
}

// Configurations that want the same share a wish. A report has findings for just the markers that
// apply to its configuration, so `seen` counts those for each.
fn split(marker: Marker, configurations: [Configuration], edit seen: [Size]) -> List<Wish> {
  var wishes = List<Wish>()
  for number, configuration in configurations {
    if not marker.applies_to(configuration.name) { continue }
    seen[number] += 1
    expectation = if configuration.report is some(report) {
      updated(report.findings[seen[number] - 1]) else continue
    } else {
      marker.expectation
    }

    if wishes.find_where(each => each.expectation == expectation) is some(same) {
      wishes[same].wanted_by.add(number)
    } else {
      wishes.push(Wish { expectation, wanted_by: BitSet.of([number]) })
    }
  }

  wishes
}

// Adds the configuration to as many markers of others as its unexpected diagnostics can satisfy,
// one to one, and returns the indexes of those diagnostics.
fn join(edit wishes: [List<Wish>], configuration: Size, unexpected: [Diagnostic]) -> BitSet {
  if unexpected.is_empty() { return BitSet.new() }
  var places = List<(Size, Size)>()
  for at, of_marker in wishes {
    for index, wish in of_marker {
      if not wish.wanted_by.has(configuration) { places.push((at, index)) }
    }
  }

  if places.is_empty() { return BitSet.new() }
  partners =
    pair(places.map(((at, index)) => wishes[at][index].expectation), unexpected, :satisfied)
  for place, (at, index) in places {
    if partners[place] is not none { wishes[at][index].wanted_by.add(configuration) }
  }

  BitSet.of(partners.filter_map(partner => partner))
}

// A configuration needs a new marker for this diagnostic.
type Need { configuration: Size, diagnostic: read Diagnostic }

// Runs that need the same marker share it, first copy with first and second with second.
fn new_markers(take needs: List<Need>) -> List<Wish> {
  needs.sort_by(need => need.diagnostic.sort_key())

  // A lone run has nobody to share with, so its markers needn't be looked up.
  if needs.all(need => need.configuration == needs[0].configuration) {
    return needs.map(need => Wish {
      expectation: marker_for(need.diagnostic),
      wanted_by: BitSet.of([need.configuration]),
    })
  }

  var added = List<Wish>(), copies_of = Map<Expectation, List<Size>>()
  for need in needs {
    expectation = marker_for(need.diagnostic)
    edit copies = copies_of.get_or_insert(expectation, [])
    next = copies.partition_point(at => added[at].wanted_by.has(need.configuration))
    if next == copies.size {
      copies.push(added.size)
      added.push(Wish { expectation, wanted_by: BitSet.new() })
    }

    added[copies[next]].wanted_by.add(need.configuration)
  }

  added
}

// What the marker should say, or none if it should go. Only the parts that were wrong change.
fn updated(finding: Finding) -> Expectation? {
  wanted = finding.expectation
  match finding.outcome {
    :satisfied(_) => wanted
    :misplaced(got) => Expectation {
      ..wanted,
      line: got.line,
      columns: if wanted.columns is none { none } else { got.columns },
    }
    :reworded(got) => Expectation { ..wanted, fragment: headline(got.message) }
    :missing => none
  }
}

// A new marker is planned on its diagnostic's line, with no offset. It gets one if it's then given
// a line of its own.
fn marker_for(diagnostic: Diagnostic) -> Expectation {
  Expectation {
    marker_line: diagnostic.line,
    line: diagnostic.line,
    severity: diagnostic.severity,
    columns: diagnostic.columns,
    fragment: headline(diagnostic.message),
  }
}

// The rest of a long message tends to be advice or an excerpt, which would swamp the sample.
fn headline(message: Str) -> Text { message.trim_start().cut('\n').0.trim_end() }
