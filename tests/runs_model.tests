// The rules about configurations, tried on generated samples against a slow model. The model reads
// lists for itself, and leaves the rest to the calls that have no configurations.
import expected {
  Diagnostic, Expectation, Report, Run, check, compare, compare_runs, expectations, rewrite_runs,
}
import ./worlds { RunsWorld, declared, runs_worlds, runs_worlds_both_ways }

// `body` is all that follows the list.
data Marker { names: List<Text>, body: Text }

fn markers_on(line: Str) -> List<Marker> {
  line.split_text("//~").list()[1..].map(source => {
    (list, body) = source.cut(']')
    Marker {
      names: declared.filter(name => body is none or list.contains(name)),
      body: body else source,
    }
  })
}

// The sample that these configurations would have if they had their own, with no lists.
fn own_sample(sample: Str, names: [Text]) -> Text {
  sample.split('\n')
    .map(line => {
      own = markers_on(line).filter(marker => marker.names.any(name => names.has(name)))
      line.cut_text("//~").0 + own.map(marker => "//~{marker.body}").join("")
    })
    .join("\n")
}

fn RunsWorld.report(self, name: Text) -> Report? {
  run = try @runs.first_where(each => each.name == name)
  compare(own_sample(@sample, [name]), run.diagnostics, @options)
}

test "each run has the report that its own sample would give it" (seed: u64) {
  for world in runs_worlds(seed) {
    comparison = compare_runs(world.sample, declared, world.runs, world.options)
    for name in declared { expect comparison.report(name) == world.report(name) }
  }
}

data Version { names: List<Text>, wanted: Expectation }

fn versions_in(sample: Str) -> List<Version> {
  markers = sample.split('\n').list().flat_map(line => markers_on(line))
  all = expectations(own_sample(sample, declared))
  List.filled_by(all.size, at => Version { names: markers[at].names, wanted: all[at] })
}

// What the configuration wants of the marker that's at this place among its own.
fn RunsWorld.wish(self, name: Text, place: Size, wanted: Expectation) -> Expectation? {
  report = @report(name) else return wanted
  match report.findings[place].outcome {
    :satisfied(_) => wanted
    :misplaced(got) => Expectation {
      ..wanted,
      line: got.line,
      columns: if wanted.columns is none { none } else { got.columns },
    }
    :reworded(got) => Expectation { ..wanted, fragment: got.message.cut('\n').0 }
    :missing => none
  }
}

fn RunsWorld.split_markers(self) -> List<Version> {
  markers = versions_in(@sample)
  var versions = List<Version>()
  for at, marker in markers {
    wishes = Map.of(marker.names, name => {
      (name, @wish(name, markers[..at].count(each => each.names.has(name)), marker.wanted))
    })

    for name in marker.names {
      names = marker.names.filter(other => wishes.get(other) == wishes.get(name))
      if names[0] == name and wishes.get(name) is some(some(wanted)) {
        versions.push(Version { names, wanted })
      }
    }
  }

  versions
}

// Tries every way to give each of the markers a diagnostic of its own.
fn can_all_be_satisfied(markers: [Expectation], diagnostics: [Diagnostic]) -> Bool {
  first = markers.first() else return true
  for at, got in diagnostics {
    if first.is_satisfied_by(got)
        and can_all_be_satisfied(markers[1..], diagnostics[..at] + diagnostics[at + 1..]) {
      return true
    }
  }

  false
}

// Each marker in turn is joined if the earlier ones still can be. Returns how many were.
fn join(edit versions: List<Version>, name: Text, unexpected: [Diagnostic]) -> Size {
  var joined = List<Expectation>()
  for edit version in versions {
    if version.names.has(name) { continue }
    if not can_all_be_satisfied(joined + [version.wanted], unexpected) { continue }
    joined.push(version.wanted)
    version.names = declared.filter(each => each == name or version.names.has(each))
  }

  joined.size
}

// Lines are left out, since a rewrite moves them. The tests below cover those.
fn Version.unplaced(self) -> Version {
  Version { ..self, wanted: Expectation { ..@wanted, marker_line: 0, line: 0 } }
}

test "markers are split, joined and added as the model says" (seed: u64) {
  for world in runs_worlds(seed) {
    sample = rewrite_runs(world.sample, declared, world.runs, world.options).sample
    lines = sample.split('\n').list()
    kept = versions_in(sample).filter(each => lines[each.wanted.marker_line - 1].ends_with(" "))
    added = versions_in(sample).filter(each => not kept.has(each))
    var versions = world.split_markers()
    for name in declared {
      unexpected = world.report(name)?.unexpected else []
      left = unexpected.size - join(edit versions, name, unexpected)
      expect added.count(each => each.names.has(name)) == left
    }

    expect kept.map(each => each.unplaced()) == versions.map(each => each.unplaced())
  }
}

// What each marker says and to whom, with how many lines of code are above the line that it names.
// That line itself may differ, if it takes the place of one that was removed.
fn RunsWorld.new_contents(self) -> List<Text> {
  sample = rewrite_runs(@sample, declared, @runs, @options).sample
  lines = sample.split('\n').list()
  versions_in(sample)
    .map(each => {
      above = lines[..max(each.wanted.line - 1, 0)]
      "{each.unplaced()} {above.count(line => not line.trim().starts_with("//~"))}"
    })
    .sorted()
}

test "the markers are the same whether or not new ones go beside their code" (seed: u64) {
  for world in runs_worlds(seed) {
    expect world.beside_code().new_contents() == world.new_contents()
  }
}

test "a run that needs a later copy of a new marker shares the earlier ones" (seed: u64) {
  for world in runs_worlds(seed) {
    added = versions_in(rewrite_runs("a\nb\nc", declared, world.runs, world.options).sample)
    for at, later in added {
      for earlier in added[..at] {
        if earlier.wanted
            == Expectation { ..later.wanted, marker_line: earlier.wanted.marker_line } {
          expect later.names.all(name => earlier.names.has(name))
        }
      }
    }
  }
}

test "each run passes with its own part of the new sample, and another rewrite changes nothing" (
  seed: u64,
) {
  for world in runs_worlds_both_ways(seed) {
    result = rewrite_runs(world.sample, declared, world.runs, world.options)
    for run in result.runs {
      check(own_sample(result.sample, [run.name]), run.diagnostics, world.options)
    }

    expect rewrite_runs(result.sample, declared, result.runs, world.options) == result
  }
}

test "a configuration that wasn't run expects the same, of the same code" (seed: u64) {
  for world in runs_worlds_both_ways(seed) {
    sample = rewrite_runs(world.sample, declared, world.runs, world.options).sample
    for name in declared.filter(each => world.report(each) is none) {
      before = versions_in(world.sample).filter(each => each.names.has(name))
      after = versions_in(sample).filter(each => each.names.has(name))
      expect after.map(each => each.unplaced().wanted) == before.map(each => each.unplaced().wanted)
      for at, original in before {
        line = world.sample.split('\n').get(original.wanted.line - 1) else continue
        if line.starts_with("code") {
          expect sample.split('\n').list()[after[at].wanted.line - 1].starts_with(line[..5])
        }
      }
    }
  }
}

test "the order of the runs, and of their diagnostics, makes no difference" (seed: u64) {
  for world in runs_worlds_both_ways(seed) {
    reversed =
      world.runs.reversed().map(run => Run { ..run, diagnostics: run.diagnostics.reversed() })
    expect rewrite_runs(world.sample, declared, reversed, world.options).sample
      == rewrite_runs(world.sample, declared, world.runs, world.options).sample
  }
}
