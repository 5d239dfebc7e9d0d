// The rules of rewriting, tried on generated samples.
import expected {
  Diagnostic, Expectation, Options, Rewritten, Run, Severity, Style, check, rewrite, rewrite_runs,
}
import ./helpers { both, error, lax, strict }
import ./worlds { LineNumber, Said, World }

fn World.rewritten(self) -> Rewritten { rewrite(@sample(), @diagnostics(), @options()) }

// Each line's code, or none if it has only markers.
fn World.code_of(self, sample: Str) -> List<Text?> {
  sample.trim_prefix(@preamble()).split('\n').map(line => {
    (code, markers) = line.trim_suffix("\r").cut_text(@comment.open)
    if markers is none {
      some("{code}")
    } else if code.is_blank() {
      none
    } else {
      some("{code.trim_end()}")
    }
  })
}

// The text that's left when the markers are taken out. The last line of code is given no ending,
// so that this is the same whether or not a line of markers follows it.
fn World.without_markers(self, sample: Str) -> Text {
  lines = sample.split('\n').list()
  var text = "", ending = ""
  for at, code in @code_of(sample) {
    text.add(ending + (code else continue))
    ending = if lines[at].ends_with("\r") { "\r\n" } else { "\n" }
  }

  text
}

test "the rewritten sample passes against the adjusted diagnostics" (world: World) {
  result = world.rewritten()
  check(result.sample, result.diagnostics, world.options())
}

test "only the markers change" (world: World) {
  sample = world.rewritten().sample
  expect world.without_markers(sample) == world.without_markers(world.sample())
  expect sample.starts_with("\u{feff}") == world.has_byte_order_mark
}

test "the final newline, or the lack of one, is kept" (world: World) {
  before = world.code_of(world.sample())
  after = world.code_of(world.rewritten().sample)
  if before.last() == some(some("")) {
    expect after.last() == some(some(""))
  } else if before.filter_map(code => code).last() is some(last) and not last.is_empty() {
    expect after.last() != some(some(""))
  }
}

test "a marker that's satisfied still says the same" (world: World) {
  report = expected.compare(world.sample(), world.diagnostics(), world.options())
  var rest = expected.expectations(world.rewritten().sample, world.options().style)
  for finding in report.findings {
    if finding.outcome is not :satisfied(_) { continue }
    kept = finding.expectation
    at = rest.find_where(each => {
      (each.severity, each.columns, each.fragment) == (kept.severity, kept.columns, kept.fragment)
    })

    expect at is not none
    if at is some(found) { rest.remove_range(0, found + 1) }
  }
}

fn indentation_of(line: Str) -> Str { line[..line.bytes.skip(0, ascii_set(" \t"))] }

test "a new marker is indented like the line that it's about" (world: World, line: LineNumber) {
  stray = Diagnostic { severity: :error, line, message: "new" }
  report = expected.compare(world.sample(), [stray], world.options())
  if report.unexpected.is_empty() { return }

  before = world.sample().trim_prefix(world.preamble()).split('\n').get(line - 1) else ""
  result = rewrite(world.sample(), [stray], Options { ..world.options(), beside_code: false })
  added = result.sample.trim_prefix(world.preamble()).lines().filter(each => each.contains("new"))
  expect added.map(each => indentation_of(each)) == [indentation_of(before)]
}

// What the sample's markers say, wherever they are.
fn World.marker_contents(self, sample: Str) -> List<Text> {
  expected.expectations(sample, @options().style)
    .map(each => "{Expectation { ..each, marker_line: 0, line: 0 }}")
    .sorted()
}

test "the new sample has the same markers whether or not they go beside their code" (world: World) {
  expect world.marker_contents(World { ..world, beside_code: true }.rewritten().sample)
    == world.marker_contents(World { ..world, beside_code: false }.rewritten().sample)
}

// Whether README.md says that a new marker can go beside this line.
fn World.has_room(self, line: Str, number: Int) -> Bool {
  (code, markers) = line.trim_suffix("\r").cut_text(@comment.open)
  if code.is_blank() { return false }
  if markers is not none { return true }
  not [" ", "\t", "\\"].any(end => code.ends_with(end))
    and not (number == 1 and code.starts_with("#!"))
}

// The new markers' severities fit no old marker, so they don't change what happens to those.
test "a line with room gets its new markers after all that it would have had without them" (
  world: World,
  line: LineNumber,
) {
  options = Options { ..world.options(), beside_code: true, tolerate_below: :hint }
  strays =
    [Severity.hint, Severity.note].map(severity => Diagnostic { severity, line, message: "new" })

  // The errors have their markers already, and the warnings lose theirs. Only the strays are new.
  marked = rewrite(world.sample(), world.diagnostics(), options)
  diagnostics = marked.diagnostics.filter(each => each.severity == :error)
  result = rewrite(marked.sample, diagnostics + strays, options)
  before = marked.sample.trim_prefix(world.preamble()).split('\n').get(line - 1) else ""
  if not world.has_room(before, line) {
    expect result
      == rewrite(marked.sample, diagnostics + strays, Options { ..options, beside_code: false })
    return
  }

  (code, old_markers) = before.trim_suffix("\r").cut_text(world.comment.open)
  without = rewrite(marked.sample, diagnostics, options).sample
  var lines = without.trim_prefix(world.preamble()).split('\n').map(each => "{each}")
  at = result.diagnostics[diagnostics.size].line - 1
  ending = if lines[at].ends_with("\r") { "\r" } else { "" }
  is_replacing = old_markers is not none and not lines[at].contains(world.comment.open)
  start = if is_replacing { "{code}" } else { "{lines[at].trim_end()} " }
  close = if world.comment.close.is_empty() { "" } else { " {world.comment.close}" }
  added = ["note", "hint"].map(name => "{world.comment.open} {name} \"new\"{close}")

  lines[at] = start + added.join(" ") + ending
  expect result.sample == world.preamble() + lines.join("\n")
}

// Unlike `lines`, this keeps a byte order mark.
fn first_line(sample: Str) -> Str { sample.cut('\n').0.trim_suffix("\r") }

// The system reads all of this line, so a comment on it or above it would stop the script.
test "a script's first line is still its first line, exactly" (world: World, later: List<Said>) {
  first = "{world.preamble()}#!{each("/bin/sh", " /usr/bin/env python3 -u", "")}"
  rest = world.sample().trim_prefix(world.preamble())
  sample = if rest.is_empty() { first } else { "{first}{each("\n", "\r\n")}{rest}" }
  expect first_line(rewrite(sample, world.diagnostics(), world.options()).sample) == first

  runs = [lax(world.diagnostics()), strict(later.map(each => each.diagnostic()))]
  expect first_line(rewrite_runs(sample, both, runs, world.options()).sample) == first
}

test "a diagnostic changes only its line, and stays with the code that it was about" (
  world: World,
) {
  result = world.rewritten()
  before = world.code_of(world.sample())
  after = world.code_of(result.sample)
  expect result.diagnostics.size == world.said.size
  for at, original in world.diagnostics() {
    moved = result.diagnostics[at]
    expect Diagnostic { ..moved, line: original.line } == original
    if before.get(original.line - 1) is some(some(code)) {
      expect after[moved.line - 1] == code
      expect after[..moved.line].count(each => each is not none)
        == before[..original.line].count(each => each is not none)
    }
  }
}

test "a second rewrite changes nothing" (world: World) {
  once = world.rewritten()
  expect rewrite(once.sample, once.diagnostics, world.options()) == once
}

// A sample that passes is returned at once, so this one has to go through every step of a rewrite.
test "removing one stale marker leaves every other byte as it was" (world: World) {
  once = world.rewritten()
  stale = "{world.comment.open} hint \"stale\"{world.comment.close}"
  passing = "{once.sample}\nend"
  expect rewrite("{passing} {stale}", once.diagnostics, world.options())
    == Rewritten { sample: passing, diagnostics: once.diagnostics }
}

test "the diagnostics' order makes no difference to the new sample" (world: World) {
  expect World { ..world, said: world.said.reversed() }.rewritten().sample
    == world.rewritten().sample
}

test "with one configuration, the new sample is the one that `rewrite` gives" (world: World) {
  // Headlines needn't be in the order of their messages, nor differ when the messages do.
  awkward = [" b", "a\nz", "a\tb", "a\na", "b"].map(message => error(2, message))
  diagnostics = world.diagnostics() + awkward
  alone = rewrite(world.sample(), diagnostics, world.options())
  result = rewrite_runs(world.sample(), ["lax"], [lax(diagnostics)], world.options())
  expect result.sample == alone.sample and result.runs == [lax(alone.diagnostics)]
}

test "only the markers change as configurations take turns" (world: World, later: List<Said>) {
  first = rewrite_runs(world.sample(), both, [lax(world.diagnostics())], world.options())
  run = strict(later.map(each => each.diagnostic()))
  second = rewrite_runs(first.sample, both, [run], world.options())
  expect world.without_markers(second.sample) == world.without_markers(world.sample())
}

test "any sample, diagnostics and style can be rewritten, if its markers can be read" (
  sample: Text,
  diagnostics: List<Diagnostic>,
  style: Style,
  tolerate_below: Severity,
) {
  _ = expected.expectations(sample, style) catch _ { return }
  options = Options { style, tolerate_below, beside_code: each(false, true) }
  result = rewrite(sample, diagnostics, options)
  check(result.sample, result.diagnostics, options)
}

test "so can any two runs, with a third configuration that wasn't run" (
  sample: Text,
  one: List<Diagnostic>,
  other: List<Diagnostic>,
  style: Style,
) {
  _ = expected.expectations(sample, style) catch _ { return }
  declared: List<Text> = ["lax", "strict", "old"]
  options = Options { style, beside_code: each(false, true) }
  marked = rewrite_runs(sample, declared, [Run { name: "old", diagnostics: one }], options).sample
  result = rewrite_runs(marked, declared, [lax(one), strict(other)], options)
  expected.check_runs(result.sample, declared, result.runs, options)
}
