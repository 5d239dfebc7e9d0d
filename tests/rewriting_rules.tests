// The rules of rewriting, tried on generated samples.
import expected { Diagnostic, Options, Rewritten, Severity, Style, check, rewrite }
import ./worlds { Mark, Said }

table Code  | source: Str {
  blank     | ""
  plain     | "é = 1"
  indented  | "\t f() // why"
  continued | "g \\"
  slash     | "a /"
}

data Row { code: Code, marks: [Mark?; 2], is_crlf: Bool }
data World { rows: [Row?; 5], said: List<Said>, has_final_ending: Bool, is_lenient: Bool }

fn World.sample(self) -> Text {
  var sample = "", ending = ""
  for row in @rows.filter_map(row => row) {
    sample.add(ending + row.code.source)
    for mark in row.marks.filter_map(mark => mark) { sample.add("  {mark.source()}") }
    ending = if row.is_crlf { "\r\n" } else { "\n" }
  }

  if @has_final_ending { sample + ending } else { sample }
}

fn World.diagnostics(self) -> List<Diagnostic> { @said.map(each => each.diagnostic()) }

fn World.options(self) -> Options {
  Options { tolerate_below: if @is_lenient { :error } else { :hint } }
}

fn World.rewritten(self) -> Rewritten { rewrite(@sample(), @diagnostics(), @options()) }

// Each line's code, or none if it has only markers.
fn code_of(sample: Str) -> List<Text?> {
  sample.split('\n').map(line => {
    (code, markers) = line.trim_suffix("\r").cut_text("//~")
    if markers is none {
      some("{code}")
    } else if code.is_blank() {
      none
    } else {
      some("{code.trim_end()}")
    }
  })
}

// The text that's left when the markers are taken out. Each line but the first is taken to begin
// with its line ending, so that this is the same whether or not the last line was a marker.
fn without_markers(sample: Str) -> Text { code_of(sample).filter_map(code => code).join("\n") }

test "the rewritten sample passes against the adjusted diagnostics" (world: World) {
  result = world.rewritten()
  check(result.sample, result.diagnostics, world.options())
}

test "only the markers change" (world: World) {
  expect without_markers(world.rewritten().sample) == without_markers(world.sample())
}

test "a diagnostic changes only its line, and stays with the code that it was about" (
  world: World,
) {
  result = world.rewritten()
  before = code_of(world.sample())
  after = code_of(result.sample)
  expect result.diagnostics.size == world.said.size
  for at, original in world.diagnostics() {
    moved = result.diagnostics[at]
    expect Diagnostic { ..moved, line: original.line } == original
    if before.get(original.line - 1) is some(some(code)) {
      expect after[moved.line - 1] == code
      expect after[..moved.line].count(each => each is not none)
        == before[..original.line].count(each => each is not none)
    }
  }
}

test "a second rewrite changes nothing" (world: World) {
  once = world.rewritten()
  expect rewrite(once.sample, once.diagnostics, world.options()) == once
}

test "the diagnostics' order makes no difference to the new sample" (world: World) {
  expect World { ..world, said: world.said.reversed() }.rewritten().sample
    == world.rewritten().sample
}

test "any sample, diagnostics and style can be rewritten, if its markers can be read" (
  sample: Text,
  diagnostics: List<Diagnostic>,
  style: Style,
  tolerate_below: Severity,
) {
  _ = expected.expectations(sample, style) catch _ { return }
  options = Options { style, tolerate_below }
  result = rewrite(sample, diagnostics, options)
  check(result.sample, result.diagnostics, options)
}
