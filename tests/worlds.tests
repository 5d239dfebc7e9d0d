// Samples and diagnostics for generated tests. They're drawn from few values, so that they often
// compete for each other.
import expected { Columns, Diagnostic, Options, Run, Severity, Style }
import random { Rng }
import ./helpers { error, span, warning }

pub type LineNumber = Int where 0 <= it <= 5
pub type Offset = Int where -2 <= it <= 2

pub table Level | severity: Severity {
  mild          | :warning
  severe        | :error
}

pub table Place | columns: Columns?            | source: Str {
  anywhere      | none                         | ""
  left          | Columns { start: 1, end: 1 } | " 1"
  right         | Columns { start: 1, end: 4 } | " 1-4"
}

pub table Words | message: Str {
  nothing       | ""
  a             | "a"
  b             | "b"
  ab            | "ab"
}

pub data Said { line: LineNumber, level: Level, place: Place, words: Words }

pub fn Said.diagnostic(self) -> Diagnostic {
  Diagnostic {
    severity: @level.severity,
    line: @line,
    columns: @place.columns,
    message: @words.message,
  }
}

pub data Mark { offset: Offset, level: Level, place: Place, words: Words }

pub fn Mark.source(self, style: Style = Style {}) -> Text {
  sign = if @offset < 0 { "" } else { "+" }
  body = "{@level.severity.name}@{sign}{@offset}{@place.source} \"{@words.message}\""
  "{style.open} {body}{style.close}"
}

// A sample of three lines, with these markers on the second.
pub fn sample_with(marks: [Mark]) -> Text {
  "first\nsecond {marks.map(mark => mark.source()).join(" ")}\nthird\n"
}

// Whether the diagnostic satisfies the marker in that sample, going by README.md alone.
pub fn Mark.accepts(self, said: Said) -> Bool {
  said.line == 2 + @offset
    and said.level == @level
    and (@place == :anywhere or said.place == @place)
    and (@words == :nothing or said.words == :ab or said.words == @words)
}

pub table Code | source: Str {
  blank        | ""
  spaces       | " \t"
  plain        | "é = 1"
  padded       | "h() \t"
  indented     | "\t f() // why"
  continued    | "g \\"
  slash        | "a /"
  carriage     | "a\rb"
  script       | "#!/bin/sh"
}

pub table Gap | source: Str {
  nothing     | ""
  spaces      | "  "
  tab         | "\t"
}

pub table Comment | open: Str   | close: Str {
  slashes         | "//~"       | ""
  hash            | "# expect:" | ""
  block           | "/*~"       | "*/"
  xml             | "<!--~"     | "-->"
}

pub data Row { code: Code, marks: [(Gap, Mark)?; 2], after_marks: Gap, is_crlf: Bool }

// A sample of awkward lines in any style, with its diagnostics and options.
pub data World {
  rows: [Row?; 5],
  said: List<Said>,
  comment: Comment,
  has_byte_order_mark: Bool,
  has_final_ending: Bool,
  is_lenient: Bool,
  beside_code: Bool,
}

pub fn World.preamble(self) -> Str {
  if @has_byte_order_mark { "\u{feff}" } else { "" }
}

pub fn World.sample(self) -> Text {
  var sample = "{@preamble()}", ending = ""
  for row in @rows.filter_map(row => row) {
    sample.add(ending + row.code.source)
    marks = row.marks.filter_map(mark => mark)
    for (gap, mark) in marks {
      // A marker that touches its code is refused, which tests/slips.tests shows.
      if @comment == :slashes and gap == :nothing and sample.ends_with("/") { sample.add(" ") }
      sample.add(gap.source + mark.source(@options().style))
    }

    if not marks.is_empty() { sample.add(row.after_marks.source) }
    ending = if row.is_crlf { "\r\n" } else { "\n" }
  }

  if @has_final_ending { sample + ending } else { sample }
}

pub fn World.diagnostics(self) -> List<Diagnostic> { @said.map(each => each.diagnostic()) }

pub fn World.options(self) -> Options {
  Options {
    style: Style { open: @comment.open, close: @comment.close },
    tolerate_below: if @is_lenient { :error } else { :hint },
    beside_code: @beside_code,
  }
}

// These aren't in alphabetical order, which shouldn't matter.
pub const declared: List<Text> = ["lax", "strict", "old"]

// A sample whose markers have lists, with runs for some of the declared names.
pub data RunsWorld { sample: Text, runs: List<Run>, options: Options }

fn one_of(edit rng: Rng, choices: [Text]) -> Text { choices[rng.below(choices.size)] }

// There are few lines and words, so that diagnostics often have markers to compete for.
fn some_diagnostic(edit rng: Rng) -> Diagnostic {
  line = 1 + rng.below(3)
  message = one_of(edit rng, ["a", "b", "ab", "ac", "a\nb"])
  columns = if rng.below(4) == 0 { some(span(1, 1)) } else { none }
  if rng.below(4) == 0 { warning(line, message, columns) } else { error(line, message, columns) }
}

fn some_marker(edit rng: Rng) -> Text {
  list = one_of(edit rng, ["", "[lax]", "[ strict ]", "[old]", "[old, lax]", "[strict,lax,old]"])
  head = one_of(edit rng, ["error", "error", "error 1", "error@+1", "error@-1", "warning"])
  "//~{list}{head} \"{one_of(edit rng, ["", "a", "b", "ab"])}\""
}

// Each line that has markers ends with a blank, which tells it from one that a rewrite adds.
fn some_runs_world(edit rng: Rng) -> RunsWorld {
  var lines = List<Text>(), runs = List<Run>(), names = copy declared
  for number in 1..=3 {
    var line = if rng.below(4) == 0 { "" } else { "code{number}" }
    for _ in 0..rng.below(4) { line.add(" {some_marker(edit rng)} ") }
    lines.push(line)
  }

  rng.shuffle(edit names)
  for name in names[..1 + rng.below(3)] {
    runs.push(Run {
      name,
      diagnostics: List.filled_by(rng.below(7), _ => some_diagnostic(edit rng)),
    })
  }

  options = Options { tolerate_below: if rng.below(3) == 0 { :error } else { :hint } }
  RunsWorld { sample: lines.join("\n"), runs, options }
}

pub fn runs_worlds(seed: u64) -> List<RunsWorld> {
  var rng = random.new(seed)
  List.filled_by(10, _ => some_runs_world(edit rng))
}

pub fn RunsWorld.beside_code(self) -> RunsWorld {
  RunsWorld { ..self, options: Options { ..@options, beside_code: true } }
}

// Each world, and then the same with new markers going beside their code.
pub fn runs_worlds_both_ways(seed: u64) -> List<RunsWorld> {
  runs_worlds(seed) + runs_worlds(seed).map(world => world.beside_code())
}
