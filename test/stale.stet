// Explains 10,000 stale markers, in shapes where thousands have to give way, and fails if too few
// are called misplaced, or if that takes far longer than it should.
import expected
import ./helpers { error, with_time_limit }

data WrongCount { shape: Text, misplaced: Size }

// Each marker has a line of its own, and the messages are reported on the lines below them all. So
// the last markers are the closest, and take the first messages that they fit.
fn explain_quickly(shape: Str, fragments: [Text], messages: [Text], most: Size) {
  sample = fragments.map(fragment => "code //~ error \"{fragment}\"\n").join("")
  diagnostics = List.filled_by(messages.size, at => error(fragments.size + 1 + at, messages[at]))

  started = Clock.monotonic()
  report = with_time_limit(shape, 30s, () => expected.compare(sample, diagnostics))

  misplaced = report.findings.count(finding => finding.outcome is :misplaced(_))
  if misplaced != most { fail WrongCount { shape, misplaced } }
  Console.print("{shape}: explained in {Clock.monotonic() - started}")
}

fn copies(count: Size, text: Str) -> List<Text> { List.filled(count, "{text}") }

fn numbered(count: Size, prefix: Str) -> List<Text> {
  List.filled_by(count, at => "{prefix}<{at}>")
}

fn main() {
  explain_quickly(
    "half give way to markers that are alike",
    copies(5_000, "unused variable") + copies(5_000, "unused"),
    numbered(5_000, "unused variable ") + numbered(5_000, "unused import "),
    10_000,
  )

  explain_quickly(
    "most find no room",
    copies(7_000, "unused variable") + copies(3_000, "unused"),
    numbered(7_000, "unused variable ") + numbered(1_000, "unused import "),
    8_000,
  )

  explain_quickly(
    "all give way in one chain",
    numbered(10_000, "").reversed(),
    List.filled_by(9_999, at => "<{at}><{at + 1}>") + ["<0>"],
    10_000,
  )

  explain_quickly(
    "the nearest can't give way",
    copies(2_500, "variable") + copies(2_500, "unused") + numbered(5_000, ""),
    numbered(5_000, "variable ") + copies(2_500, "unused variable") + copies(2_500, "unused"),
    10_000,
  )

  // No two of these fragments are the same, and each is in every message.
  preface = List.filled_by(100, at => "{Char.of(u32(0x100 + at)) else panic("it's a letter")}")
  pieces = List.filled_by(100, end => List.filled_by(end + 1, at => preface[at..end + 1].join("")))
  explain_quickly(
    "half give way, and all differ",
    numbered(4_950, "") + pieces.flat_map(each => each),
    numbered(4_950, preface.join("")) + copies(5_050, preface.join("")),
    10_000,
  )
}
