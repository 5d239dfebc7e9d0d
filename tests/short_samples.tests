// The rules of rewriting, tried on every short sample that can be made of a few awkward pieces.
import expected { Diagnostic, Options, Style, rewrite }
import ./helpers { error, every_sequence, warning }

// `rewrite` panics if its result doesn't pass, so this looks for a sample that would make it.
table Piece | source: Str {
  code      | "x"
  blank     | " "
  backslash | "\\"
  line_feed | "\n"
  carriage  | "\r"
  bom       | "\u{feff}"
  slash     | "/"
  near_miss | "// ~"
  head      | "error\""
  marker    | "//~ error@+1 \"a\"\n"
  last      | "//~warning@-1\"\""
}

test "every short sample of awkward pieces can be rewritten, if its markers can be read" {
  diagnostics = each(
    List<Diagnostic>(),
    [error(1, "a")],
    [error(2, "a"), warning(2, "b")],
    [error(0, "b"), warning(1, ""), error(3, "a"), error(4, "a")],
  )

  options = Options { beside_code: each(false, true) }
  for parts in every_sequence(Piece.all.map(piece => piece.source), 4) {
    sample = parts.join("")
    _ = expected.expectations(sample) catch _ { continue }
    result = rewrite(sample, diagnostics, options)
    expect rewrite(result.sample, result.diagnostics, options) == result
  }
}

test "a marker beside its code can be read and removed again, whatever the code ends with" {
  open = each("//~", "# #", "- - -", "\"~", "a]", "error \"")
  options = Options { style: Style { open }, beside_code: true }
  pieces = [
    "",
    "x",
    " ",
    "\\",
    "[",
    " error",
    open.first_chars(1),
    open.char_list().map(char => "{char}").join(" "),
  ]
  for parts in every_sequence(pieces, 3) {
    sample = parts.join("")
    _ = expected.expectations(sample, options.style) catch _ { continue }
    marked = rewrite(sample, [error(1, "a")], options).sample
    expect rewrite(marked, [], options).sample == sample
  }
}

// The sample's lines of code, once each that's continued has been joined to the next as a C
// compiler would. A marker that's joined to code counts as part of it.
fn joined_lines(sample: Str) -> List<Text> {
  var joined = List<Text>(), is_continued = false
  for line in sample.lines() {
    if is_continued {
      joined[joined.size - 1].add(line)
    } else if not line.trim().starts_with("//~") {
      joined.push(line)
    }

    is_continued = line.trim_end().ends_with("\\")
  }

  joined
}

const line_kinds = ["x", "", " ", "\\", "x \\", "x \\ \t"]

test "wherever the diagnostics are, no new marker becomes part of a continued line" {
  ending = each("\n", "\r\n")
  last = each("z", "z\\", "z{ending}", "z\\{ending}", "z\\ {ending}", "\\{ending}\\")
  for lines in every_sequence(line_kinds, 3) {
    sample = lines.join(ending) + ending + last
    for line in 0..=7 {
      expect joined_lines(rewrite(sample, [error(line, "a")]).sample) == joined_lines(sample)
    }
  }
}

test "a new marker beside its code never stops a line from being continued, or cuts it" {
  ending = each("\n", "\r\n")
  for lines in every_sequence(line_kinds, 3) {
    sample = lines.join(ending)
    for line in 0..=4 {
      after = rewrite(sample, [error(line, "a")], Options { beside_code: true }).sample
      expect joined_lines(after).map(each => each.replace(` //~ error "a"`, ""))
        == joined_lines(sample)
    }
  }
}

// The harm is judged as the sample's language would see it, which starts a comment at `comment`.
test "removing a marker never leaves part of its comment as code, nor a sample that's refused" {
  (comment, tag) = each(("//", "~"), ("#", "~"), ("--", " x:"), (";;", "~"), ("⍝", "~"))
  style = Style { open: comment + tag }
  pieces = ["", "x", " ", "\t", "é", comment.first_chars(1), tag, " error \""]
  for parts in every_sequence(pieces, 3) {
    code = parts.join("")
    sample = "{code}{style.open} error \"a\"{style.open} error \"b\""
    _ = expected.expectations(sample, style) catch _ { continue }
    for kept in [List<Diagnostic>(), [error(1, "b")]] {
      after = rewrite(sample, kept, Options { style }).sample
      expect after.cut_text(comment).0.trim_end() == sample.cut_text(comment).0.trim_end()
    }
  }
}
