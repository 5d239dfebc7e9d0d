fn joined(sample: Sample) -> Text {
  var text = "{sample.preamble}"
  for line in sample.lines {
    text.add(line.code)
    for each in line.markers { text.add(each.leading_blanks + (each.source else "")) }
    text.add(line.trailing_blanks + line.ending)
  }

  text
}

table Piece | source: Str {
  code      | "é = 1"
  blank     | " "
  tab       | "\t"
  line_feed | "\n"
  carriage  | "\r"
  bom       | "\u{feff}"
  marked    | "//~  error \"a\" //~note@+1 2\"b\" \r\n"
}

test "the parts hold every byte of the sample" (pieces: List<Piece>) {
  text = pieces.map(piece => piece.source).join("")
  sample = parse(text, Style {})
  expect joined(sample) == text
  expect sample.lines.size == text.count("\n") + 1
  expect sample.expectations().size == 2 * pieces.count(piece => piece == :marked)
}
