fn joined(sample: Sample) -> Text {
  var text = "{sample.preamble}"
  for line in sample.lines {
    text.add(line.code)
    for each in line.markers { text.add(each.leading_blanks + (each.source else "")) }
    text.add(line.trailing_blanks + line.ending)
  }

  text
}

table Piece | source: Str {
  code      | "é = 1"
  blank     | " "
  tab       | "\t"
  line_feed | "\n"
  carriage  | "\r"
  bom       | "\u{feff}"
  marked    | "//~  error \"a\" //~note@+1 2\"b\" \r\n"
}

test "the parts hold every byte of the sample" (pieces: List<Piece>) {
  text = pieces.map(piece => piece.source).join("")
  sample = parse(text, Style {})
  expect joined(sample) == text
  expect sample.lines.size == text.count("\n") + 1
  expect sample.expectations().size == 2 * pieces.count(piece => piece == :marked)
}

const declared: List<Text> = ["lax", "strict", "Py_3.8"]

fn names_in(list: Str) -> List<Text> {
  parse("a //~{list}error \"x\"", Style {}, declared).lines[0].markers[0].names
}

test "a list is read in declared order, and one that has every name is as good as none" {
  expect names_in(each("[strict]", " [\tstrict ]\t")) == ["strict"]
  expect names_in(each("[lax,Py_3.8]", "[ Py_3.8 , lax ]")) == ["lax", "Py_3.8"]
  expect names_in(each("", "[strict,Py_3.8,lax]")).is_empty()
}

test "each mistake in a list is named" {
  malformed = each("[]", "[ ]", "[lax,]", "[,lax]", "[lax ", "[lax strict]", "[l-x]", "[läx]")
  expect names_in(malformed) fails BadMarker { mistake: :bad_list, .. }
  expect names_in("[lax,strict,lax]") fails BadMarker { mistake: :repeated_name, .. }
  expect names_in(each("[Lax]", "[lax,old]")) fails BadMarker { mistake: :undeclared_name, .. }
  expect names_in("[lax][strict]") fails BadMarker { mistake: :bad_severity, .. }
}
