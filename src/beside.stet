// Decides which new markers can go at the end of the line that they're about.
import ./planning { Version }
import ./rows { ends_with_blank }
import ./sample { Line }
import ./slips { can_follow }
import ./style { Style, blanks }
import ./writing { write_marker }

// The new markers that go beside their code, by its line's number, and those that get a line of
// their own. Each list is in the plan's order.
pub data Additions { beside: Map<Int, List<Version>> = Map(), apart: List<Version> = [] }

// A line's new markers all go beside it, or none do.
pub fn put_beside(added: [Version], lines: [Line], style: Style) -> Additions {
  claim result.suits(lines)

  var additions = Additions {}
  for of_line in added.chunks_by(each => each.expectation.line) {
    number = of_line[0].expectation.line
    if lines.get(number - 1) is some(line)
        and would_keep_code(line)
        and would_keep_meaning(line, number)
        and would_read_back(line, of_line[0], style) {
      additions.beside[number] = copy of_line
    } else {
      additions.apart.extend(of_line)
    }
  }

  additions
}

// An empty line would become one of markers, and a blank at the end would become the marker's.
fn would_keep_code(line: Line) -> Bool {
  claim result == has_room(line)

  line.code.bytes.last() is some(last) and not blanks.has(last)
}

// A backslash would no longer continue its line, and a script's interpreter would be given the
// marker as an argument. If the line already has a marker, another makes no difference.
fn would_keep_meaning(line: Line, number: Int) -> Bool {
  names_interpreter = number == 1 and line.code.starts_with("#!")
  not line.markers.is_empty() or not (line.is_continued() or names_interpreter)
}

// Only the first new marker has to be tried, since any others come after it and not after the code.
fn would_read_back(line: Line, first: Version, style: Style) -> Bool {
  marker = write_marker(first.expectation, style, first.names)
  can_follow(line.code + line.gap_after_code(), marker, style)
}

// With a marker after it, the line is still code, and the marker's blanks take nothing from it.
pub spec fn has_room(line: Line) -> Bool {
  not line.code.is_empty() and not ends_with_blank(line.code.bytes)
}

pub spec fn Additions.suits(self, lines: [Line]) -> Bool {
  every number, _ in @beside { 1 <= number <= lines.size and has_room(lines[number - 1]) }
}
