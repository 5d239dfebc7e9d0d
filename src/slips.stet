// Finds the slips in a marker's opening text that are refused.
import scan
import ./reading { read_head, read_names }
import ./style { Style, blanks }

// Whether the code that starts this line has what would open a marker, but for its blanks. Taking
// that for a comment would switch an expectation off without a word.
pub fn has_near_miss(line: Str, code: Str, style: Style) -> Bool {
  // Most lines have no quote, and so needn't be searched.
  if not line.has('"') { return false }
  var start = 0
  while code.bytes[start..].find(style.open.bytes[0]) is some(skipped) {
    decreases code.size - start

    start += skipped + 1
    end = end_of_opening(code, start - 1, style) else continue
    var scanner = scan.new(line[end..])
    if scanner.eat_token("[") {
      _ = read_names(edit scanner) catch _ { continue }
    }

    // A near miss's list isn't looked up, so its offset has the usual limit.
    _ = read_head(edit scanner, marker_line: 0, is_for_all: true) catch _ { continue }
    return true
  }

  false
}

// Where the opening text ends, if it's at `start` when blanks are ignored.
fn end_of_opening(code: Str, start: Size, style: Style) -> Size? {
  var at = start
  for byte in style.open.bytes {
    if blanks.has(byte) { continue }
    at = code.bytes.skip(at, blanks)
    if code.get(at) != byte { return none }
    at += 1
  }

  at
}

// Whether a marker straight after this code could have opened its comment a character earlier, as
// `///~` does. Removing the marker would then leave that character behind as code.
pub fn would_touch(code: Str, style: Style) -> Bool {
  style.close.is_empty() and code.ends_with(style.open.first_chars(1))
}

// Whether a marker that's written after this text would be read from where it starts. In some
// styles the two could make an earlier opening text between them, or a near miss.
pub fn can_follow(before: Str, marker: Str, style: Style) -> Bool {
  line = before + marker
  line.cut_text(style.open).0.size == before.size and not has_near_miss(line, before, style)
}
