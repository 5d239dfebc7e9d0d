// Quotes a text so that it does no harm in a report, or in a comment of the sample's language.
import ./style { Style }

const non_symbols = ascii_set_where(c => c is 'a'..='z' | 'A'..='Z' | '0'..='9' | ' ' | '\t')
const tag_chars = ascii_set_where(c => c is '~' | ' ' | 'a'..='z' | 'A'..='Z')

// What the sample's own language mustn't see inside a block comment. The first two characters of
// its delimiters cover an early `*/`, a nested `/*` and XML's `--`. A comment that one character
// closes, such as Pascal's, is opened by one too.
pub fn avoided_in(style: Style) -> List<Str> {
  if style.close.is_empty() { return [] }
  close = without_tag(style.close).first_chars(2)
  var avoided: List<Str> = [style.open.first_chars(close.char_count()), close]

  // A tag may have symbols too, so any two that are neighbors could be what ends the comment.
  var at = 0
  for char in style.close.chars {
    pair = style.close[at..].first_chars(2)
    if pair.size > char.utf8_size() and pair.bytes.find_in(non_symbols) is none {
      avoided.push_unique(pair)
    }

    at += char.utf8_size()
  }

  avoided
}

// The language's own part of a closing text, such as the `*/` of `~*/`. That may be all of it, even
// if it's a word.
fn without_tag(close: Str) -> Str {
  rest = close.trim_start_chars(tag_chars)
  if rest.is_empty() { close } else { rest }
}

// Puts the text in quotes, on one line. Escapes break up each of the `avoided` texts.
pub fn quote(text: Str, avoided: [Str] = []) -> Text {
  claim not result.bytes.has('\n')

  // An escape's own brace could close a comment in Pascal or Handlebars.
  (open, close) = if avoided.any(each => each.starts_with("}")) { ("(", ")") } else { ("\{", "}") }
  var quoted = "\"", at = 0, breaks = find_breaks(text, avoided)
  for char in text.chars {
    invariant not quoted.bytes.has('\n')

    is_break = breaks.last() == at
    if is_break { _ = breaks.pop() }
    if is_break or is_unsafe(char) {
      quoted.add("\\x{open}{Int(char).hex(1)}{close}")
    } else {
      if char is '"' | '\\' { quoted.push('\\') }
      quoted.push_char(char)
    }

    at += char.utf8_size()
  }

  quoted + "\""
}

// Where each character starts that would make one of the `avoided` texts, from the last to the
// first. It works backward since an escape begins with a backslash, which may complete another.
fn find_breaks(text: Str, avoided: [Str]) -> List<Size> {
  if avoided.is_empty() { return [] }
  var can_begin = [false; 256], breaks = List<Size>()
  for each in avoided { can_begin[each.bytes[0]] = true }
  for at, byte in reverse text.bytes {
    if not can_begin[byte] and byte != '"' { continue }
    char = text[at..].first_chars(1)
    next = at + char.size
    is_before_escape = breaks.last() == next
      or (text[next..].chars.first() is some(after) and (after is '"' | '\\' or is_unsafe(after)))

    if avoided.any(each => text[at..].starts_with(each))
        or (byte is '"' | '\\' and avoided.has("\\{char}"))
        or (is_before_escape and avoided.has("{char}\\")) {
      breaks.push(at)
    }
  }

  breaks
}

// A compiler may refuse a byte order mark after a file's start, and a markup parser the other two.
fn is_unsafe(char: Char) -> Bool {
  char.is_unsafe_to_print() or char is '\u{feff}' | '\u{fffe}' | '\u{ffff}'
}
