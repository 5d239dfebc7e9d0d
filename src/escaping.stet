// Quotes a text so that it does no harm in a report, or in a comment of the sample's language.
import ./style { Style }

const non_symbols = ascii_set_where(c => c is 'a'..='z' | 'A'..='Z' | '0'..='9' | ' ' | '\t')
const tag_chars = ascii_set_where(c => c is '~' | ' ' | 'a'..='z' | 'A'..='Z')

// Puts the text in quotes, on one line. Escapes break up each of the `avoided` texts.
pub fn quote(text: Str, avoided: [Str] = []) -> Text {
  claim not result.bytes.has('\n')

  // An escape's own brace could close a comment in Pascal or Handlebars.
  (open, close) = if avoided.any(each => each.starts_with("}")) { ("(", ")") } else { ("\{", "}") }
  var quoted = "", at = 0, breaks = find_breaks(text, avoided)
  quoted.reserve(text.size + 2)
  quoted.push('"')
  for char in text.chars {
    invariant not quoted.bytes.has('\n')

    is_break = breaks.last() == at
    if is_break { _ = breaks.pop() }
    match if is_break { Spelling.by_code } else { usual_spelling(char) } {
      :plain => quoted.push_char(char)
      :after_backslash => {
        quoted.push('\\')
        quoted.push_char(char)
      }
      :by_code => quoted.add("\\x{open}{Int(char).hex(1)}{close}")
    }

    at += char.utf8_size()
  }

  quoted + "\""
}

// How a character is written between the quotes. All but a plain one start with a backslash.
type Spelling = plain | after_backslash | by_code

// A character has this spelling unless it has to break up a text that's avoided.
fn usual_spelling(char: Char) -> Spelling {
  match char {
    '"' | '\\' => :after_backslash

    // A compiler may refuse a byte order mark after a file's start, and a markup parser the others.
    '\u{feff}' | '\u{fffe}' | '\u{ffff}' => :by_code
    else => if char.is_unsafe_to_print() { :by_code } else { :plain }
  }
}

// Where each character starts that would make one of the `avoided` texts, from the last to the
// first. It works backward since an escape begins with a backslash, which may complete another.
fn find_breaks(text: Str, avoided: [Str]) -> List<Size> {
  if avoided.is_empty() { return [] }
  var is_in_avoided = [false; 256], breaks = List<Size>()
  for each in avoided {
    for byte in each.bytes { is_in_avoided[byte] = true }
  }

  for at, byte in reverse text.bytes {
    if not is_in_avoided[byte] { continue }
    (char, size) = text.bytes.decode_char(at) else continue
    has_backslash_before = usual_spelling(char) == :after_backslash
    has_backslash_after = breaks.last() == at + size
      or (text[at + size..].chars.first() is some(next) and usual_spelling(next) != :plain)

    if avoided.any(each => text[at..].starts_with(each))
        or (has_backslash_before and avoided.has("\\{char}"))
        or (has_backslash_after and avoided.has("{char}\\")) {
      breaks.push(at)
    }
  }

  breaks
}

// What the sample's own language mustn't see inside a block comment. A style doesn't say which part
// of a delimiter is the language's, so there are two guesses, and each catches what the other
// misses.
pub fn avoided_in(style: Style) -> List<Str> {
  if style.close.is_empty() { return [] }
  var avoided = symbol_pairs(style.close)
  for start in delimiter_starts(style) { avoided.push_unique(start) }
  avoided
}

// Whatever tag a closing text has, any two symbols that are neighbors in it could end the comment.
fn symbol_pairs(close: Str) -> List<Str> {
  var pairs = List<Str>(), at = 0
  for char in close.chars {
    pair = close[at..].first_chars(2)
    if pair.size > char.utf8_size() and pair.bytes.find_in(non_symbols) is none { pairs.push(pair) }
    at += char.utf8_size()
  }

  pairs
}

// These cover a nested `/*`, and delimiters that are words or single characters. The closing text's
// start comes after a tag such as the `~` of `~*/`, unless that's all there is. A comment that one
// character closes, such as Pascal's, is opened by one too.
fn delimiter_starts(style: Style) -> [Str; 2] {
  untagged = style.close.trim_start_chars(tag_chars)
  close = (if untagged.is_empty() { style.close[..] } else { untagged }).first_chars(2)
  [style.open.first_chars(close.char_count()), close]
}
