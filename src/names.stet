// What a configuration may be called.

pub const name_chars = ascii_set_where(c => c is 'a'..='z' | 'A'..='Z' | '0'..='9' | '_' | '.')

pub fn is_name(text: Str) -> Bool {
  not text.is_empty() and text.bytes.all(byte => name_chars.has(byte))
}
