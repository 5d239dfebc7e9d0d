// The comments that markers are written in, and the characters that may come before one.

pub const byte_order_mark = "\u{feff}"
pub const blanks = ascii_set(" \t")

// The text that opens a marker, and the text that closes it if it's a block comment.
pub data Style { open: Text = "//~", close: Text = "" }
  where not open.is_empty() and is_delimiter(open) and is_delimiter(close)

// Blanks around a delimiter couldn't be told from those around the marker, nor a byte order mark
// from the sample's own.
fn is_delimiter(text: Str) -> Bool {
  text == text.trim() and not text.has('\n') and not text.starts_with(byte_order_mark)
}
