// These are XML's rule for what a document may hold, and Go's for what follows a file's start.
fn is_allowed_in_source(code: Int) -> Bool {
  code is 0x9 | 0xa | 0xd | 0x20..=0xd7ff | 0xe000..=0xfffd | 0x10000..=0x10ffff and code != 0xfeff
}

test "a character gets its code just if a source file can't hold it, or a terminal can't show it" {
  for code in 0..=0x10ffff {
    char = Char.of(u32(code)) else continue
    is_harmful = not is_allowed_in_source(code) or char.is_unsafe_to_print()
    expect quote("{char}").starts_with("\"\\x") == is_harmful
  }
}
