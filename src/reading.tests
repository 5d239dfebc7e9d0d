import ./helpers { block, parsed, saying }

test "a marker needs only a severity and a fragment" {
  expect parsed(`//~ error "unknown name"`) == saying("unknown name")
  expect parsed(`//~error""`) == saying("")
  expect parsed(`/*~ error "unknown name" */`, block) == saying("unknown name")
}

test "an offset counts from the marker's own line" {
  expect parsed(`//~ note@+2 "a"`).line == 12
  expect parsed(`//~ note@-1 "a"`).line == 9
}

test "columns are one number or a range" {
  expect parsed(`//~ hint 5 "a"`).columns == Columns { start: 5, end: 5 }
  expect parsed(`//~ hint@-1 0-9 "a"`).columns == Columns { start: 0, end: 9 }
}

expect parsed(`//~ error "\"a\\b\"\x{a}\x{E9} //~"`).fragment == "\"a\\b\"\né //~"

test "each mistake is named" {
  expect parsed(each(`//~`, `//~ eror "a"`, `//~ ERROR "a"`, `//~ "a"`)) fails :bad_severity
  expect parsed(each(`//~ error@1 "a"`, `//~ error@+ "a"`)) fails :bad_offset
  expect parsed(`//~ error@+99999999999999999999 "a"`) fails :bad_offset
  expect parsed(each(`//~ error 5- "a"`, `//~ error 99999999999999999 "a"`)) fails :bad_columns
  expect parsed(each(`//~ error`, `//~ error: a`, `//~ error 5..9 "a"`)) fails :no_fragment
  expect parsed(`//~ error "a\"`) fails :unclosed_quote
  expect parsed(`/*~ error "a"`, block) fails :unclosed_marker
}

test "an escape that stands for no character is refused" {
  escape = each(`\d`, `\x41`, `\x{}`, `\x{41`, `\x{d800}`, `\x{110000}`, `\x{100000041}`)
  expect parsed("//~ error \"{escape}\"") fails :bad_escape
}

test "an escape has to be closed by the bracket that opened it" {
  expect parsed(`//~ error "\x(41)\x{42}"`).fragment == "AB"
  expect parsed(each(`//~ error "\x{41`, `//~ error "\x(41`)) fails :bad_escape
  escape = each(`\x(41}`, `\x{41)`, `\x()`)
  expect parsed("//~ error \"{escape}\"") fails :bad_escape
}
