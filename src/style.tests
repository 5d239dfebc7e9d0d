test "a style that couldn't be read back is refused" {
  expect not is_delimiter(each(" #", "# ", "#\n#", "\u{feff}"))
  expect is_delimiter(each("#", "# expect:", "※"))
}
