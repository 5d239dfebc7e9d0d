const readme: [u8] = embed "../README.md"

// README.md has to show the program as a user would import the package, and then what it printed.
pub fn expect_shown(source: [u8], printed: [u8]) {
  program = source.utf8_lossy().replace("import expected", "import tools/expected")
  expect readme.contains("```stet\n{program}```\n```text\n{printed.utf8_lossy()}```\n")
}
