import expected { BadMarker, Columns, Expectation, Style, expectations }

test "markers are read from the ends of lines, and from lines of their own" {
  sample = """
    let a = 1  //~ warning 5 "unused" //~ hint "short"
      //~ error@+1 "unknown"
    print(b)  // An ordinary comment.
    """

  expect expectations(sample) == [
    Expectation {
      marker_line: 1,
      line: 1,
      severity: :warning,
      columns: Columns { start: 5, end: 5 },
      fragment: "unused",
    },
    Expectation { marker_line: 1, line: 1, severity: :hint, fragment: "short" },
    Expectation { marker_line: 2, line: 3, severity: :error, fragment: "unknown" },
  ]
}

expect expectations(each("", "\n", "a // ~ error\n")).is_empty()

test "the comment's delimiters are the caller's choice" {
  sample = "a # expect: error \"b\"\nc //~ error \"d\"\n<e> <!--~ note \"f\" -->"
  expect expectations(sample, Style { open: "# expect:" }).map(each => each.fragment) == ["b"]
  xml = Style { open: "<!--~", close: "-->" }
  expect expectations(sample, xml).map(each => each.fragment) == ["f"]
}

test "a byte order mark, CR LF and trailing blanks are accepted" {
  sample = "\u{feff}//~ error \"a\" \t\r\n\r\nb //~ error \"c\"\r\n"
  expect expectations(sample).map(each => each.line) == [1, 3]
}

test "a bad marker is refused, with its line" {
  expect expectations("a\nb //~ eror \"c\"\n") fails BadMarker { line: 2, mistake: :bad_severity }
  expect expectations(`a //~ note "b" //~ note`) fails BadMarker { line: 1, mistake: :no_fragment }
  expect "{BadMarker { line: 2, mistake: :unclosed_quote }}"
    == "line 2: bad marker: the closing quote is missing"
}

test "code can't follow a marker" {
  expect expectations(`f(/*~ error "a" */ b)`, Style { open: "/*~", close: "*/" }) fails BadMarker {
    line: 1,
    mistake: :trailing_text,
  }
}

test "a damaged marker is either refused or read, and never skipped" (at: u8, damage: Text) {
  body = ` error@+1 5-9 "a \" b"`
  cut = Int(at) % body.size
  found = expectations("code //~{body[..cut]}{damage}{body[cut + 1..]}") catch _ { return }
  expect not found.is_empty()
}
