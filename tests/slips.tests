// The slips in a marker's opening text that are refused, and lists where they can't be used.
import expected {
  BadMarker, Diagnostic, Mistake, Options, Style, check, compare, expectations, rewrite,
}
import ./helpers { error }

fn expect_refused(sample: Str, style: Style, line: Size, mistake: Mistake) {
  wanted = BadMarker { line, mistake }
  options = Options { style }
  diagnostics = each(List<Diagnostic>(), [error(line, "eval"), error(line, "y")])
  expect expectations(sample, style) fails BadMarker(bad) and bad == wanted
  expect check(sample, diagnostics, options) fails BadMarker(bad) and bad == wanted
  expect compare(sample, diagnostics, options) fails BadMarker(bad) and bad == wanted
  expect rewrite(sample, diagnostics, options) fails BadMarker(bad) and bad == wanted
}

test "a blank that's added to the opening text, or left out of it, is refused" {
  (text, style) = each(
    (`eval(x) // ~ error "eval"`, Style {}),
    (`b # ~ warning@-1 3-4 "x"`, Style { open: "#~" }),
    (`a /* ~ warning "x" */`, Style { open: "/*~", close: "*/" }),
    (`a --expect: error "x"`, Style { open: "-- expect:" }),
    (`a // ~ error "x" //~ error "y"`, Style {}),
  )

  expect_refused("ok\n{text}", style, 2, :near_miss)
}

test "such a slip is named first, even if its fragment has the real opening text" {
  expect_refused(`a // ~ error "write //~ here"`, Style {}, 1, :near_miss)
  expect "{BadMarker { line: 1, mistake: :near_miss }}".ends_with("as in //~ and not // ~")
}

test "an ordinary comment, or a marker's fragment, may look like such a slip" {
  sample = "a // ~ 5 ms\nb // ~ error rate is low\nc"
  result = rewrite(sample, [error(3, "see // ~ error")])
  expect result.sample == sample + "\n" + `//~ error@-1 "see // ~ error"`
  expect "{compare(result.sample, result.diagnostics)}" == "passed: 1 of 1 marker satisfied"

  message = `see // ~ error "a" and ///~ error "b"`
  marked = rewrite("c", [error(1, message)]).sample
  expect expectations(marked).map(each => each.fragment) == [message]
}

test "a marker straight after the first character of its opening text is refused" {
  (sample, open) = each((`x = 1 ///~ error "a"`, "//~"), (`##~ error "a"`, "#~"))
  expect_refused(sample, Style { open }, 1, :touches_code)
  expect "{BadMarker { line: 1, mistake: :touches_code }}".contains("put a blank before the marker")
}

test "a blank between the two makes it good, and a block comment needs none" {
  check(`x = 1 / //~ error "a"`, [error(1, "a")])
  check(`f((*~ error "a" *)`, [error(1, "a")], Options {
    style: Style { open: "(*~", close: "*)" },
  })
}

test "the calls that have no configurations refuse any list, and say what it needs" {
  list = each("[lax]", "[ strict , lax ]", "[]", "[lax")
  expect_refused("ok\na //~ {list} error \"x\"", Style {}, 2, :needs_configurations)
  expect "{BadMarker { line: 2, mistake: :needs_configurations }}".contains("needs configurations")
}

test "a near miss may have a well-formed list" {
  list = each("[strict]", "[ a , py3.8 ]", "[a,a]")
  expect_refused("ok\na // ~ {list} error \"x\"", Style {}, 2, :near_miss)
}

test "an ordinary comment may have brackets" {
  rest = each("[1, 2] items", `[1, 2] "items"`, `[] error "x"`, `[a b] error "x"`, `[a error "x"`)
  expect expectations("a // ~ {rest}").is_empty()
}
