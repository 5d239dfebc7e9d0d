# expected

A Stet package for testing a linter, a validator or a compiler. Write each complaint that you expect in a comment beside the line that causes it, and pass in what your tool really reported. The package pairs the two, explains what's left over, and can rewrite the comments to match.

Add it to your project with `stet add DIR tools/expected`, where DIR is this folder.

```stet
import tools/expected { Columns, Diagnostic }

const sample = """
  var total = 0  //~ warning 1-3 "use let"
  //~ error@+1 "eval"
  total += 1
  eval(input)
  """

fn main() {
  // These would come from running your tool on the sample.
  diagnostics = [
    Diagnostic { severity: :error, line: 4, message: "eval runs untrusted code" },
    Diagnostic {
      severity: :warning,
      line: 1,
      columns: Columns { start: 1, end: 3 },
      message: "use let in place of var",
    },
  ]

  expected.check(sample, diagnostics) catch problem { Console.print("{problem}") }
  Console.print(expected.rewrite(sample, diagnostics).sample)
}
```
```text
failed: 1 of 2 markers satisfied
  line 3: misplaced error "eval" (marker on line 2): it was reported at line 4
var total = 0  //~ warning 1-3 "use let"
//~ error@+2 "eval"
total += 1
eval(input)
```

In a test, write `expected.check(sample, diagnostics) catch problem { panic("{problem}") }`, which prints that report. If you just let `check` fail, `stet test` prints the start of the raw record instead. demo/main.stet has a tiny linter that shows each kind of mismatch.

## Markers

    //~ SEVERITY[@OFFSET] [COLUMNS] "FRAGMENT"

| Part | Examples | A diagnostic satisfies it if |
|-|-|-|
| Severity | `hint`, `note`, `info`, `warning`, `error`, from mildest to most severe | it has that severity |
| Offset | `@+1`, `@-2` | it's that many lines below or above the marker. With no offset, it's on the marker's own line |
| Columns | `5-9`, or `5` for `5-5` | it has exactly that start and end, counted however your tool counts. With none, any will do |
| Fragment | `"unused"`, `""` | its message contains that text, in the same case. Write `\"` for a quote, `\\` for a backslash and `\x{a}` for any character by its hex code, or `\x(a)` where a brace would close the comment |

Lines are counted from 1, and end with LF or CR LF. A line can have several markers, but no code after them. Anything that opens like a marker and isn't one fails with a `BadMarker`, which has its line and the mistake. So do two slips in the opening text:
- **A near miss:** text in a line's code that differs from the opening text only in spaces or tabs, added or left out, if what follows reads as a marker as far as the fragment's opening quote. That refuses `// ~ error "a"`, but not `// ~ 5 ms`, nor anything inside a real marker's fragment.
- **A marker that touches its code:** in a style with no closing text, one that comes straight after code that ends in the opening text's first character, as in `x = 1 ///~ error "a"`. A blank between the two makes it good.

Any other slip in the opening text, as in `//- error "a"`, makes an ordinary comment.

The package doesn't know the sample's language, so `//~` opens a marker even inside a string. For other comments, pass a style, as in `Options { style: Style { open: "#~" } }` or `Style { open: "<!--~", close: "-->" }`.

## Calls

| Call | What it does |
|-|-|
| `check(sample, diagnostics, options)` | Fails with a `Report`, unless every marker is satisfied and nothing is unexpected. |
| `compare(sample, diagnostics, options)` | Returns the `Report` either way. It has `passed()`, `mismatches()` and a finding for each marker, and prints as above. |
| `rewrite(sample, diagnostics, options)` | Returns the new `sample`, and the `diagnostics` with the lines that they have in it. |
| `expectations(sample, style)` | Returns what the markers expect. |

The last argument is optional. With `Options { tolerate_below: :warning }`, an unexpected diagnostic that's milder than a warning doesn't fail the check, and doesn't get a marker. An error can't be tolerated.

| Mismatch | What it means | What `rewrite` does |
|-|-|-|
| misplaced | The severity and the fragment were reported on another line, or in other columns. | Corrects the marker's offset and columns. |
| reworded | The place and the severity are right, but the message lacks the fragment. | Replaces the fragment with the message's first line. |
| missing | Nothing explains the marker. | Removes it, and its line if nothing else is there. |
| unexpected | Nothing explains the diagnostic. | Adds a marker on a new line below. |

Of the markers and diagnostics that are left over, as many are called misplaced as any one-to-one pairing could manage, and close pairs are preferred. Rewordings come from what remains. A change of severity is one missing and one unexpected diagnostic.

## Limits

Run your tool again after a rewrite, and read the diff. Its answer can change if it looks at comments, or if its messages quote line numbers. Also:
- A match at any distance comes before a rewording in place, since the input can't say which happened. So a rewrite can point a marker far away when its message was only reworded.
- A new marker may land inside a string or a comment of several lines.
- Removing a marker that comes after a backslash, on its line or alone on the next, may join two lines.

The choice of which markers are satisfied doesn't look ahead to the leftovers. Say `"a"` and `"ab"` both name line 1, and the tool reports "ab" there and "a" on line 2. The first marker is satisfied, so the second is missing and line 2 is unexpected, where the other choice would leave one misplaced marker. The check fails either way.

## What's proved

These hold for every call that returns, and none of them rules out a panic. The claims are on the public calls in expected.stet and in proved.stet, and their terms are in src/rules.stet and src/rows.stet.

**Reading.** Every byte of a sample is read as code or as markers, and an opening text is never taken for code. Each marker that's read is returned. Finding where a marker ends, and so whether another follows it on its line, is only tested.

**Comparing,** given the markers that were read:
- `check` passes exactly when every marker can be given a diagnostic of its own, with its line, severity and fragment and any columns, so that those left over are all ones that you chose to tolerate. Otherwise it fails with `compare`'s report, whose `passed()` follows the same rule.
- Whatever the options, `check` only passes if there are as many errors as error markers, and an error that's reported twice has two markers that fit it.
- A report has each marker once, and each diagnostic exactly as often as it was reported. No other pairing satisfies more markers.
- No other pairing of the markers and diagnostics that are left over has more that are misplaced.
- A misplaced diagnostic has its marker's severity and fragment, and a reworded one has its severity and place.
- The report is the same whatever order the diagnostics arrive in.

**Rewriting:**
- A sample is refused only if its markers can't be read.
- The new sample has the same lines of code, byte for byte and in the same order, and the same byte order mark. Each keeps its line ending, except that the last may gain or lose one as markers come and go below it. Here a line's markers run from the blanks before its first opening text to its end, so it's only tested that a CR LF after a marker keeps its CR.
- The diagnostics come back in the same order, with only their lines changed. One that was on a line of code is still on that line of code.
- A sample that passes is left exactly as it is, and so are its diagnostics.
- The new sample is the same whatever order the diagnostics arrive in.

**Checked on every call,** with a panic in place of a wrong answer:
- Each search's pairing, of satisfied markers or of leftovers, is one to one and as large as possible. The check is proved right, and the proofs about comparing rest on it. That the searches always pass it is tested against trying every pairing.
- A rewritten sample can be read, and passes against the adjusted diagnostics. It's proved that `rewrite` returns no other. That it never has to panic is tested on generated samples.

**Only tested,** with examples and generated input:
- What a marker's text means, that it reads back as it was written, and that a good one is accepted and a bad one refused. That includes the two slips in the opening text. Every one-character typo in some typical markers, and many spacings of their opening texts, are tried against the grammar above.
- That a written marker doesn't close or nest its block comment, in eight languages, and that a new one doesn't cut a line that's continued with a backslash.
- Which leftovers are chosen as misplaced or reworded, `mismatches()`, and the report's wording.
- Which markers a rewrite keeps, what the new ones say and where they go, and that it keeps the final newline.

## Speed

There's no limit on size. Marking and checking a sample with 10,000 diagnostics takes about 20 ms. The time grows with the square of the number of markers that aren't satisfied, and with the square of the number that name the same line, unless each message there fits many different markers. If all 10,000 name one line, checking them takes up to about a second, and if all are stale, explaining them takes a few seconds, even if thousands have to give way to others. That needs up to a bit for each pair of a stale marker and a leftover diagnostic, or 13 MB at that size.
