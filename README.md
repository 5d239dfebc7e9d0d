# expected

A Stet package for testing a linter, a validator or a compiler. Write each complaint that you expect in a comment beside the line that causes it, and pass in what your tool really reported. The package pairs the two, explains what's left over, and can rewrite the comments to match.

Add it to your project with `stet add DIR tools/expected`, where DIR is this folder.

```stet
import tools/expected { Columns, Diagnostic }

const sample = """
  var total = 0  //~ warning 1-3 "use let"
  //~ error@+1 "eval"
  total += 1
  eval(input)
  """

fn main() {
  // These would come from running your tool on the sample.
  diagnostics = [
    Diagnostic { severity: :error, line: 4, message: "eval runs untrusted code" },
    Diagnostic {
      severity: :warning,
      line: 1,
      columns: Columns { start: 1, end: 3 },
      message: "use let in place of var",
    },
  ]

  expected.check(sample, diagnostics) catch problem { Console.print("{problem}") }
  Console.print(expected.rewrite(sample, diagnostics).sample)
}
```
```text
failed: 1 of 2 markers satisfied
  line 3: misplaced error "eval" (marker on line 2): it was reported at line 4
var total = 0  //~ warning 1-3 "use let"
//~ error@+2 "eval"
total += 1
eval(input)
```

In a test, write `expected.check(sample, diagnostics) catch problem { panic("{problem}") }`, which prints that report. If you just let `check` fail, `stet test` prints the start of the raw record instead. demo/main.stet has a tiny linter that shows each kind of mismatch.

## Markers

    //~ [LIST] SEVERITY[@OFFSET] [COLUMNS] "FRAGMENT"

| Part | Examples | A diagnostic satisfies it if |
|-|-|-|
| List | `[strict]`, `[strict,py3.8]` | it's from one of those [configurations](#configurations). With no list, any will do |
| Severity | `hint`, `note`, `info`, `warning`, `error`, from mildest to most severe | it has that severity |
| Offset | `@+1`, `@-2` | it's that many lines below or above the marker. With no offset, it's on the marker's own line |
| Columns | `5-9`, or `5` for `5-5` | it has exactly that start and end, counted however your tool counts. With none, any will do |
| Fragment | `"unused"`, `""` | its message contains that text, in the same case. Write `\"` for a quote, `\\` for a backslash and `\x{a}` for any character by its hex code, or `\x(a)` where a brace would close the comment |

Lines are counted from 1, and end with LF or CR LF. A line can have several markers, but no code after them. Anything that opens like a marker and isn't one fails with a `BadMarker`, which has its line and the mistake. So do two slips in the opening text:
- **A near miss:** text in a line's code that differs from the opening text only in spaces or tabs, added or left out, if what follows reads as a marker as far as the fragment's opening quote. That refuses `// ~ error "a"` and `// ~ [strict] error "a"`, but not `// ~ 5 ms`, nor anything inside a real marker's fragment.
- **A marker that touches its code:** in a style with no closing text, one that comes straight after code that ends in the opening text's first character, as in `x = 1 ///~ error "a"`. A blank between the two makes it good.

Any other slip in the opening text, as in `//- error "a"`, makes an ordinary comment.

The package doesn't know the sample's language, so `//~` opens a marker even inside a string. For other comments, pass a style, as in `Options { style: Style { open: "#~" } }` or `Style { open: "<!--~", close: "-->" }`.

## Calls

| Call | What it does |
|-|-|
| `check(sample, diagnostics, options)` | Fails with a `Report`, unless every marker is satisfied and nothing is unexpected. |
| `compare(sample, diagnostics, options)` | Returns the `Report` either way. It has `passed()`, `mismatches()` and a finding for each marker, and prints as above. |
| `rewrite(sample, diagnostics, options)` | Returns the new `sample`, and the `diagnostics` with the lines that they have in it. |
| `expectations(sample, style)` | Returns what the markers expect. |

The last argument is optional. With `Options { tolerate_below: :warning }`, an unexpected diagnostic that's milder than a warning doesn't fail the check, and doesn't get a marker. An error can't be tolerated.

| Mismatch | What it means | What `rewrite` does |
|-|-|-|
| misplaced | The severity and the fragment were reported on another line, or in other columns. | Corrects the marker's offset and columns. |
| reworded | The place and the severity are right, but the message lacks the fragment. | Replaces the fragment with the message's first line. |
| missing | Nothing explains the marker. | Removes it, and its line if nothing else is there. |
| unexpected | Nothing explains the diagnostic. | Adds a marker on a new line below, or [beside the code](#markers-beside-their-code). |

Of the markers and diagnostics that are left over, as many are called misplaced as any one-to-one pairing could manage, and close pairs are preferred. Rewordings come from what remains. A change of severity is one missing and one unexpected diagnostic.

## Markers beside their code

A marker on a line of its own pushes the code below it down, which matters if your tool's messages quote line numbers. With `Options { beside_code: true }`, `rewrite` and `rewrite_runs` put a new marker at the end of its diagnostic's line instead, with no offset. Checking ignores the option.

```text
var a = 1 //~ warning 1-3 "use let"
eval(a) //~ error "eval is unsafe" //~ note "called here"
```

Each new marker comes one space after the code, or after the last marker that's there, and the line's ending follows at once. If the rewrite removes all of a line's markers, the first new one takes the gap that they had, so a change of severity is an edit in place. The markers say the same either way, and those that are already in the sample never move to another line.

**A longer line may itself draw a complaint from your tool,** so run it again afterward.

A new marker still gets a line of its own if its diagnostic's line:
- isn't in the sample, or has only markers.
- has no marker yet, and is empty or ends with a blank or a backslash. A marker there would change your code: the line would become one of markers, its blanks would become the marker's, or it would no longer be continued.
- has no marker yet, is the sample's first, and starts with `#!` after any byte order mark. A marker there would stop your script from running.
- would be misread with the marker after it. That takes an unusual style, such as `# #` after code that ends with `#`.

## Configurations

If your tool complains differently under different settings, one sample can serve them all. Declare every configuration's name, in order, and give a `Run` for each that you could run.

```stet
import tools/expected { Diagnostic, Run }

const sample = """
  var a  //~ warning "use let"
  eval(x)  //~ [strict] error "eval"
  """

fn main() {
  declared: List<Text> = ["lax", "strict", "py3.8"]

  // These would come from running your tool once for each configuration that this machine has.
  eval = Diagnostic { severity: :error, line: 2, message: "eval is unsafe" }
  use_let = Diagnostic { severity: :warning, line: 1, message: "use let here" }
  runs = [
    Run { name: "strict", diagnostics: [use_let, eval] },
    Run { name: "lax", diagnostics: [eval] },
  ]

  expected.check_runs(sample, declared, runs) catch problem { Console.print("{problem}") }
  Console.print(expected.rewrite_runs(sample, declared, runs).sample)
}
```
```text
lax: failed: 0 of 1 marker satisfied
  line 1: missing warning "use let"
  line 2: unexpected error "eval is unsafe"
strict: passed: 2 of 2 markers satisfied
py3.8: not run
var a  //~ [strict,py3.8] warning "use let"
eval(x)  //~ [lax,strict] error "eval"
```

A marker with a list applies to just those configurations, and one without applies to all. A name is one or more ASCII letters, digits, underscores or dots, and case matters. Blanks may surround the names and the brackets. A list that's empty, is malformed, repeats a name or has one that you didn't declare is a `BadMarker`, whichever configurations were run. The calls above refuse any list.

| Call | What it does |
|-|-|
| `check_runs(sample, declared, runs, options)` | Compares each run with the markers that apply to it, and fails with a `Comparison` unless they all pass. |
| `compare_runs(sample, declared, runs, options)` | Returns the `Comparison` either way. It has `passed()`, `report(name)`, which is none if that wasn't run, and `configurations` in declared order. It prints as above. |
| `rewrite_runs(sample, declared, runs, options)` | Returns the new `sample`, and the `runs`, in your order, with the lines that their diagnostics have in it. |

The runs share the options, which may be left out. Before it reads the sample, each call fails with a `BadSetup` if a declared name is bad or repeated, or if there's no run, two for one name or one for a name that isn't declared. A run with no diagnostics is still a run.

A rewrite takes these steps:
1. Each configuration wants each of its markers kept, corrected or removed, as `rewrite` would. One that wasn't run wants it kept. Where they differ, the marker splits into versions, one space apart and ordered by their first declared configuration.
2. As many unexpected diagnostics as possible join a marker of other configurations that they now satisfy, one to one. That adds their configuration to its list, and keeps your fragment. A tolerated diagnostic never joins.
3. The rest get new markers, for just the runs that reported them. Runs that need the same one share it.
4. A marker that needs no change keeps its spelling. Any other has its names in declared order, or no list if it applies to all.

## Limits

Run your tool again after a rewrite, and read the diff. Its answer can change if it looks at comments, or if its messages quote line numbers. Also:
- A match at any distance comes before a rewording in place, since the input can't say which happened. So a rewrite can point a marker far away when its message was only reworded.
- A new marker may land inside a string, a comment or a tag of several lines. One that's beside its code may also land in a comment that ends the line, or on a line that can't have one.
- A marker beside its code adds a blank, which counts in some languages. In a Makefile, it becomes part of a variable's value.
- A rewrite may change or remove text in a string that reads as a marker.
- A line comment's fragment isn't escaped for `?>`, which ends such a comment in PHP.
- Removing a marker that comes after a backslash, on its line or alone on the next, may join two lines.
- In a block comment, a fragment is escaped wherever it has two symbols that are neighbors in the closing text, as in `stray \x{2a}/ here`. A symbol is anything but an ASCII letter, a digit or a blank. If what ends your comments has no such pair, it's only escaped if it's the whole closing text, or a symbol with just a `~` or a word before it. So with `@}` where `}` alone ends a comment, or with `~end`, a message can end the comment early and break your code.
- Only the fragment is escaped, and not a marker's own punctuation: its quotes, a list's brackets or the `)` of an escape. So lists don't suit a comment that the first `]` closes, and no marker suits one that a quote helps to close, such as `"#`.
- Where a configuration that wasn't run names a line that isn't code, its marker follows the rules for a diagnostic's line. If that's a line of markers that's removed, it now names the line that takes its place, and if it's a number well past the end, it keeps that number, even if the sample grows that far. Either may then be a line of code.

The choice of which markers are satisfied doesn't look ahead to the leftovers. Say `"a"` and `"ab"` both name line 1, and the tool reports "ab" there and "a" on line 2. The first marker is satisfied, so the second is missing and line 2 is unexpected, where the other choice would leave one misplaced marker. The check fails either way.

## What's proved

These hold for every call that returns, and none of them rules out a panic. Which markers can be read, and what they mean, is only tested. The claims are on the public calls in expected.stet and in proved.stet, and their terms are in src/rules.stet and src/rows.stet.

**Reading.** If a sample is accepted, every byte of it is read as code or as markers, and an opening text is never taken for code. Each marker that's read is returned. Finding where a marker ends, and so whether another follows it on its line, is only tested.

**Comparing,** given the markers that were read:
- `check` passes exactly when every marker can be given a diagnostic of its own that satisfies it, leaving only diagnostics that you chose to tolerate. Otherwise it fails with `compare`'s report, whose `passed()` follows the same rule.
- Whatever the options, `check` only passes if there are as many errors as error markers, and an error that's reported twice has two markers that fit it.
- A report has each marker once, and each diagnostic exactly as often as it was reported. No other pairing satisfies more markers.
- No other pairing of the markers and diagnostics that are left over has more that are misplaced.
- A misplaced diagnostic has its marker's severity and fragment, and a reworded one has its severity and place.
- The report is the same whatever order the diagnostics arrive in.
- `beside_code` makes no difference to whether a check passes, or to its report, with or without configurations.

**Rewriting,** whether or not new markers go beside their code:
- A sample is refused only if its markers can't be read.
- The new sample has the same lines of code, byte for byte and in the same order, and keeps any byte order mark.
- Each line of code keeps its ending, except that the last may gain or lose one as markers come and go below it. That a CR LF stays whole where markers come, go or change is only tested.
- The diagnostics come back in the same order, with only their lines changed. One that was on a line of code is still on that line of code.
- A sample that passes is left exactly as it is, and so are its diagnostics.
- The new sample is the same whatever order the diagnostics arrive in.

Here a line's code is whatever comes before its first marker and the blanks that lead to it. It isn't proved that your language sees the same code, which takes each marker being a comment and no more. See [Limits](#limits).

**With configurations,** given the markers that apply to each:
- A call fails with a `BadSetup` exactly when the names or the runs are wrong in one of the ways above. Otherwise it fails with a `BadMarker` exactly when the markers can't be read.
- `check_runs` passes exactly when every run meets `check`'s rule. Otherwise it fails with `compare_runs`'s comparison.
- A comparison has each declared configuration, in order, and a report for just those that were run. All that's said of a report under Comparing holds for each.
- `rewrite_runs` keeps the code as `rewrite` does, and each run's diagnostics come back with their lines of code.
- A sample that passes for every run is left exactly as it is, and so are the runs.
- The comparison and the new sample are the same whatever order the runs, and their diagnostics, arrive in.

**Checked on every call,** with a panic in place of a wrong answer:
- Markers and diagnostics are paired one to one, and no pairing has more pairs. The same goes for the leftovers. This check is proved right, and the proofs about comparing rest on it. That it never has to panic is tested, against trying every pairing.
- A rewritten sample can be read, and passes against the adjusted diagnostics of every run. It's proved that `rewrite` and `rewrite_runs` return no other. That they never have to panic is tested on generated samples.
- A configuration that wasn't run expects the same in the new sample, in the same order, and a marker that named a line of code still names that line of code. It's proved that `rewrite_runs` returns no other sample, and tested that it never has to panic.

**Only tested,** with examples and generated input:
- What a marker's text means, that it reads back as it was written, and that a good one is accepted and a bad one refused. That includes the two slips in the opening text. Every one-character typo in some typical markers, and many spacings of their opening texts, are tried against the grammar above.
- Which characters a name may have, which lists are refused, and which configurations a marker applies to.
- Which characters are escaped, and that a written marker doesn't close or nest its block comment. That's tried in nine languages with many tags, and with closing texts of three symbols. See [Limits](#limits) for what's left.
- That a new marker doesn't cut a line that's continued with a backslash.
- Which leftovers are chosen as misplaced or reworded, `mismatches()`, and the report's wording.
- Which markers a rewrite keeps, what the new ones say and where they go, and that it keeps the final newline.
- That `beside_code` changes only where new markers are written, which lines they go beside, that one never stops a backslash from continuing its line, and that a script's `#!` line is left alone.
- How markers are split, joined and shared, which is tried against a slow model, and that one configuration gets the sample that `rewrite` would give.

## Speed

There's no limit on size. These times are for messages of about 50 bytes. With 250 bytes each, they're up to about three times as long.

Marking and checking a sample with 10,000 diagnostics takes about 20 ms. The time grows with the square of the number of markers that aren't satisfied, and at worst with the square of the number that name the same line, unless each message there fits many different markers. If all 10,000 name one line, checking them takes about 20 ms if their messages differ, or under half a second if they're alike or have columns. It takes two or three seconds if they differ but have the same pieces of four bytes, as long strings of two letters do. If all are stale, explaining them takes a few seconds, even if thousands have to give way to others. That needs up to a bit for each pair of a stale marker and a leftover diagnostic, or 13 MB at that size.

Ten runs of 10,000 diagnostics are marked and checked in under a second, or about two if every marker splits ten ways. Each run is compared by itself, so the slow cases above cost that much for each: ten runs take up to about half a minute if all of their markers are stale and different, or name one line. Updating a line that already has half of their markers takes about a second if the messages differ, 5 s if they're alike and 15 s if they have columns, but 40 s for those strings of two letters.
