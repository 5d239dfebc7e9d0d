# expected

This is a Stet package for testing a linter, a validator or a compiler. You write each complaint that you expect in a comment, called a marker, beside the line that causes it. Then you pass in that sample and the diagnostics that your tool really reported. The package pairs the two, explains what's left over, and can rewrite the markers to match.

It's proved that a check passes just when it should, and that a rewrite keeps every line of your code. What a marker's text means, and what a rewrite writes in it, is only tested. [What's proved](#whats-proved) has the details.

## Getting started

Add the package to your project with `stet add DIR tools/expected`, where DIR is this folder. This program checks a sample in which one marker is out of date, and then prints the corrected sample. To try it here, run `stet run demo/first.stet`.

```stet
import tools/expected { Columns, Diagnostic }

const sample = """
  var total = 0  //~ warning 1-3 "use let"
  //~ error@+1 "eval"
  total += 1
  eval(input)
  """

fn main() {
  // These would come from running your tool on the sample.
  diagnostics = [
    Diagnostic { severity: :error, line: 4, message: "eval runs untrusted code" },
    Diagnostic {
      severity: :warning,
      line: 1,
      columns: Columns { start: 1, end: 3 },
      message: "use let in place of var",
    },
  ]

  expected.check(sample, diagnostics) catch problem { Console.print("{problem}") }
  Console.print(expected.rewrite(sample, diagnostics).sample)
}
```
```text
failed: 1 of 2 markers satisfied
  line 3: misplaced error "eval" (marker on line 2): it was reported at line 4
var total = 0  //~ warning 1-3 "use let"
//~ error@+2 "eval"
total += 1
eval(input)
```

In a test, write `expected.check(sample, diagnostics) catch problem { panic("{problem}") }`, which prints that report. If you just let `check` fail, `stet test` prints the start of the raw record instead. demo/main.stet has a tiny linter that shows each kind of mismatch.

## Markers

    //~ [LIST] SEVERITY[@OFFSET] [COLUMNS] "FRAGMENT"

| Part | Examples | A diagnostic satisfies it if |
|-|-|-|
| List | `[strict]`, `[strict,py3.8]` | it's from one of those [configurations](#configurations). With no list, any will do |
| Severity | `hint`, `note`, `info`, `warning`, `error`, from mildest to most severe | it has that severity |
| Offset | `@+1`, `@-2` | it's that many lines below or above the marker. With no offset, it's on the marker's own line |
| Columns | `5-9`, or `5` for `5-5` | it has exactly that start and end, counted however your tool counts. With none, any will do |
| Fragment | `"unused"`, `""` | its message contains that text, in the same case. Write `\"` for a quote, `\\` for a backslash and `\x{a}` for any character by its hex code, or `\x(a)` where a brace would close the comment |

Lines are counted from 1, and end with LF or CR LF. A line can have several markers, but no code after them. Anything that opens like a marker and isn't one fails with a `BadMarker`, which has its line and the mistake. So do two slips in the opening text:
- **A near miss:** text in a line's code that differs from the opening text only in spaces or tabs, added or left out, if what follows reads as a marker as far as the fragment's opening quote. That refuses `// ~ error "a"` and `// ~ [strict] error "a"`, but not `// ~ 5 ms`, nor anything inside a real marker's fragment.
- **A marker that touches its code:** in a style with no closing text, one that comes straight after code that ends in the opening text's first character, as in `x = 1 ///~ error "a"`. A blank between the two makes it good.

Any other slip in the opening text, as in `//- error "a"`, makes an ordinary comment.

The package doesn't know the sample's language, so `//~` opens a marker even inside a string. For other comments, pass a style, as in `Options { style: Style { open: "#~" } }` or `Style { open: "<!--~", close: "-->" }`.

## Calls

| Call | What it does |
|-|-|
| `check(sample, diagnostics, options)` | Fails with a `Report`, unless every marker is satisfied and nothing is unexpected. |
| `compare(sample, diagnostics, options)` | Returns the `Report` either way. It has `passed()`, `mismatches()` and a finding for each marker, and prints as above. |
| `rewrite(sample, diagnostics, options)` | Returns the new `sample`, and the `diagnostics` with the lines that they have in it. |
| `expectations(sample, style)` | Returns what the markers expect. |

The last argument is optional. With `Options { tolerate_below: :warning }`, an unexpected diagnostic that's milder than a warning doesn't fail the check, and doesn't get a marker. An error can't be tolerated.

| Mismatch | What it means | What `rewrite` does |
|-|-|-|
| misplaced | The severity and the fragment were reported on another line, or in other columns. | Corrects the marker's offset and columns. |
| reworded | The place and the severity are right, but the message lacks the fragment. | Replaces the fragment with the message's first line. |
| missing | Nothing explains the marker. | Removes it, and its line if nothing else is there. |
| unexpected | Nothing explains the diagnostic. | Adds a marker on a new line below, or [beside the code](#markers-beside-their-code). |

Of the markers and diagnostics that are left over, as many are called misplaced as any one-to-one pairing could manage, and close pairs are preferred. Rewordings come from what remains. A change of severity is one missing and one unexpected diagnostic.

## Markers beside their code

A marker on a line of its own pushes the code below it down, which matters if your tool's messages quote line numbers. With `Options { beside_code: true }`, `rewrite` and `rewrite_runs` put a new marker at the end of its diagnostic's line instead, with no offset. Checking ignores the option.

```text
var a = 1 //~ warning 1-3 "use let"
eval(a) //~ error "eval is unsafe" //~ note "called here"
```

Each new marker comes one space after the code, or after the last marker that's there, and the line's ending follows at once. If the rewrite removes all of a line's markers, the first new one takes the gap that they had, so a change of severity is an edit in place. The markers say the same either way, and those that are already in the sample never move to another line.

**A longer line may itself draw a complaint from your tool,** so run it again afterward.

A new marker still gets a line of its own if its diagnostic's line:
- isn't in the sample, or has only markers.
- has no marker yet, and is empty or ends with a blank or a backslash. A marker there would change your code: the line would become one of markers, its blanks would become the marker's, or it would no longer be continued.
- has no marker yet, is the sample's first, and starts with `#!` after any byte order mark. A marker there would stop your script from running.
- would be misread with the marker after it. That takes an unusual style, such as `# #` after code that ends with `#`.

## Configurations

If your tool complains differently under different settings, one sample can serve them all. Declare every configuration's name, in order, and give a `Run` for each that you could run.

```stet
import tools/expected { Diagnostic, Run }

const sample = """
  var a  //~ warning "use let"
  eval(x)  //~ [strict] error "eval"
  """

fn main() {
  declared: List<Text> = ["lax", "strict", "py3.8"]

  // These would come from running your tool once for each configuration that this machine has.
  eval = Diagnostic { severity: :error, line: 2, message: "eval is unsafe" }
  use_let = Diagnostic { severity: :warning, line: 1, message: "use let here" }
  runs = [
    Run { name: "strict", diagnostics: [use_let, eval] },
    Run { name: "lax", diagnostics: [eval] },
  ]

  expected.check_runs(sample, declared, runs) catch problem { Console.print("{problem}") }
  Console.print(expected.rewrite_runs(sample, declared, runs).sample)
}
```
```text
lax: failed: 0 of 1 marker satisfied
  line 1: missing warning "use let"
  line 2: unexpected error "eval is unsafe"
strict: passed: 2 of 2 markers satisfied
py3.8: not run
var a  //~ [strict,py3.8] warning "use let"
eval(x)  //~ [lax,strict] error "eval"
```

A marker with a list applies to just those configurations, and one without applies to all. A name is one or more ASCII letters, digits, underscores or dots, and case matters. Blanks may surround the names and the brackets. A list that's empty, is malformed, repeats a name or has one that you didn't declare is a `BadMarker`, whichever configurations were run. The calls above refuse any list.

| Call | What it does |
|-|-|
| `check_runs(sample, declared, runs, options)` | Compares each run with the markers that apply to it, and fails with a `Comparison` unless they all pass. |
| `compare_runs(sample, declared, runs, options)` | Returns the `Comparison` either way. It has `passed()`, `report(name)`, which is none if that wasn't run, and `configurations` in declared order. It prints as above. |
| `rewrite_runs(sample, declared, runs, options)` | Returns the new `sample`, and the `runs`, in your order, with the lines that their diagnostics have in it. |

The runs share the options, which may be left out. Before it reads the sample, each call fails with a `BadSetup` if a declared name is bad or repeated, or if there's no run, two for one name or one for a name that isn't declared. A run with no diagnostics is still a run.

A rewrite takes these steps:
1. Each configuration wants each of its markers kept, corrected or removed, as `rewrite` would. One that wasn't run wants it kept. Where they differ, the marker splits into versions, one space apart and ordered by their first declared configuration.
2. As many unexpected diagnostics as possible join a marker of other configurations that they now satisfy, one to one. That adds their configuration to its list, and keeps your fragment. A tolerated diagnostic never joins.
3. The rest get new markers, for just the runs that reported them. Runs that need the same one share it.
4. A marker that needs no change keeps its spelling. Any other has its names in declared order, or no list if it applies to all.

## Limits

**Run your tool again after a rewrite, and read the diff.** Your tool's answer can change if it looks at comments, or if its messages quote line numbers.

**The package doesn't know your sample's language,** so a rewrite can change what the sample means.
- A new marker may land inside a string, a comment or a tag of several lines.
- Text in a string that reads as a marker may be changed or removed.
- A marker beside its code may land in a comment that ends the line, or on a line that can't have a comment.
- A marker beside its code adds a blank, which counts in some languages. In a Makefile, it becomes part of a variable's value.
- Removing a marker that comes after a backslash, on its line or alone on the next, may join two lines.

**An explanation is a guess.** The check fails either way, but a rewrite follows the guess.
- A match at any distance comes before a rewording in place, since the input can't say which happened. So a rewrite can point a marker far away when its message was only reworded.
- The choice of which markers are satisfied doesn't look ahead to the leftovers. Say `"a"` and `"ab"` both name line 1, and the tool reports "ab" there and "a" on line 2. The first marker is satisfied, so the second is missing and line 2 is unexpected. The other choice would leave one misplaced marker.

**In a few styles, a marker can end its comment early and break your code.** Most block comments are safe, because a fragment is escaped wherever it has two symbols that are neighbors in the closing text, as in `stray \x{2a}/ here`. A symbol is anything but an ASCII letter, a digit or a blank.
- If what ends your comments has no such pair, it's only escaped if it's the whole closing text, or a symbol with just a `~` or a word before it. So `~end` isn't safe, and nor is `@}` where `}` alone ends a comment.
- A marker's own punctuation is never escaped, which means its quotes, a list's brackets and the `)` of an escape. So lists don't suit a comment that the first `]` closes, and no marker suits one that a quote helps to close, such as `"#`.
- A line comment's fragment isn't escaped for `?>`, which ends such a comment in PHP.

**A marker that names no line of code may come to name one,** even for a configuration that wasn't run. If it names a line of markers that's removed, it then names the line that takes its place. If it names a number well past the end, it keeps that number, even if the sample grows that far.

## What's proved

The proofs cover every call that returns, and none of them rules out a panic. The claims are on the public calls in expected.stet and in proved.stet, and their terms are in src/rules.stet and src/rows.stet.

### Proved

**Checking.** These take the markers as they were read.
- `check` passes exactly when every marker can be given a diagnostic of its own that satisfies it, leaving only diagnostics that you chose to tolerate. Otherwise it fails with `compare`'s report, whose `passed()` follows the same rule.
- Whatever the options, `check` only passes if there are as many errors as error markers. An error that's reported twice needs two markers that fit it.
- A report has each marker once, and each diagnostic exactly as often as it was reported.
- No other pairing satisfies more markers, and no other pairing of the leftovers has more that are misplaced.
- A misplaced diagnostic has its marker's severity and fragment, and a reworded one has its severity and place.
- The order of the diagnostics makes no difference to the report, and neither does `beside_code`.

**Rewriting.** Here a line's code is whatever comes before its first marker and the blanks that lead to it. It isn't proved that your language sees the same code, for the reasons under [Limits](#limits).
- The new sample has the same lines of code, byte for byte and in the same order, and keeps any byte order mark.
- Each line of code keeps its ending, except that the last may gain or lose one as markers come and go below it.
- The diagnostics come back in the same order, with only their lines changed. One that was on a line of code is still on that line of code.
- A sample that passes is left exactly as it is, and so are its diagnostics.
- The order of the diagnostics makes no difference to the new sample.
- A sample is refused only if its markers can't be read.

**Reading.** If a sample is accepted, every byte of it is read as code or as markers, and an opening text is never taken for code. Each marker that's read is returned.

**Configurations.** These take the markers that apply to each configuration as they were read.
- `check_runs` passes exactly when every run meets `check`'s rule. Otherwise it fails with `compare_runs`'s comparison.
- A comparison has each declared configuration, in order, and a report for just those that were run. All that's said above of a report holds for each.
- `rewrite_runs` keeps the code as `rewrite` does, and each run's diagnostics come back with their lines of code. A sample that passes for every run is left exactly as it is, and so are the runs.
- The order of the runs, and of their diagnostics, makes no difference to the comparison or the new sample.
- A call fails with a `BadSetup` exactly when the names or the runs are wrong in one of the ways above. Otherwise it fails with a `BadMarker` exactly when the markers can't be read.

### Checked on every call

The package checks these answers itself, and panics in place of returning a wrong one. It's proved that no wrong answer gets past, and only tested that it never has to panic.
- Markers and diagnostics are paired one to one, and no pairing has more pairs. The same goes for the leftovers. The proofs about checking rest on this.
- A rewritten sample can be read, and passes against the adjusted diagnostics of every run.
- A configuration that wasn't run expects the same in the new sample, in the same order. Its markers that named a line of code still name that line of code.

### Only tested

The rest is tested with examples, generated samples and slow models.
- **Reading** is tested against a second copy of the grammar, with every one-character typo in some typical markers. That covers which markers are accepted, what they mean, where each one ends, and the two slips in the opening text.
- **Reports** are tested for their wording, for `mismatches()`, and for which leftovers are chosen as misplaced or reworded.
- **Rewrites** are tested for which markers they keep, what the new ones say and where they go. The tests also show that a marker reads back as it was written, that the final newline is kept, that a CR LF stays whole, and that a line that's continued with a backslash isn't cut.
- **Escapes** are tested for which characters get one, and that a marker doesn't close or nest its block comment. That's tried in nine languages with many tags, and with closing texts of three symbols.
- **`beside_code`** is tested to change only where new markers are written, and for which lines they go beside. That includes never stopping a backslash from continuing its line, and leaving a script's `#!` line alone.
- **Configurations** are tested for which names and lists are accepted, which markers apply to each, and how markers are split, joined and shared. One configuration gets the sample that `rewrite` would give.

## Speed

There's no limit on size. Marking and checking a sample with 10,000 diagnostics takes about 20 ms, and ten runs of that size take under a second.

Two things make the time grow with the square of the number of markers. One is markers that aren't satisfied. The other, at worst, is markers that name the same line, and it can grow faster still if each message there fits many different markers. Each run is compared by itself, so ten runs cost ten times as much, or up to about half a minute.

| With 10,000 diagnostics | Time |
|-|-|
| Explaining markers that are all stale, even if thousands have to give way to others | A few seconds |
| Checking one line whose messages differ | About 20 ms |
| Checking one line whose messages are alike or have columns | Under half a second |
| Checking one line whose messages differ but have the same pieces of four bytes, as long strings of two letters do | Two or three seconds |
| Updating one half-marked line for ten runs, if the messages differ | About a second |
| The same, if they're alike | 5 s |
| The same, if they have columns | 15 s |
| The same, with those strings of two letters | 40 s |

These times are for messages of about 50 bytes. With 250 bytes each, they're up to about three times as long. Explaining needs up to a bit for each pair of a stale marker and a leftover diagnostic, which is 13 MB at this size.
