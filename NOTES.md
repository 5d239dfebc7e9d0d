# Notes

## Open questions about the spec
None.

## Rules that must always hold
With configurations, these hold for each run.

1. One diagnostic never satisfies two markers, and one marker never excuses two diagnostics.
2. As many markers are satisfied as any pairing could satisfy. Of those that are left over, as many are called misplaced as any pairing could manage.
3. The order of my tool's diagnostics, and of the runs, makes no difference.
4. An error that I didn't expect always fails the check, and so does a marker that nothing satisfies.
5. A marker with a typo after its opening text, or with one of README.md's two slips in it, is refused and never skipped.
6. Rewriting changes only the markers, and never my code. Whatever my tool's message says, a written marker stays one comment, apart from the limits that README.md names.
7. A rewritten sample is never refused, and passes against the same diagnostics once their lines are adjusted.
8. A rewrite never changes what a configuration that wasn't run expects, or of which line of code.
9. A sample that passes for every run given is left exactly as it is.
10. `beside_code` changes only where new markers are written, and never which markers there are, what they say or what a check finds.

## Other rules

### Reading
- A style's opening text can't be empty. Neither delimiter can have blanks at its ends, hold a newline or start with a byte order mark. Building such a `Style` is the caller's bug, and panics.
- An offset can be up to 2^56. In a marker that applies to only some configurations, the limit is on the line that it names instead, which has to be within 2^57 of 0.
- Columns are only compared, so a range may end before it starts, as one that spans lines does.
- A near miss's list only has to be one or more names between brackets, with commas between them. They needn't be declared or differ, and the calls without configurations refuse it as a near miss too.
- Of several mistakes in the configurations and runs, the one that's named is the first among the declared names, or else that of the run whose name sorts first.

### Reports
- To choose what's misplaced, the closest marker and diagnostic go together first. Equal columns settle a tie, and then the earlier marker and the earlier diagnostic.
- Markers that are left out then take turns to make room, starting with the one that's closest to a diagnostic with its severity and fragment. Each moves as few other markers as it can, and only if they all get another diagnostic. Where that leaves a choice, it takes the closest diagnostic, and so in turn does each marker that gives way.
- A diagnostic that could be tolerated is still used to explain a marker that isn't satisfied.
- A report's counts have commas between the thousands, and its line numbers have none.

### Rewriting
- A marker that needs no change keeps its exact spelling, even if it lacks an escape. A misplaced one that had no columns gets none.
- The blanks around a marker belong to it, and are removed with it.
- A new marker has the diagnostic's columns if it has any. New markers are in order of line, columns, severity from the most severe, and message.
- A new marker on a line of its own has the indentation of the line that it's about. It goes below the lines of markers under that line, as far as the first with no marker that pointed up before the rewrite. It also goes below the rest of a line that's continued with a backslash, even if blanks follow the backslash. If the sample ends before such a line does, the marker goes above it.
- With `beside_code`, a line's new markers all go beside it, or none do. Blanks after the last marker that stays there are dropped.
- A diagnostic or an offset may name a line that isn't in the sample, such as 0. A rewrite moves the line after the last along with the end of the sample, and leaves any other such number alone. A diagnostic on a line that's removed moves to the line that takes its place.
- A rewrite keeps the final newline or the lack of one. But a sample's last line has no ending, so if that line is removed and the one above is empty, the sample now ends with a newline.
- New lines end as the first line does, but code that ends with a CR of its own gets CR LF, so that its CR isn't read as part of the ending.
- A character is written by its code, as in `\x{2a}`:
  - in markers, reports and the names that a `BadSetup` quotes, if it's a control character, a line or paragraph separator, a direction mark, U+FEFF, U+FFFE or U+FFFF.
  - in a block comment's fragment, if it would begin a text that's avoided, even with the backslash of an escape as that text's second character. Those texts are README.md's pairs of symbols, and the start of each delimiter. The closing text's start is its first two characters after any `~` or word that it begins with, or the one if that's all there is, and the opening text's is as long. If nothing follows the `~` or the word, it counts as the start itself. If any of these texts begins with `}`, escapes have parentheses.

### Rewriting with configurations
- To decide what's shared or joined, lines are compared as they were before the rewrite. A split marker's versions are put in order before anything joins them.
- To settle which markers a run's unexpected diagnostics join, the markers take turns in the order in which they're written. Each takes the first free diagnostic that satisfies it, by columns and then by message. If none is free, as few earlier markers as possible switch to others to make room, and none of them is left without.
- Two runs need the same new marker if it would be written the same, even if their messages differ after the first line. Its place among the new markers is that of the first of its diagnostics.
