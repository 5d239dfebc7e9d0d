# Notes

## Open questions about the spec
None.

## Rules that must always hold
1. One diagnostic never satisfies two markers, and one marker never excuses two diagnostics.
2. As many markers are satisfied as any pairing could satisfy.
3. The order in which my tool reports its diagnostics makes no difference.
4. An error that I didn't expect always fails the check, and so does a marker that nothing satisfies.
5. A marker with a typo after its opening text, or with one of README.md's two slips in it, is refused and never skipped.
6. Rewriting changes only the markers, and never my code.
7. The rewritten sample passes against the same diagnostics, once their lines are adjusted.
8. As many leftover markers are called misplaced as any pairing could manage, whatever order the diagnostics arrive in.
9. A rewrite never returns a sample that would be refused.
10. With configurations, the rules above hold for each run, and the order of the runs makes no difference.
11. A rewrite never changes what a configuration that wasn't run expects, or of which line of code.
12. A sample that passes for every run given is left exactly as it is.
13. `beside_code` changes only where new markers are written. The new sample has the same markers either way, with the same severities, columns, fragments and configurations, and checking ignores it.
14. Whatever my tool's message says, a written marker stays one comment, apart from the limits that README.md names.

## Other rules
- To choose what's misplaced, the closest marker and diagnostic go together first. Equal columns settle a tie, and then the earlier marker and the earlier diagnostic.
- Markers that are left out then take turns to make room, starting with the one that's closest to a diagnostic with its severity and fragment. Each moves as few other markers as it can, and only if they all get another diagnostic. Where that leaves a choice, it takes the closest diagnostic, and so in turn does each marker that gives way.
- A diagnostic that could be tolerated is still used to explain a marker that isn't satisfied.
- A report's counts have commas between the thousands, and its line numbers have none.
- A diagnostic or an offset may name a line that isn't in the sample, such as 0. A rewrite moves the line after the last along with the end of the sample, and leaves any other such number alone.
- Columns are only compared, so a range may end before it starts, as one that spans lines does.
- A rewrite never moves a marker that it keeps. One that needs no change keeps its exact spelling, even if it would now be written with more escapes, and a misplaced one that had no columns gets none.
- The blanks around a marker belong to it, and are removed with it.
- A new marker has the diagnostic's columns if it has any. If it gets a line of its own, it has the indentation of the line that it's about. It goes below the lines of markers under its line, as far as the first with no marker that pointed up before the rewrite. It also goes below the rest of a line that's continued with a backslash, even if blanks follow the backslash. If the sample ends before such a line does, the marker goes above it.
- With `beside_code`, a line's new markers all go beside it, or none do. Blanks after the last marker that stays there are dropped. A backslash that already has a marker after it continues nothing, so new markers do go beside it.
- A diagnostic on a line that a rewrite removes moves to the line that takes its place.
- A rewrite keeps the sample's line endings, its byte order mark, and its final newline or the lack of one. New lines end as the first line does, but code that ends with a CR of its own gets CR LF, so that its CR isn't read as part of the ending.
- A sample's last line has no ending. So if a rewrite removes that line, and the one above is empty, the sample now ends with a newline.
- Control characters, line and paragraph separators, direction marks, U+FEFF, U+FFFE and U+FFFF are written as escapes, in markers, in reports and in the names that a `BadSetup` quotes.
- In a block comment, wherever two symbols that are neighbors in the closing text would be neighbors in a written fragment, the first is escaped, even if the second is the backslash of an escape. A symbol is anything but an ASCII letter, a digit or a blank.
- The start of either delimiter is broken up in the same way. That's the first two characters of the closing text, after any `~` or word that it starts with, or the one if that's all there is, and as many of the opening text. If any of these, or a pair of symbols, starts with `}`, escapes have parentheses.
- A style's opening text can't be empty. Neither delimiter can have blanks at its ends, hold a newline or start with a byte order mark. Building such a `Style` is the caller's bug, and panics.
- A near miss's list only has to be one or more names between brackets, with commas between them. They needn't be declared or differ, and the calls without configurations refuse it as a near miss too.
- An offset can be up to 2^56. In a marker that applies to only some configurations, the limit is on the line that it names instead, which has to be within 2^57 of 0.
- Of several mistakes in the configurations and runs, the one that's named is the first among the declared names, or else that of the run whose name sorts first.
- To settle which markers a run's unexpected diagnostics join, the markers take turns in the order in which they're written. Each takes the first free diagnostic that satisfies it, by columns and then by message. If none is free, as few earlier markers as possible switch to others to make room, and none of them is left without.
- A split marker's versions are put in order before anything joins them.
- To decide what's shared or joined, lines are compared as they were before the rewrite.
- Two runs need the same new marker if it would be written the same, even if their messages differ after the first line. New markers are in order of line, columns, severity from the most severe, and message, and a shared one goes by the first of its diagnostics.
