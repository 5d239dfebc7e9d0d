# Notes

## Open questions about the spec
- **Should the choice of satisfied markers help to explain the rest?** It doesn't, since the leftovers are only looked at once the satisfied are paired. Say `"a"` and `"ab"` both name line 1, and the tool reports "ab" there and "a" on line 2. The first marker is satisfied, so the second is missing and line 2 is unexpected, where the other choice would leave one misplaced marker. The check fails either way.

## Rules that must always hold
1. One diagnostic never satisfies two markers, and one marker never excuses two diagnostics.
2. As many markers are satisfied as any pairing could satisfy.
3. The order in which my tool reports its diagnostics makes no difference.
4. An error that I didn't expect always fails the check, and so does a marker that nothing satisfies.
5. A marker with a typo after its opening text, or with one of README.md's two slips in it, is refused and never skipped.
6. Rewriting changes only the markers, and never my code.
7. The rewritten sample passes against the same diagnostics, once their lines are adjusted.
8. As many leftover markers are called misplaced as any pairing could manage, whatever order the diagnostics arrive in.
9. A rewrite never returns a sample that would be refused.

## Other rules
- To choose what's misplaced, the closest marker and diagnostic go together first. Equal columns settle a tie, and then the earlier marker and the earlier diagnostic.
- Markers that are left out then take turns to make room, starting with the one that's closest to a diagnostic with its severity and fragment. Each moves as few other markers as it can, and only if they all get another diagnostic. Where that leaves a choice, it takes the closest diagnostic, and so in turn does each marker that gives way.
- A diagnostic that could be tolerated is still used to explain a marker that isn't satisfied.
- A diagnostic or an offset may name a line that isn't in the sample, such as 0. A rewrite moves the line after the last along with the end of the sample, and leaves any other such number alone.
- Columns are only compared, so a range may end before it starts, as one that spans lines does.
- A rewrite never moves a marker that it keeps. One that needs no change keeps its exact spelling, and a misplaced one that had no columns gets none.
- The blanks around a marker belong to it, and are removed with it.
- A new marker has its line's indentation, and the diagnostic's columns if it has any. It goes below the markers already under that line, and below the rest of a line that's continued with a backslash, even if blanks follow the backslash. If the sample ends before such a line does, the marker goes above it.
- A diagnostic on a line that a rewrite removes moves to the line that takes its place.
- A rewrite keeps the sample's line endings, its byte order mark, and its final newline or the lack of one. New lines end as the first line does, but code that ends with a CR of its own gets CR LF, so that its CR isn't read as part of the ending.
- A sample's last line has no ending. So if a rewrite removes that line, and the one above is empty, the sample now ends with a newline.
- In a block comment, a written fragment has escapes wherever it could close or nest the comment. A `~` or a word at the start of the closing text is taken for a tag, and the rest for the language's own delimiter.
- A style's opening text can't be empty. Neither delimiter can have blanks at its ends, hold a newline or start with a byte order mark. Building such a `Style` is the caller's bug, and panics.
