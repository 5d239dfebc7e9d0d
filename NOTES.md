# Notes

## Open questions about the spec
- **What does a marker look like?** The spec gives its parts and no syntax. README.md has the one that was chosen.
- **May anything unexpected pass?** The spec only says that an error may not. By default nothing does, and a caller can choose to tolerate the milder severities.
- **Is a change of severity a rewording?** It's taken not to be, so it shows as one missing and one unexpected diagnostic.
- **Does a column range have to be exact?** It's taken to: a range that overlaps the marker's, or lies inside it, is misplaced.

## Rules that must always hold
1. One diagnostic never satisfies two markers, and one marker never excuses two diagnostics.
2. As many markers are satisfied as any pairing could satisfy.
3. The order in which my tool reports its diagnostics makes no difference.
4. An error that I didn't expect always fails the check, and so does a marker that nothing satisfies.
5. A marker with a typo in it is refused, and never skipped.
6. Rewriting changes only the markers, and never my code.
7. The rewritten sample passes against the same diagnostics, once their lines are adjusted.
