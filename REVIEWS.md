# Reviews

## 2027-01-07, at 5825c2a

### What I tried
All of it went through a separate program that adds the package as a user would.
- About 120,000 generated samples, against a model in Python, each with `beside_code` on and off and with its input reversed. They had 15 styles, up to three configurations, mixed line endings, byte order marks, odd messages and lines outside the sample. There was no panic, wrong verdict, lost code or changed expectation, and the option only changed where markers went.
- Styles for real languages, with gcc as the judge for C. README.md's examples, and the limits that it and NOTES.md name.
- 10,000 diagnostics that were stale, tied, on one line or long; 500,000 lines; and 200 configurations. The slowest call took 10 s, for 10,000 stale markers with messages of 2 KB. With messages of 250 bytes, 10,000 on one line took 4 s, where README.md says about one.

### Bug: with some closing texts, a rewrite breaks the sample's code
- **Input.** The sample is `int a;` with an LF, the style is `/*@` with `@*/`, and line 1 has the error `stray */ here`. Call `rewrite`.
- **Right answer.** A marker that's all one comment, such as `/*@ error@-1 "stray \x{2a}/ here" @*/`. That's how the fragment is written in the style `/*~` with `~*/`. NOTES.md says that a fragment has escapes wherever it could close the comment, and rule 6 says that a rewrite never changes my code.
- **What it did.** It added `/*@ error@-1 "stray */ here" @*/`, with no warning. The comment ends inside the quotes, so `here" @*/` is now C code. gcc refuses the new sample.
- The same happens with `beside_code`, with `rewrite_runs` and to a reworded marker. It also happens with the closing texts `**/`, `!*/`, `!-->` and Jinja's `-#}`, and with Lua's usual `--]]`. There, in the style `--[[~`, the warning `t[k[1]] may be nil` is written as `--[[~ warning@-1 "t[k[1]] may be nil" --]]`, which ends at the first `]]`.
- NOTES.md does say that only a `~` or a word is taken for a tag. But these styles are accepted, and neither it nor README.md warned that they'd break a sample.

### For the owner to decide
These are named gaps that could hurt a user. The limits that a ticket has already settled are left out.
1. **Should `beside_code` still push code down, without saying so?** This is NOTES.md's open question. The lines are `a` with a space after it, `var x` and `var x`. Line 1 has a "trailing space" warning, and line 3 has "already declared on line 2". The warning's marker gets its own line, so the declaration moves to line 3 and the sample fails its next run, which is what the ticket set out to stop. A warning on an empty line does the same.
2. **Should a marker go beside a line that it changes?** With `beside_code` and the style `#~`, `#!/bin/sh` becomes `#!/bin/sh #~ warning "use bash"`, which gives the shell an argument. By default the marker goes below.
3. **Should a rewrite delete text in a string that looks like a marker?** If a string of several lines holds another sample, with the line `x //~ error "a"`, a rewrite with no diagnostics leaves just `x`.
4. **Should a line comment's fragment be escaped too?** The package doesn't know the language, so it writes `//~ error@-1 "omit the closing ?> tag"` as it is. In PHP, `?>` ends that comment. README.md's limits don't name this one.
