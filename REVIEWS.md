# Reviews

## 2027-01-07, at 5825c2a

### What I tried
All of it went through a separate program that adds the package as a user would.
- About 120,000 generated samples, against a model in Python, each with `beside_code` on and off and with its input reversed. They had 15 styles, up to three configurations, mixed line endings, byte order marks, odd messages and lines outside the sample. There was no panic, wrong verdict, lost code or changed expectation, and the option only changed where markers went.
- Styles for real languages, with gcc as the judge for C. README.md's examples, and the limits that it and NOTES.md name.
- 10,000 diagnostics that were stale, tied, on one line or long; 500,000 lines; and 200 configurations. The slowest call took 10 s, for 10,000 stale markers with messages of 2 KB. With messages of 250 bytes, 10,000 on one line took 4 s, where README.md says about one.

### Bug: with some closing texts, a rewrite breaks the sample's code
- **Input.** The sample is `int a;` with an LF, the style is `/*@` with `@*/`, and line 1 has the error `stray */ here`. Call `rewrite`.
- **Right answer.** A marker that's all one comment, such as `/*@ error@-1 "stray \x{2a}/ here" @*/`. That's how the fragment is written in the style `/*~` with `~*/`. NOTES.md says that a fragment has escapes wherever it could close the comment, and rule 6 says that a rewrite never changes my code.
- **What it did.** It added `/*@ error@-1 "stray */ here" @*/`, with no warning. The comment ends inside the quotes, so `here" @*/` is now C code. gcc refuses the new sample.
- The same happens with `beside_code`, with `rewrite_runs` and to a reworded marker. It also happens with the closing texts `**/`, `!*/`, `!-->` and Jinja's `-#}`, and with Lua's usual `--]]`. There, in the style `--[[~`, the warning `t[k[1]] may be nil` is written as `--[[~ warning@-1 "t[k[1]] may be nil" --]]`, which ends at the first `]]`.
- NOTES.md does say that only a `~` or a word is taken for a tag. But these styles are accepted, and neither it nor README.md warned that they'd break a sample.

### For the owner to decide
These are named gaps that could hurt a user. The limits that a ticket has already settled are left out.
1. **Should `beside_code` still push code down, without saying so?** This is NOTES.md's open question. The lines are `a` with a space after it, `var x` and `var x`. Line 1 has a "trailing space" warning, and line 3 has "already declared on line 2". The warning's marker gets its own line, so the declaration moves to line 3 and the sample fails its next run, which is what the ticket set out to stop. A warning on an empty line does the same.
2. **Should a marker go beside a line that it changes?** With `beside_code` and the style `#~`, `#!/bin/sh` becomes `#!/bin/sh #~ warning "use bash"`, which gives the shell an argument. By default the marker goes below.
3. **Should a rewrite delete text in a string that looks like a marker?** If a string of several lines holds another sample, with the line `x //~ error "a"`, a rewrite with no diagnostics leaves just `x`.
4. **Should a line comment's fragment be escaped too?** The package doesn't know the language, so it writes `//~ error@-1 "omit the closing ?> tag"` as it is. In PHP, `?>` ends that comment. README.md's limits don't name this one.

## 2027-01-07, second review, at da43349

### What I tried
The code hasn't changed since the review above, so its bug is still open. I looked where it didn't, again through a separate program that adds the package.
- 150,000 marker lines with one to three typos, in eight styles, against README.md's grammar. 60,000 stale samples against NOTES.md's rules for which markers are misplaced, ties included. There was no difference.
- 15,000 samples that were each rewritten six times, for one or two of three configurations at a time. After each rewrite, every configuration still passed with its latest diagnostics.
- Every Unicode character in a message, with the new sample given to C, Go, Rust, Java, Python, Perl, bash and an XML parser. Only Go and XML refused it (question 2).
- Ten runs against a sample that's partly marked, where new markers go among old ones, and 10,000 diagnostics inside a caller's own `stet test`.

### Bug 1: updating a half-marked sample for ten runs takes two minutes
- **Input.** `c0` to `c9` are declared, and all are run. The sample is `code` with an LF. Each run has errors on line 1, with no columns, that say `variable 'v0' is not defined in configuration c3` and so on, with the variable's number counting up and the run's own name. Call `rewrite_runs` with the first 5,000 of each run. Then call it on the new sample with 10,000 for each run, which are those 5,000 and 5,000 more.
- **Right answer.** About half a minute at most. README.md gives that for ten runs of 10,000 diagnostics, even if they all name one line, and the ticket for configurations asked for seconds.
- **What it did.** The second call took 116 s, and 98 s on another try. `compare_runs` takes 11 s on the same input, and marking all 10,000 in the unmarked sample takes 25 s, so having half of the markers already makes it four times slower.
- It takes a crowded line, such as a minified file's, and a tool that gives no columns. With columns it took 15 s, and with 2,000 diagnostics for each run, 3 s.

### Bug 2, minor: a new marker can go above those already under its line
- **Input.** The four lines are `a`, `//~ error@+2 "x"`, `//~ error@-2 "y"` and `b`. Line 1 has the errors "y" and "new", and line 4 has the error "x". Call `rewrite`.
- **Right answer.** Both markers stay as they are, and `//~ error@-3 "new"` comes below them. NOTES.md says that a new marker "goes below the markers already under that line".
- **What it did.** It put `//~ error@-1 "new"` straight under `a`, and so changed the satisfied marker for "y" to `@-3`. The new sample passes, so the harm is a needless change in the diff.
- It also goes above a marker whose offset was forgotten. With the lines `a`, `//~ error "y"` and `b`, and the same two errors on line 1, "new" gets `@-1` and "y" gets `@-2`.

### For the owner to decide
1. **Should README.md's limits name a tag of several lines?** In the style `<!--~` with `-->`, the lines are `<img` and `  src="a"/>`, and line 1 has a warning. The new marker lands inside the tag, with or without `beside_code`, and the XML is no longer well formed. Such tags are common, and the limits only name strings and comments for a marker on its own line.
2. **Should a byte order mark in a message be escaped?** Control characters and direction marks are, but U+FEFF is written as it is, and can't be seen in the marker. A Go file may start with one, so a tool may quote it. After a rewrite for the warning "file starts with " and that character, `go build` fails with "illegal byte order mark".
3. **Should `beside_code` be used where a blank before a comment counts?** In a Makefile, with the style `#~`, `D = out` becomes `D = out #~ warning "short name"`. Make keeps the space, so `$(D)/x` silently changes from `out/x` to `out /x`. The limits only warn of a line that can't have a comment.
