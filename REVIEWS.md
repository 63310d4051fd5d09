# Reviews

## 2027-01-09, at 27d60de

I ran the 39 given cases, about 50 recipes written by hand, and 70,000 generated ones, with and
without `--ignore`. The generated reports were checked against further builds in which a lookup was
replaced by one build's answer, and against stamps known to be erased. Only a sample of the reports
that this flagged was read. I also tried CRLF, a byte order mark, bad UTF-8, empty values, odd
prefixes, a link, a pipe, a full disk, and 20 shapes of recipe with 400 sources, 9 of them with 1,000.

I saw no crash, no wrong verdict or `from byte`, and no bug in `--ignore`. All three bugs are in
blame, and need no option.

### Bug 1: the condition that turns a scrub on is called harmless

```text
vary $RELEASE unset "1"
rule "package"
  if $RELEASE
    append read "log" | replace user "builder"
  else
    append read "log"
rule "log"
  append "Built by {user}"
```

**Right:** `$RELEASE` is a CAUSE. It's why the outputs are `Built by alice` and `Built by builder`.
NOTES.md calls a condition harmless if changing it alone leaves the output the same, however the
circumstances are set, and this one changes the output in every setting.

**Seen:** the only CAUSE is `user` at line 8, and the report ends, with no warning:

```text
  HARMLESS: `$RELEASE` at line 3, column 6, making package
    Its difference is gone after the rule at line 2, column 1, making package.
```

A class that follows it and tries `--same user` gets the very same diff, now blamed on `$RELEASE`.
`--set RELEASE=1` alone makes the outputs identical. With `vary $RELEASE "1" unset`, both are rightly
causes. The bug also shows with `text = text | replace $PWD "."` under an `if` that has no `else`.

### Bug 2: an overwritten stamp is blamed, if `unique` comes before the `overwrite`

```text
rule "package"
  write read "log" | unique | overwrite "By: " "nobody"
rule "log"
  append "By: {user}"
  if user | equals "alice"
    append "By: {user}"
  else
    append "Extra"
```

**Right:** the only CAUSE is `user` at line 5, and `user` at line 4 is HARMLESS, by SPEC.md's last
rule. Each output has exactly one `By: nobody`, and they differ only in `Extra`. Writing
`"By: alice"` at line 4 leaves the diff as it is.

**Seen:** `user` at line 4 is the first CAUSE, with no warning. Its trace quotes
`(no line)  vs  "By: nobody"`, though both outputs have that row, and then the overwritten
`"By: alice"  vs  "By: bob"`, against rule 7. Without `unique`, it's HARMLESS.

### Bug 3: a row that `write` threw away is blamed, if it came from another target

```text
vary $DEBUG unset "1"
rule "package"
  append read "symbols"
  if user | equals "bob"
    write "Stub"
rule "symbols"
  if $DEBUG
    append "Debug symbols"
```

**Right:** the only CAUSE is `user`, and `$DEBUG` is HARMLESS, overwritten by `write`. Only the second
build makes `Debug symbols`, and it overwrites that row, so neither output has it. The program gives
this answer when the `if $DEBUG` block is written in place of line 3.

**Seen:** `$DEBUG` is the first CAUSE, and its trace quotes `(no line)  vs  "Debug symbols"` under
line 3, against SPEC.md's last rule and rule 7. This is the mildest of the three, since `$DEBUG` does
leak once `--same user` is given.

### Known gaps, for the owner to decide

- **Only ignored rows differ.** `append "Sig {clock}"` with `--ignore Sig` shows the row, blames it
  and exits with 1. So a class that has repaired every other leak sees the signature come back, and
  never gets exit code 0. This is the open question in NOTES.md.
- **More than 10 lookups.** Take ten lines of `append "By {user}"` and one `append "Home {user}"`,
  read through `unique | overwrite "By " "x"`. All eleven are causes, with the warning. With nine
  such lines, only `Home` is. SPEC.md says that an overwritten difference is never blamed.
- **Either of two would repair it.** With `vary $A "" "x"`, `vary $B "y" "x"` and
  `append "{$A}" | equals $B`, `$A` is HARMLESS and "gone after `equals`". But the row that differs is
  its value, and NOTES.md says that it would be reported as having no effect on its own.
- **Traces quote rows that neither build made.** `append "By: {user}"` under `if user | equals "bob"`
  can be quoted as `"By: alice"`. NOTES.md allows it, but a learner will look for that row in vain.
- **Time.** A thousand targets that each run `append "{stem} {list "src" | sort | checksum} {clock}"`
  on a folder of a thousand files take 87 seconds, though `--show first` takes 0.05. With 400, it's
  about 6 seconds. README.md's figures are for targets that do much less.

## 2027-01-09, at f2953c9

The code is the same as above, so I looked elsewhere: loops over unsorted listings, subfolders,
several goals, lookups in a filter's arguments, values with no lines or several, and copies that
only one build makes. I ran about 50 recipes by hand, timed about 40 large ones, and ran over
500,000 generated ones. Of those, 300,000 were only checked for crashes, missing traces and equal
quotes. The rest were checked against tagged stamps, against builds with a lookup's answer written
in, or by adding an unrelated leak or an unused variable. I read only the shortest reports that this
flagged.

I saw no crash, and one new bug.

### Bug 4: a missed copy is called harmless if only the second build has it

```text
vary $PWD "/one" "/two"
vary $DEBUG unset "1"
rule "package"
  append read "log" | replace $PWD "."
  if $DEBUG
    append read "log"
rule "log"
  append "Source {$PWD}"
```

**Right:** `$PWD` at line 8 is a CAUSE, along with `$DEBUG`. Its copy gets around the `replace`, and
is the one row that differs. Rule 10 says that such a copy is never called harmless for having a
scrubbed twin. NOTES.md adds that it "keeps its lookup a cause if it's in either real build, even if
holding what adds its row would repair the build too". Another line there blames "just what added" a
row that only the second build has, but I take that to be about rows that the `replace` changes.

**Seen:** the only CAUSE is `$DEBUG`. The report shows the path in its diff, and then says, with no
warning, that it's gone:

```text
    Source .
  + Source /two
```

```text
  HARMLESS: `$PWD` at line 8, column 19, making log
    Its difference is gone after `replace` at line 4, column 23, making package.
```

A class that follows it and tries `--set DEBUG=1` gets a mismatch that's blamed on that very lookup.
With `vary $DEBUG "1" unset`, both are rightly causes. The bug also shows if the copy goes through
the `replace` and is missed: drop lines 5 and 6, and let `log` set `dir = $PWD`, append
`"Source {dir}"`, and append `"Id {dir | upper}"` under `if $DEBUG`.

### More gaps, for the owner to decide

- **Ten sources can take far longer than eleven.** A package reads ten objects from one pattern
  rule. Each appends `clock`, `user` and six differing variables, and then runs `append "op {l}"`
  for each line of a 1,000-line source. The report takes 87 seconds, though `--show first` takes
  0.003. With just `clock` and `user`, it takes 22. With eleven sources, those take 1 and 0.4
  seconds, and give the warning. README.md says that up to 10 lookups are tried in every
  combination, but its times don't cover that.
- **A stamp that only the first build overwrites is HARMLESS, though the diff shows it.** Take
  `date = clock`, then `date = $SOURCE_DATE_EPOCH` under `if $SOURCE_DATE_EPOCH`, and append the
  date. With `vary $SOURCE_DATE_EPOCH "1700000000" unset`, the second output has the time, but
  `clock` is said to be "overwritten by the assignment". With the two values swapped, it's a CAUSE.
  The rule on repairs allows this, but the lesson then depends on which build comes first.
- **An argument that neither build used can be blamed.** With `vary $OLD "carol" "alice"` and
  `append user | replace $OLD user`, the `replace` finds nothing in either build. The second `user`
  is still a CAUSE, quoted as `"alice"  vs  (no line)`, and with `--ignore alice` it has no trace.
  It would leak once the first `user` is repaired.

## Since these reviews

Bugs 1 to 4 are fixed, and so is the stamp that only the first build overwrites. The owner kept the
other gaps, which README.md gives as limits.
