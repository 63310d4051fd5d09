# Notes

## Rules that must always hold
README.md gives the limits on rules 4, 5 and 6.

1. Each target is built at most once in a run, and is finished only after everything that it reads.
   Each experiment for blame is a run of its own.
2. Two outputs are called identical when every byte matches, and only then.
3. Outputs that differ always get a cause, and identical ones never do. If only a lookup that would
   be harmless can be blamed, such as a scrubber, this rule wins, and it's a cause instead.
4. A difference that was sorted away, overwritten or scrubbed in every build that made it is never
   blamed.
5. A trace never goes through a line whose difference was erased in one of those ways, and never
   quotes such a difference.
6. A difference is never said to be scrubbed or overwritten while either output still has a copy of
   it.
7. A circumstance is never blamed if changing it can't change the output, however all the others are
   set. A variable that's equal in both builds isn't listed as harmless either.
8. The real clock, user, folders and environment variables never affect a result.
9. `--ignore` never changes what a build makes, or in what order. A difference in a row that isn't
   ignored is never hidden.

## Other rules

### Building
- A source file wins over any rule, and an exact rule over a pattern. Among patterns the shortest
  stem wins, and then the first in the file. No name may be declared twice.
- A name has one spelling: it has no empty part, no `.` or `..`, and no newline. It has at most
  4,096 bytes.
- A cycle is an error, and so is a chain of more than 200 targets that wait for each other. Blocks
  and values each nest at most 32 deep.
- A build that fails in only one environment is an error, which names that build and the line, and
  isn't traced.
- The clock stands still during a build.
- The first build lists a folder in the order of declaration, and the second in reverse. Built
  targets are never listed, and listing a folder that has no source files is an error, except ".".
- A value goes into a string or an argument without its last newline, so there an unset variable is
  the same as an empty one. `""` is one blank line.

### Options and printing
- If `vary` is given twice for one circumstance, the later line wins. `--same` overrides it, even if
  the first build's variable is unset, and a name's last `--set` overrides both.
- `--set` only takes environment variables, and values in UTF-8: any other byte becomes a
  private-use character.
- A file mentions an environment variable in any rule, even one that isn't run, or by `vary`. One
  that's in a comment, a source file or a string's plain text doesn't count.
- The limit of 6 differing variables counts those that aren't used, and holds with `--show` too.
- The report replaces control characters, apart from tabs. `--show` prints the exact bytes.

### Causes and harmless lookups
- If either of two lookups would repair the build alone, only one is blamed. The other is reported
  as having no effect on its own, or as gone after the step that takes both.
- If a mixture matches by coincidence, so that the experiments single out nothing, every lookup
  whose difference reaches the output is blamed.
- A setting in which the build fails counts as a change to the output. But a lookup that can't be
  changed alone, as when two together name a file, is harmless if its own rows are erased. The
  report may then just say that it has no effect on its own.
- A variable is harmless if another kind of lookup cancels it, as `replace user "x"` does `$HOME`,
  or if a sort swaps its row with another variable's.
- Any filter, such as `sort` or `drop`, only erases a difference in the build that runs it. If both
  builds make a lookup, and the other one's output keeps its stamp or a row that it added, it's a
  cause, even if another cause would repair the build alone. Its trace follows the copy that's left.
- A lookup that neither output keeps is harmless if the second build overwrites it, even if a repair
  needs it. But a stamp is a cause if it makes `unique` leave more rows in one output than in the
  other, even if they're then overwritten.
- Above 10 lookups of one circumstance, they're tried in larger groups, so one that's canceled
  inside text that still differs can be blamed.
- The warning on more than 10 lookups counts those that the repair needs, those that only the second
  output keeps, and the conditions that turn a scrub on. So a scrubbed lookup counts if its
  `replace` also scrubs one that leaks. Those that `--ignore` leaves out of the report don't.

### When the builds go different ways
- An operation that only one of the builds ran is never a cause, unless it has a *counterpart* in
  the other. What decided to run it is. A counterpart is the same operation, run for another target
  or folder, or else one that asks about the same circumstance and that no setting runs along with
  it. The report names the first build's, which can be a cause just for keeping a row from being
  written.
- Such an operation that isn't a cause is listed as harmless if a counterpart got another answer,
  and it would be harmless had both builds gone the first one's way. It gets the reason that it
  would have then. It would be harmless if changing it alone has no effect on the first build, or if
  it isn't blamed once the conditions, names and loops that lead to it have the first build's
  values. Otherwise it's left out, as it is if it has no counterpart. It's also left out if the
  first build erases it, but the second one's output keeps that operation from another target.
- A name or a condition is harmless if changing it alone leaves the output the same, however the
  circumstances are set. What it picked is then blamed as if both builds had picked that. If a
  variable differs and over 10 lookups of one kind matter, these are only changed alone in some
  settings, and all together in the rest.

### Scrubbing
- A row is scrubbed whatever happens to other rows, and even if it still differs by circumstances
  other than its stamp's and its scrubber's, as when it also holds the time. If it takes two
  `replace` steps, the second scrubs it.
- A lookup whose every copy is scrubbed or otherwise erased is harmless, for each target by itself.
  It's said to be gone after the last `replace` that scrubs a copy, even if the row is overwritten
  later. A copy that the `replace` misses, or that gets around it, makes it a cause if either real
  build has that copy, and its trace follows that one.
- A scrubber may be any lookup, even a `list`, that's written in the first argument of a `replace`,
  or gets there through a variable or another target. It's harmless if every row that the `replace`
  changes comes out the same in both builds, as it does if it changes none. Those rows are compared
  for each target, over all the rounds of a loop, wherever they've moved to. If only the first build
  ran the `replace`, they're compared as if both builds had gone its way.
- A scrubber is a cause if another of its uses leaks, or if it spoils a row, even one that a later,
  harmless `replace` could have evened out.
- A row that only the first build has isn't scrubbed, so its stamp and scrubber may be blamed along
  with what added it. If only the second has it, and the `replace` takes the stamp out, just what
  added it is.
- A condition, a name or a loop that makes just one build scrub a row, or drop it by a lookup's
  text, is a cause, and so is the stamp that the other build keeps.

### Traces
- A trace shows the way with the fewest operations, among those whose difference reaches the output.
  Of several that are as short, it's the one that comes first, looking back from the output.
- Differences are followed by whole rows, so an erased row is passed over even if the text around it
  still differs. If two ways meet in one row, and a filter such as `before` then cuts one of them
  off, the trace may show either.
- Further builds check the way, and a recipe line is passed over if each build makes the same output
  with the other's value for it. If two lines can stand in for each other, so that neither has an
  effect alone, the trace shows one. If no way can be checked, the report says so, and shows none.
- The values in a trace come from two experiments that isolate its cause, so other lookups, and
  lines that have no effect, may show the same build's value on both sides.
- The lookups that only the second output keeps share one experiment for their traces, if tracing
  each by itself would take over 2,000 steps in all. So do the conditions that turn a scrub on.
  Those traces aren't checked by further builds, and a quoted row may show several of the causes.
- Under each line, a trace takes the rows that its cause changed, added or reordered, and whose
  difference reaches the output, and quotes the first pair that differs. A row that has only shifted
  to make room for another doesn't count.
- A changed row is quoted for both builds, even if a filter then keeps only one build's. If the
  cause only moves a row past others, it's quoted against `(no line)`, for the build that has it
  earlier.

### Ignored rows
- A PREFIX is matched byte for byte, against the rows of every goal. A row doesn't include its
  newline, so a PREFIX that has one matches nothing. It may begin with a dash, and needn't be UTF-8.
  An empty one is an error, with `--show` too.
- Recipes read every row, so a checksum of an ignored one can still differ. `--show` prints every
  row, and sizes and `from byte` count them all. Traces follow the other rows, but harmless lookups
  are listed for the whole output.
- Each build's row is ignored or not by its own text. If only one of a pair is, the other counts as
  an added row, and the goal's own line quotes it against `(no line)`.
- A name or a condition that only makes a difference to ignored rows is left out too. What it picked
  is then blamed as if both builds had picked that, so `--ignore` can bring a new cause to light.
- A cause stays if it has a trace to another row, even if another cause would repair that row alone,
  as when its value is in a row that the other adds.
