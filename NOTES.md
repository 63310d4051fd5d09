# Notes

## Open questions about the spec
- **Is a lookup a cause if the first build makes no use of it, and only the second writes it out?**
  Take `me = user`, and then `append me` under an `if` that only holds in the second build. Nothing
  erases it, so it's HARMLESS with "no effect on its own", and just the condition is blamed. With the
  builds swapped, both are causes.

## Rules that must always hold
1. Each target is built at most once in a run. Each experiment for blame is a run of its own.
2. A target is finished only after everything that it reads.
3. Two outputs are called identical when every byte matches, and only then.
4. A difference that sorting, overwriting or scrubbing erased is never blamed for the mismatch.
5. Outputs that differ always get a cause, and identical ones never do.
6. A circumstance is never blamed if changing it can't change the output, however all the others are
   set. The circumstances are the clock, the user, the listing order and each environment variable.
7. A trace never goes through a line whose difference was sorted away, overwritten or scrubbed, and
   never quotes such a difference. README.md gives the limit on this and rule 4 for a row that's
   only partly scrubbed.
8. The environments are imaginary. The real clock, user, folders and environment variables never
   affect a result.
9. An environment variable that's equal in both builds is never a CAUSE or HARMLESS.
10. A copy that a scrub missed is never called harmless for having a scrubbed twin.
11. A difference in a row that isn't ignored is never hidden.
12. `--ignore` never changes what a build makes, or the order in which it does so.
13. Without `--ignore`, no row is left out of a report, and no time is spent on ignoring.
14. A difference is never said to be scrubbed or overwritten while either output still has it.
15. A difference that was overwritten in every build that made it is never blamed, within README.md's
    limits.

## Other rules
- The causes come from a set that repairs the build. If either of two operations would repair it
  alone, only one is blamed, and the other is reported as having no effect on its own, or as gone
  after the step that takes both.
- Above 10 lookups of one kind, not every combination is tried, and the report warns of that. Each
  environment variable is a kind of its own. Scrubbed lookups count, if their `replace` also scrubs
  one that leaks. Those that `--ignore` leaves out of the report don't.
- A variable can be canceled by another kind of lookup, as `$HOME` is by `replace user "x"`, or by a
  variable whose row a sort swaps with its own. It's then harmless too.
- A lookup that's written in the first argument of a `replace` is harmless if every row that the
  `replace` changes comes out the same in both builds, as it does if it changes none. That goes for
  `list` too.
- Those rows are compared for each target, over all the rounds of a loop, wherever they've moved to.
  If only the first build ran the `replace`, they're compared as if both builds had gone its way.
- If nothing but scrubbers and scrubbed lookups could be blamed for a mismatch, rule 5 wins, and
  they are.
- A harmless lookup with a scrubbed copy is said to be gone after that `replace`, even if its other
  copies are erased in other ways, or the row is overwritten later. Of several, the last is named.
- A row that takes two `replace` steps to come out the same is scrubbed by the second.
- A missed copy keeps its lookup a cause if it's in either real build, even if holding what adds its
  row would repair the build too.
- A row that only the first build has isn't scrubbed, so its stamp and scrubber may be blamed along
  with what added it. If only the second has it, and the `replace` takes the stamp out, just what
  added it is. If the stamp is left, that's a missed copy.
- A step only erases a difference in the build that runs it. That goes for every filter, such as
  `sort` or `drop`. If both builds make a lookup, and the other one's output keeps its stamp or a row
  that it added, it's a cause, even if another cause would repair the build alone. Its trace follows
  the copy that's left.
- Such causes count toward the warning, as do conditions that turn a scrub on. If tracing each by
  itself would take over 2,000 steps in all, their traces share one experiment. Those aren't checked
  by further builds, and a quoted row may show several of the causes.
- A lookup that neither output keeps is harmless if the second build overwrites it, even if it would
  leak once a cause is fixed. But a stamp is a cause if it makes `unique` leave more rows in one
  output than in the other, even if they're then overwritten.
- A condition, a name or a loop that makes just one build scrub a row, or drop it by a lookup's
  text, is a cause, and so is the stamp that the other build keeps.
- A `replace` that spoils a row is blamed even if a later, harmless one could have evened it out.
- The virtual folder is never a real one, and nothing is written to disk.
- A build that fails in only one environment is an error, which names that build and the line, and
  isn't traced.
- The clock stands still during a build.
- The first build lists a folder in the order of declaration, and the second in reverse. Built
  targets are never listed, and listing a folder that has no source files is an error, except ".".
- A source file wins over any rule, and an exact rule over a pattern. Among patterns the shortest
  stem wins, and then the first in the file. No name may be declared twice.
- A name has one spelling: it has no empty part, no `.` or `..`, and no newline.
- A value goes into a string or an argument without its last newline. `""` is one blank line.
- An operation that only one of the builds ran is never a cause, unless it has a counterpart in the
  other. What decided to run it is. A counterpart is the same operation, run for another target or
  folder, or else one that asks about the same circumstance and that no setting runs along with it.
  The report names the first build's.
- Such an operation that isn't a cause is listed as harmless if a counterpart got another answer,
  and it would be harmless had both builds gone the first one's way. It gets the reason that it
  would have then. It would be harmless if changing it alone has no effect on the first build, or if
  it isn't blamed once the conditions, names and loops that lead to it have the first build's
  values. Otherwise it's left out, as it is if it has no counterpart. It's also left out if the
  first build erases it, but the second one's output keeps that operation from another target.
- A name or a condition is harmless if changing it alone leaves the output the same, however the
  circumstances are set. What it picked is then blamed as if both builds had picked that.
- If a variable differs and over 10 lookups of one kind matter, such names and conditions are only
  changed alone in some settings, and all together in the rest.
- A setting in which the build fails counts as a change to the output. But a lookup that can't be
  changed alone, as when two together name a file, is harmless if its own rows are erased. The
  report may then just say that it has no effect on its own.
- If a mixture matches by coincidence, so that the experiments single out nothing, every lookup
  whose difference reaches the output is blamed.
- A trace shows the way with the fewest operations, among those whose difference reaches the output.
  Of several that are as short, it's the one that comes first, looking back from the output.
- If no trace for a cause can be checked to avoid erased lines, the report says so, and shows none.
- Under each line, a trace takes the rows that its cause changed, added or reordered, and whose
  difference reaches the output, and quotes the first pair that differs. A build that has none left
  gets `(no line)`. A row that has only shifted to make room for another doesn't count.
- A changed row is quoted for both builds, even if a filter then keeps only one build's. If the
  cause only moves a row past others, it's quoted against `(no line)`, for the build that has it
  earlier.
- Differences are followed by whole rows. If two ways meet in one row, and a filter such as `before`
  then cuts one of them off, the trace may show either.
- If two lines can stand in for each other, so that neither has an effect alone, the trace shows
  one.
- The values on a cause's route come from two experiments that isolate it, so other lookups, and
  lines that have no effect, may show the same build's value on both sides.
- A cycle is an error, and so is a chain of more than 200 targets that wait for each other. Blocks
  and values each nest at most 32 deep. These limits protect the stack.
- A target's name has at most 4,096 bytes, so a chain whose names keep doubling is an error too.
- If `vary` is given twice for one circumstance, the later line wins. `--same` overrides it, and
  `--set` overrides both. `--set` only takes environment variables, and values in UTF-8: any other
  byte becomes a private-use character.
- A file mentions an environment variable in any rule, even one that isn't run, or by `vary`. One
  that's in a comment, a source file or a string's plain text doesn't count.
- At most 6 environment variables may differ, used or not, and with `--show` too.
- In a string or an argument, an unset environment variable is the same as an empty one.
- A row doesn't include its newline, so a PREFIX that has one matches nothing. A PREFIX may begin
  with a dash, and needn't be UTF-8. An empty one is an error with `--show` too.
- Each build's row is ignored or not by its own text. If only one of a pair is, the other counts as
  an added row, and the goal's own line quotes it against `(no line)`.
- A name or a condition that only makes a difference to ignored rows is left out too. What it picked
  is then blamed as if both builds had picked that, so `--ignore` can bring a new cause to light.
- A cause stays under `--ignore` if it has a trace to another row, even if another cause would
  repair that row alone, as when its value is in a row that the other adds.
- If the rows that aren't ignored can only be blamed on a lookup that's harmless for the whole
  output, rule 5 wins, and it's a cause in place of being listed as harmless.
- The report replaces control characters, apart from tabs. `--show` prints the exact bytes.
