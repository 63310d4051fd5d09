# Building Twice on Purpose

`twice` shows why identical sources can give different packages. It builds a small recipe file in
two imaginary environments, whose clock, user name and directory order differ, along with any
environment variables that the file varies. If the outputs differ, it traces them back to the
operations that first saw different values. It reads the one file that you name, and writes none.

    stet build -o tmp/twice
    tmp/twice examples/package.twice

The report ends like this:

```text
package DIFFERS, from byte 27
    Packer: nobody
  - Indexed 2024-02-29 09:00:00
  + Indexed 2025-11-03 17:45:10
    greeting.txt
    main.txt
    ...

  CAUSE: `clock` at line 19, column 20, making index
    Traced back from the output:
      package, line 11: append read "index" | sort
        "Indexed 2024-02-29 09:00:00"  vs  "Indexed 2025-11-03 17:45:10"
      index, line 19: append "Indexed {clock}"
        "Indexed 2024-02-29 09:00:00"  vs  "Indexed 2025-11-03 17:45:10"
    It saw "2024-02-29 09:00:00" in the first build, and "2025-11-03 17:45:10" in the second.

  HARMLESS: `user` at line 15, column 20, making header
    Its difference is gone after `overwrite` at line 10, column 26, making package.

  HARMLESS: `list "src"` at line 18, column 10, making index
    Its difference is gone after `sort` at line 11, column 25, making package.
```

More to try:

    tmp/twice examples/package.twice --same clock     # both builds get the same time
    tmp/twice examples/package.twice --show second    # print what one build makes
    tmp/twice examples/sorted-too-late.twice too-late in-time
    tmp/twice examples/personal-settings.twice
    tmp/twice examples/scrubbed.twice
    tmp/twice examples/build-path.twice
    tmp/twice examples/source-date-epoch.twice --set SOURCE_DATE_EPOCH=1700000000

`--same NAME` gives the second build the first one's `clock`, `user`, `listing` or environment
variable, even one that's unset. `--set NAME=VALUE` gives both builds that value, and beats `vary`
and `--same`. A name's last `--set` wins. Both take a variable's name without its `$`, and the file
has to mention it. After these options, at most 6 variables may differ.

`--ignore PREFIX` is for rows that are meant to differ, such as a signature, and may be repeated. A
row of any goal's output is *ignored* if it begins with one of the prefixes, byte for byte. The diff
leaves those rows out, traces follow the other rows, and a cause that reaches only ignored rows is
left out. Harmless lookups are listed as usual, and sizes and `from byte` still count every row.
Recipes read every row, so a checksum of an ignored one can still differ, and `--show` prints them
all. An empty prefix is an error.

Outputs are only called identical if every byte matches. So if a goal's outputs differ in nothing
but ignored rows, it's reported as it is without `--ignore`, with a last line that says so, and the
exit code is 1.

With no target, it builds the first rule that isn't a pattern. It exits with 0 if the outputs are
identical, 1 if any differ, and 2 after an error.

## Writing recipes

```text
# Optional. `vary clock "then" "now"` works the same way.
vary user "maria" "root"

# An environment variable is unset in both builds, unless a line like these gives its values.
vary $PWD "/build/one" "/tmp/two"
vary $DEBUG unset "1"

# A source file in the virtual folder.
file "src/a.txt"
  | Each line begins with a bar.

rule "package"
  for name in list "src" | before ".txt"
    append read "{name}.out"

# % matches one character or more, and `stem` is what it matched.
rule "%.out"
  text = read "src/{stem}.txt"
  if user | equals "root"
    text = text | upper
  write text
```

Rules don't declare their dependencies. `read` builds a target when it's first needed. Blocks are
indented, and `#` begins a comment. Every value is a list of lines.

| Statement | What it does |
|-|-|
| `append VALUE` | adds lines to the target |
| `write VALUE` | replaces all that the target has so far |
| `NAME = VALUE` | sets a variable. A new one lasts until its block ends |
| `if VALUE`, `else` | takes the first block if the value has any lines |
| `for NAME in VALUE` | repeats a block for each line |

| Value | What it is |
|-|-|
| `"text {VALUE}"` | a string, with the escapes `\n`, `\t`, `\"`, `\\`, `\{` and `\}` |
| `read NAME` | a source file or a target |
| `list FOLDER` | a folder's source files and `subfolders/`, unsorted. The top folder is `"."` |
| `clock`, `user` | the imaginary time and user name |
| `$NAME` | an imaginary environment variable. It has no lines if it's unset, and one blank line if it's `""`. In a string, write `{$NAME}`. A name has capitals, digits and `_`, and doesn't begin with a digit |
| `target`, `stem` | the name that's being built, and what `%` matched |
| `VALUE \| FILTER` | the value, filtered. To use a pipeline, `read` or `list` as an argument, put it in parentheses |

| Filter | What it gives |
|-|-|
| `sort`, `reverse`, `unique` | the lines in byte order, backward, or without repeats |
| `first`, `last`, `count` | one line, or how many there are |
| `upper`, `lower` | the text in that case |
| `checksum` | its CRC-32 |
| `join TEXT` | the lines as one, with the text between them |
| `keep TEXT`, `drop TEXT`, `equals TEXT` | the lines that contain the text, that don't, or that are it |
| `after PREFIX` | the rest of each line that begins with the prefix |
| `before TEXT` | each line, cut where the text first appears |
| `replace OLD NEW` | the lines, with each OLD replaced |
| `overwrite PREFIX NEW` | the lines, with NEW as the rest of any that begins with the prefix |

## How blame is decided

A *lookup* is one `clock`, `user`, `list` or `$NAME`, run for one target. Each environment variable
is a *circumstance* of its own, as the clock, the user and the listing order are. To be blamed, a
lookup has to pass two tests. Its difference must reach the output through steps that all differ
between the two builds. And it must be needed for a *repair*: `twice` runs further builds in which
some lookups get the first build's answers, to find a minimal set that makes the outputs match.
That's how a listing is cleared when it's sorted together with a timestamp, though the sorted text
still differs.

The real outputs then have the last word, since a step only erases a difference in the build that
runs it. If one build overwrites or scrubs a lookup, and the other one's output keeps its stamp or a
row that it added, it's a cause, even if the repair does without it. So is a condition that makes
just one build scrub. And a lookup that's overwritten in every build that made it is harmless, even
if the repair needs it.

A lookup may pick a target or a branch, as in `read "home/{user}/log"`. If both ways look at the
clock, say, the first build's `clock` can be a cause too, even if all it did was keep a line from
being written. And if it makes no difference which way is picked, what picked it is harmless. If the
stamp is erased, that `clock` is listed as harmless, as it would be had both builds gone its way.

Lookups can also cancel each other, as with `replace user "builder"`. Those of one kind are tried
in every combination if at most 10 are left, and in larger groups otherwise. The report says when
that happened, since a difference that was canceled inside text that still differs could then be
blamed. If a variable is among them, those of different kinds are tried together too, where the
real builds erase their rows.

A row is *scrubbed* if it goes into a `replace` differing between the builds and comes out the same,
whatever happens to other rows. It may still differ by circumstances other than its stamp's and the
scrubber's, as when it also holds the time. A lookup whose every copy is scrubbed or otherwise
erased is harmless, for each target by itself. One with a copy that the `replace` misses, or that
gets around it, is a cause, and its trace follows that copy.

A lookup that only scrubs is harmless too, whether it's written in the first argument or gets there
through a variable or another target. It's a cause if it spoils a row, or if another of its uses
leaks.

A cause's trace is the shortest way on which its difference survives. If it takes several ways, they
are followed one line of text at a time, so a line that's sorted away, overwritten or scrubbed is
passed over even if the text around it still differs. The way is then checked by further builds, and
a recipe line is passed over too if each build makes the same output with the other's value for it.
If no way can be checked, the report says so, and shows no trace. In a large recipe, the causes that
the repair does without are only followed line by line, with no such check.

Under each recipe line, the trace quotes a line of text from each build. It only considers those
that the cause changed, added or reordered, and whose difference reaches the output, and takes the
first pair that differs. A build that has none left gets `(no line)`.

Each cause costs a few more builds, so the time grows with the square of their number. A thousand
targets that each leak the time take about 4 seconds. A hundred that each leak six variables take
from under a second, with one pattern rule, to about 6, if each leak has its own line and branch.
It's slower if 100 separate rules each include the next, and each of their 600 leaks is also written
twice or through a branch. That has taken up to 35 seconds, and 50 if they're scrubbed too. A
thousand targets whose path is scrubbed take about 3 seconds, however many of them also leak it.
With `--ignore`, blame is assigned twice, which takes up to about twice as long.

## Limits

- A HARMLESS lookup can leak once a cause is fixed, so run the command again after each repair.
- Where either of two lookups would repair the build, or one only matters once another is fixed, the
  choice of CAUSE can surprise.
- A trace can quote a row that only a further build made.
- Above 10 lookups of one kind, even an overwritten one can be blamed, with the warning.
- If a single row holds both a scrubbed and a missed copy of the same circumstance, as in
  `"{dir} {dir | upper}"`, its lookups and the scrubber may all be blamed, and their traces may quote
  the scrubbed copy.
- Targets that do much work can take over a minute to report on, even just ten of them.
- A stem's length is counted in bytes, when the shortest one picks among patterns.
- If both builds make a lookup, but only the second writes it out, it's HARMLESS with no effect on its
  own, and just the condition is blamed. An example is `me = user`, and then `append me` under an `if`
  that only holds in the second build. With the builds swapped, both are causes.
- In rare recipes, a lookup is said to be gone after `drop`, `keep`, `before` or `overwrite`, though
  an output has its text or a row that it added. Here, line 7's `user` is called gone, though it adds
  one of the two `X:` rows:

  ```text
  rule "top"
    write read "log" | overwrite "X:" ""
  rule "log"
    me = user
    if me | equals "bob"
      append "X: a"
    if user | equals "alice"
      if me | equals "bob"
        append "X: b"
    else
      append "X: c"
  ```

## What's proved, and what's tested

The proofs begin after the recipe file is parsed, and end where the report and its exit code have
been worked out. The parser, the replacing of control characters and the printing are only tested.
The proofs don't rule out an error or a crash in place of a report.

No proof says that the right lookups are blamed, or that one listed as HARMLESS is harmless.

Proved, for every input:
- No recipe runs twice for one target in a run, or for a name of more than 4,096 bytes.
- `read` gives a source file, or else a finished target's contents from the record of the run, which
  notes the read for the target that asked. In that record, a target is finished after each target
  that it read, and never changes afterward. Working out which name to read is only tested.
- The report has a part for each goal. It begins with IDENTICAL exactly when every byte of the two
  builds' outputs matches, and otherwise with DIFFERS. Of the exit codes 0 and 1, it's 0 exactly when
  all of them match. That holds with `--ignore` too.
- The diff is made from exactly the rows that aren't ignored, if those differ, and otherwise from
  all the rows. That it then shows their differences, and `from byte`, are only tested.
- `--ignore` changes neither the outputs that are compared nor the order in which their targets are
  built. Taking the prefixes from the command line, and that `--show` prints ignored rows, are only
  tested.
- `sort` gives its lines in order, so it gives the same text from any order. `overwrite` gives the
  same text whatever followed the prefix, and leaves the other lines alone.
- A lookup is only blamed if the first build made it, and the two environments answer it
  differently. That its difference reaches the output is only tested.
- An environment variable that's equal in both builds is never a cause, and never listed as
  harmless. An unset one and an empty one give different answers.
- No build starts unless at most 6 variables differ once the options are applied. Counting them,
  applying the options and accepting 6 are only tested.
- Each time that blame is assigned, it takes at most one round for each lookup of the first build,
  and one more. The rounds that look for a repair and that check a trace are bounded too. That the
  builds and searches within a round come to an end is only tested.
- Nothing between reading the file and printing the report can see the real clock, user, folders or
  environment variables. The compiler checks this.

Checked on every call, with a proof that the check can't be skipped:
- A CAUSE is printed for a goal exactly when its outputs differ. If the findings ever said
  otherwise, `twice` would crash and print no report.
- A circumstance is only blamed if it changes the output, for some setting of all the others. Those
  settings are built to find out, and one that fails to build counts as a change. This doesn't say
  that the right lookup is blamed, if several ask about it. When ignored rows are left out of a
  report, the change has to be in another row.
- Giving the repair's lookups the first build's answers makes the outputs match, and doesn't if any
  one is left out. When ignored rows are left out of a report, it's the other rows that match. But
  the causes in the report may be fewer or more than the repair, so the outputs can still differ
  after every CAUSE is fixed. That the report shows every leak is only tested.

Only tested: the other filters, the rest of the interpreter and the wording of the report. So is the
rule that a difference that was sorted away or overwritten is never blamed. Generated recipes have
to get exactly the causes that a separate model expects. They stamp, sort, overwrite and scrub text,
pick targets and branches up to three deep, and name a file by several lookups together. That a
trace avoids erased lines is only tested too: a generated recipe has to get the same trace with
those lines as without them, and where its rows are equal or missing, a trace that a separate model
finds to have an effect.

What a trace quotes, and which lookups are listed as harmless, are only tested as well. Generated
headers, whose rows change, appear or move and are then overwritten or sorted, have to get the
quotes that a separate model expects. Erased stamps in a picked target, branch or loop have to get
the same report as in a recipe that has the first build's pick written in.

The rules for scrubbers and scrubbed rows are only tested, on generated logs whose rows are
scrubbed, missed, added or moved. Generated objects, whose lookups each have several copies, have to
be blamed for exactly the copies that aren't erased, and no trace may quote a scrubbed one.
Generated recipes with variables are checked against builds of every setting, and a variable that
has the user's values has to get the user's report.

What's blamed when the builds take different branches is only tested. In generated packages, each
build keeps, copies, scrubs, overwrites or throws away each part. A lookup has to be a cause if
either output keeps it, and harmless if it's overwritten wherever it's made. A generated condition,
loop or name that makes one build scrub has to be a cause.

Which causes `--ignore` leaves out, and what their traces then follow and quote, are only tested.
Generated packages, whose lookups have copies that are kept, ignored, overwritten or checksummed,
have to be blamed for exactly those that reach another row, and keep the same harmless lookups.
