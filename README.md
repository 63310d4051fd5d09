# Building Twice on Purpose

`twice` is a command for teaching reproducible builds. It shows why identical sources can give
different packages. You write a small recipe file, and it builds that in two imaginary environments,
whose clock, user name and directory order differ, as do any environment variables that you vary. If
the outputs differ, it traces them back to the operations that first saw different values. It reads
the one file that you name, and writes none.

## Running it

From this folder, build the command and run it on an example:

    stet build -o tmp/twice
    tmp/twice examples/package.twice

The report ends like this:

```text
package DIFFERS, from byte 27
    Packer: nobody
  - Indexed 2024-02-29 09:00:00
  + Indexed 2025-11-03 17:45:10
    greeting.txt
    main.txt
    ...

  CAUSE: `clock` at line 19, column 20, making index
    Traced back from the output:
      package, line 11: append read "index" | sort
        "Indexed 2024-02-29 09:00:00"  vs  "Indexed 2025-11-03 17:45:10"
      index, line 19: append "Indexed {clock}"
        "Indexed 2024-02-29 09:00:00"  vs  "Indexed 2025-11-03 17:45:10"
    It saw "2024-02-29 09:00:00" in the first build, and "2025-11-03 17:45:10" in the second.

  HARMLESS: `user` at line 15, column 20, making header
    Its difference is gone after `overwrite` at line 10, column 26, making package.

  HARMLESS: `list "src"` at line 18, column 10, making index
    Its difference is gone after `sort` at line 11, column 25, making package.
```

You can name the targets to build after the file. Otherwise it builds the first rule that isn't a
pattern. It exits with 0 if the outputs are identical, 1 if any differ, and 2 after an error. Each
file in examples/ is a short lesson, and these commands show the options:

    tmp/twice examples/sorted-too-late.twice too-late in-time
    tmp/twice examples/package.twice --show second
    tmp/twice examples/package.twice --same clock
    tmp/twice examples/source-date-epoch.twice --set SOURCE_DATE_EPOCH=1700000000
    tmp/twice examples/build-path.twice --ignore "Source: "

- `--show first` or `--show second` prints what that build makes, in place of a report.
- `--same NAME` gives the second build the first one's `clock`, `user`, `listing` or environment
  variable, and `--set NAME=VALUE` gives both builds that value of a variable. Write a variable's
  name without its `$`. The file has to mention it.
- `--ignore PREFIX` is for lines of output that are meant to differ, such as a signature, and may be
  repeated. The report leaves out the lines that begin with it, and the causes that only reach
  those. If nothing else differs, they're reported after all, and the exit code is still 1.

## Writing recipes

```text
# Optional. `vary clock "then" "now"` works the same way.
vary user "maria" "root"

# An environment variable is unset in both builds, unless a line like these gives its values.
vary $PWD "/build/one" "/tmp/two"
vary $DEBUG unset "1"

# A source file in the virtual folder.
file "src/a.txt"
  | Each line begins with a bar.

rule "package"
  for name in list "src" | before ".txt"
    append read "{name}.out"

# % matches one character or more, and `stem` is what it matched.
rule "%.out"
  text = read "src/{stem}.txt"
  if user | equals "root"
    text = text | upper
  write text
```

Rules don't declare their dependencies. `read` builds a target when it's first needed. Blocks are
indented, and `#` begins a comment. Every value is a list of lines.

| Statement | What it does |
|-|-|
| `append VALUE` | adds lines to the target |
| `write VALUE` | replaces all that the target has so far |
| `NAME = VALUE` | sets a variable. A new one lasts until its block ends |
| `if VALUE`, `else` | takes the first block if the value has any lines |
| `for NAME in VALUE` | repeats a block for each line |

| Value | What it is |
|-|-|
| `"text {VALUE}"` | a string, with the escapes `\n`, `\t`, `\"`, `\\`, `\{` and `\}` |
| `read NAME` | a source file or a target |
| `list FOLDER` | a folder's source files and `subfolders/`, unsorted. The top folder is `"."` |
| `clock`, `user` | the imaginary time and user name |
| `$NAME` | an imaginary environment variable. It has no lines if it's unset, and one blank line if it's `""`. In a string, write `{$NAME}`. A name has capitals, digits and `_`, and doesn't begin with a digit |
| `target`, `stem` | the name that's being built, and what `%` matched |
| `VALUE \| FILTER` | the value, filtered. To use a pipeline, `read` or `list` as an argument, put it in parentheses |

| Filter | What it gives |
|-|-|
| `sort`, `reverse`, `unique` | the lines in byte order, backward, or without repeats |
| `first`, `last`, `count` | one line, or how many there are |
| `upper`, `lower` | the text in that case |
| `checksum` | its CRC-32 |
| `join TEXT` | the lines as one, with the text between them |
| `keep TEXT`, `drop TEXT`, `equals TEXT` | the lines that contain the text, that don't, or that are it |
| `after PREFIX` | the rest of each line that begins with the prefix |
| `before TEXT` | each line, cut where the text first appears |
| `replace OLD NEW` | the lines, with each OLD replaced |
| `overwrite PREFIX NEW` | the lines, with NEW as the rest of any that begins with the prefix |

## Reading a report

These words help in explaining a report:

- A *lookup* is one `clock`, `user`, `list` or `$NAME` in a recipe, run for one target. What it asks
  about is its *circumstance*, and each environment variable is a circumstance of its own.
- A *row* is a line of the text that's being built, and not a line of the recipe.
- A *stamp* is a lookup's answer that has been written into a row, as in `append "By {user}"`.
- A *copy* is one appearance of a stamp. A stamp has several if it's written or read more than once.
- A row is *scrubbed* if it goes into a `replace` differing between the builds and comes out the
  same, as with `replace user "builder"`. The lookup that says what to look for is the *scrubber*.

A CAUSE is a lookup whose difference reaches the output. It may be a stamp, or it may pick a branch
or a target. `twice` finds the causes by further builds, in which some lookups get the first build's
answers. A *repair* is a set of those that makes the outputs match, with none to spare.

A HARMLESS lookup got different answers too, but its difference was sorted away, overwritten,
scrubbed or never used, and the report says where it ended. A lookup that only scrubs is harmless,
unless it spoils a row by making it differ. A step only erases a difference in the build that runs
it, and one copy that gets around it is enough to make a lookup a cause.

Read a cause's trace from the top, which is the output, down to the lookup. Under each recipe line,
it quotes a row from the first build and one from the second, or `(no line)` if a build has none.

Lookups can cancel each other, so up to 10 of one circumstance are tried in every combination. The
report warns you if more than that mattered. NOTES.md has the finer rules.

## Limits

- A HARMLESS lookup can leak once a cause is fixed, so run the command again after each repair.
- Where either of two lookups would repair the build, or one only matters once another is fixed, the
  choice of CAUSE can surprise.
- A trace can quote a row that only a further build made.
- Above 10 lookups of one circumstance, even an overwritten one can be blamed, with the warning.
- If a single row holds both a scrubbed and a missed copy of the same circumstance, as in
  `"{dir} {dir | upper}"`, its lookups and the scrubber may all be blamed, and their traces may
  quote the scrubbed copy.
- At most 6 environment variables may differ, once the options are applied.
- The time grows with the square of the number of causes, and `--ignore` can double it. A thousand
  targets that each leak the time take about 4 seconds, and 600 tangled leaks can take 50 seconds.
  Targets that do much work can take over a minute to report on, even just ten of them.
- A stem's length is counted in bytes, when the shortest one picks among patterns.
- If the first build makes no use of a lookup, and only the second writes it out, it's HARMLESS with
  no effect on its own, and just the condition is blamed. An example is `me = user`, and then
  `append me` under an `if` that only holds in the second build. With the builds swapped, both are
  causes.
- In rare recipes, a lookup is said to be gone after `drop`, `keep`, `before` or `overwrite`, though
  an output has its text or a row that it added. Here, line 7's `user` is called gone, though it
  adds one of the two `X:` rows:

  ```text
  rule "top"
    write read "log" | overwrite "X:" ""
  rule "log"
    me = user
    if me | equals "bob"
      append "X: a"
    if user | equals "alice"
      if me | equals "bob"
        append "X: b"
    else
      append "X: c"
  ```

## What's proved, and what's tested

The proofs begin after the recipe file is parsed, and end before the report is printed. They don't
rule out an error or a crash in place of a report. These rules are proved for every input:

- No recipe runs twice for one target in a build, or for a name of more than 4,096 bytes.
- `read` gives a source file or a finished target. A target is finished after every target that it
  read, and never changes afterward.
- Each target that you ask for is called IDENTICAL exactly when every byte of its two outputs
  matches, and otherwise DIFFERS. A report's exit code is 0 exactly when all of them match.
- `--ignore` changes neither the outputs that are compared nor the order of the builds. The diff is
  made from exactly the rows that aren't ignored if those differ, and otherwise from all the rows.
- `sort` gives the same text from any order, and `overwrite` gives the same text whatever followed
  the prefix.
- A lookup is only blamed if the first build made it. It's only blamed or called harmless if the two
  environments answer it differently, as they do for an unset variable and an empty one.
- No build starts if more than 6 variables are counted as differing.
- The rounds that assign blame, look for a repair and check a trace are limited in number.
- The builds and the report can't see the real clock, user, folders or environment variables. The
  compiler checks this.

These rules are checked on every call, with a proof that the check can't be skipped:

- A target gets a CAUSE exactly when its outputs differ. Otherwise `twice` would crash, and print no
  report.
- A circumstance is only blamed if it changes the output, or makes the build fail, for some setting
  of the others.
- The repair makes the outputs match, and needs each of its lookups. The causes may be fewer or more
  than the repair, so the outputs can still differ after every CAUSE is fixed.

When a report leaves out ignored rows, the last two are about the other rows.

Everything else is only tested. That includes which lookups are causes and which are harmless, and
so the rule that an erased difference is never blamed. It also includes where a trace goes and what
it quotes, which causes `--ignore` leaves out, and that each round comes to an end. The parser,
the options, the other filters, the rest of the interpreter, and the report's diff and wording are
only tested too.

The tests in src/reports/ check whole reports. Those in src/rules/ generate recipes, and most check
them against a separate model. test/run.sh runs the built command on very large recipes.

## Changing the program

Start with src/findings.stet, which gathers what a report says. It takes the causes from
src/blame.stet, which has every stage of blame in order. src/route_choice.stet picks their traces,
and src/harmless.stet lists the harmless lookups. To check a change, run `stet prove --thorough` and
then `stet test --thorough --scripts`.
