// Puts the results of two builds into words.
import diff
import printf
import unicode
import ./build { BuildError, Run }
import ./compare
import ./environment { Environment, Environments }
import ./ignoring { Ignored }
import ./lines

pub const unset = "(unset)"

pub fn environments(both: Environments) -> Text {
  Environments { first, second, mentioned } = both
  var rows: List<List<Text>> = [
    ["", "first build", "second build"],
    ["clock", first.clock, second.clock],
    ["user", first.user, second.user],
    ["listing", listing_order(first), listing_order(second)],
  ]
  for name in mentioned.keys().sorted() {
    rows.push([
      "${name}",
      first.variables.get(name) else unset,
      second.variables.get(name) else unset,
    ])
  }

  unicode.format_table(rows, [])
}

fn listing_order(environment: Environment) -> Str {
  if environment.lists_backward { "reversed" } else { "as declared" }
}

pub fn build_order(first: Run, second: Run) -> Text {
  "The first build made:  {names(first.built)}\nThe second build made: {names(second.built)}\n"
}

fn names(targets: [Text]) -> Text {
  if targets.is_empty() { "nothing" } else { targets.join(", ") }
}

pub fn prefixes(ignored: Ignored) -> Text {
  ignored.prefixes
    .map(prefix => "Ignoring rows that begin with {quoted(prefix.utf8_lossy())}\n")
    .join("")
}

pub const only_ignored_rows_differ =
  "\n  Only ignored rows differ, so they're reported after all.\n"

pub spec fn says_identical(text: [u8], goal: [u8]) -> Bool {
  text.starts_with(goal + " is IDENTICAL (")
}

pub spec fn says_differs(text: [u8], goal: [u8]) -> Bool { text.starts_with(goal + " DIFFERS, ") }

pub fn comparison(goal: Str, first: Str, second: Str, ignored: Ignored) -> Text {
  claim says_identical(result, goal) == (first == second)
  claim says_differs(result, goal) == (first != second)

  // The diff is of the other rows if they differ, and otherwise of them all.
  claim if ignored.leaves_mismatch(first, second) {
    result.ends_with(changes(ignored.other_rows(first), ignored.other_rows(second)))
  } else {
    first == second or result.ends_with(changes(first, second))
  }

  (ones, others) = (ignored.other_rows(first), ignored.other_rows(second))
  if compare.outputs(ones, others) is :different(offset) {
    return mismatch(goal, ignored.whole_offset(first, offset), ones, others)
  }

  match compare.outputs(first, second) {
    :identical => "{goal} is IDENTICAL ({first.size.with_noun("byte", "bytes")})\n"
    :different(offset) => mismatch(goal, offset, first, second)
  }
}

fn mismatch(goal: Str, offset: Size, first: Str, second: Str) -> Text {
  "{goal} DIFFERS, from byte {offset + 1}\n{changes(first, second)}"
}

fn changes(first: Str, second: Str) -> Text {
  var text = ""
  for row in diff.lines(first, second, 2) {
    line = row.text.utf8() else panic("text is split at its newlines")
    text.add(if row.kind is :collapsed { "    ...\n" } else { "  {row.kind.mark()} {line}" })
  }

  text
}

pub fn build_error(error: BuildError) -> Text {
  problem = match error.problem {
    :bad_name(name) => "{quoted(name)} isn't a name such as \"a.txt\" or \"src/a.txt\""
    :long_name => "a target's name is longer than {build.max_name_bytes} bytes"
    :no_such_file(name) => "there's no file {quoted(name)}, and no rule for it"
    :no_such_folder(name) => "there's no folder {quoted(name)}"
    :cycle(targets) => "a target needs itself: {targets.join(" -> ")}"
    :endless_chain => "more than {build.max_chain} targets are waiting, each for the next"
  }

  site = error.site else return problem
  "line {site.place.line}, making {site.target}: {problem}"
}

// Writes text as a recipe would.
pub fn quoted(text: Str) -> Text {
  escaped = text.replace(`\`, `\\`).replace(`"`, `\"`).replace("\n", `\n`).replace("\t", `\t`)
  "\"{escaped}\""
}

// A recipe file may be someone else's, so its text mustn't control the terminal.
pub fn printable(text: Str) -> Text {
  var safe = ""
  for line in lines.split(text) {
    safe.add(line.split('\t').map(part => printf.replace_control_chars(part)).join("\t") + "\n")
  }

  safe
}

expect printable("a\tb\u{1b}[2J\n") == "a\tb\u{fffd}[2J\n"
