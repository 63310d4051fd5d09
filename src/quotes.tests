import ./book
import ./build
import ./cases { judge_with }
import ./trace { Key, Trace }
import ./trial { Trial }

// What the first cause's trace quotes under the line that's marked with a comment.
fn quoted(recipes: [Str]) -> Text {
  report = judge_with("file \"src/a\"\nfile \"src/b\"\nfile \"src/c\"", recipes).text()
  at = report.lines().find_where(line => line.ends_with("# here")) else panic("it isn't traced")
  report.lines()[at + 1].trim()
}

// The same, for a line that passes on all of a header, which is filtered later.
fn passed_on(filters: Str, header: [Str]) -> Text {
  quoted([
    `rule "out"`,
    "  write read \"notes\" {filters}",
    `rule "notes"`,
    `  append read "header" # here`,
    `rule "header"`,
    "  " + header.join("\n  "),
  ])
}

test "a changed row is quoted for both builds, though a filter only keeps one" {
  expect passed_on("| sort | first", [`append "b"`, `append user`]) == `"alice"  vs  "bob"`
  expect quoted([
    `rule "out"`,
    `  settings = read "{user}/settings" # here`,
    `  if settings | keep "debug=on"`,
    `    append "Debug"`,
    "file \"alice/settings\"\n  | name=Al\n  | debug=on",
    "file \"bob/settings\"\n  | name=Bo\n  | debug=off",
  ]) == `"debug=on"  vs  "debug=off"`
}

test "an added row isn't quoted against the erased one that's in its place" {
  expect quoted([
    `rule "out"`,
    "  write read \"notes\" | {each(`overwrite "By " ""`, `drop "By "`)}",
    `rule "notes"`,
    `  append read "{user}/info" # here`,
    "file \"alice/info\"\n  | Extra\n  | By alice",
    "file \"bob/info\"\n  | By bob",
  ]) == `"Extra"  vs  (no line)`
}

test "of a listing, only the rows that are kept are quoted" {
  listing: List<Str> = each([`append list "src"`], [`for name in list "src"`, `  append name`])
  expect passed_on("| last", listing) == `"c"  vs  "a"`
  expect passed_on(`| drop "a"`, listing) == `"b"  vs  "c"`
  expect passed_on(`| drop "a" | first`, listing) == `"b"  vs  "c"`
}

test "a count only depends on the rows that were added" {
  expect passed_on("| count", [
    `me = user`,
    `append "By {me | upper | lower}"`,
    `append me | equals "bob"`,
  ]) == `(no line)  vs  "bob"`
}

test "a row that only moves is quoted against no line, and not the erased row that it passes" {
  expect passed_on(`| overwrite "By " ""`, [
    `me = user`,
    `if me | equals "alice"`,
    `  append "x"`,
    `append "By {me}"`,
    `if me | equals "bob"`,
    `  append "x"`,
  ]) == `"x"  vs  (no line)`
}

test "a row that's erased with another lookup's help isn't quoted" {
  filters = each(`| overwrite "By {user}" "" | replace user "x"`, `| replace "By {user}" "By x"`)
  expect passed_on(filters, [`me = user`, `append "By {me}\nPath {me | upper}"`])
    == `"Path ALICE"  vs  "Path BOB"`
}

test "rows that only one build goes on to use aren't quoted if it erases them" {
  expect quoted([
    `rule "out"`,
    `  index = read "index" # here`,
    `  if index | keep "Main: a"`,
    `    append index | overwrite "Last: " "" | sort`,
    `rule "index"`,
    `  names = list "src"`,
    `  append names`,
    `  append "Last: {names | last}"`,
    `  append "Main: {names | first}"`,
  ]) == `"Main: a"  vs  "Main: c"`
}

test "of several rows that are overwritten alike, only the extra one is quoted" {
  expect passed_on(`| overwrite "By " ""`, [
    `if user | equals "alice"`,
    `  append "By one\nBy two\nBy all"`,
    `else`,
    `  append "By other\nBy all"`,
  ]) == `"By two"  vs  (no line)`
}

test "the extra one of several overwritten rows is still found when they're sorted" {
  expect quoted([
    `rule "out"`,
    `  write read "notes" | overwrite "By " "" | sort`,
    `rule "notes"`,
    `  append read "header" # here`,
    `rule "header"`,
    `  names = list "src"`,
    `  rows = "By {names | last}\nBy {names | first}\nBy all"`,
    `  append rows | drop "By a"`,
    `  append rows | keep "all"`,
    `  if names | first | equals "a"`,
    `    write rows`,
    `  append "By {names | last}"`,
  ]).ends_with("  vs  (no line)")
}

// What one target of a chain does with the text of the next.
table Handling | code: Str {
  plain        | `text`
  headed       | `"m\nalice\n{text}"`
  sorted       | `text | sort`
  reversed     | `text | reverse`
  loud         | `text | upper`
  joined       | `text | join "+"`
  summed       | `text | checksum`
  kept         | `text | keep "l"`
  overwritten  | `text | overwrite "a" "0"`
  replaced     | `"a\nm" | replace "m" text`
}

type Handlings = List<(Handling, Bool)> where it.size <= 5

test "the quick way quotes the same rows as the search does" (handlings: Handlings) {
  values = each(`"alice" "bob"`, `unset "bob"`, `"" unset`)
  var text = "vary $A {values}\nrule \"0\"\n  append $A\n"
  for at, (handling, adds_row) in handlings {
    text.add("rule \"{at + 1}\"\n  text = read \"{at}\"\n  append {handling.code}\n")
    if adds_row { text.add("  append \"bob\"\n") }
  }

  (recipes, goal) = (book.parse(text), "{handlings.size}")
  trial = Trial(
    Trace(build.traced_with_operands(recipes, :first, goal)),
    Trace(build.traced_with_operands(recipes, :second, goal)),
  )
  both = trial.both
  cause = both.origins.keys()[0]
  route = both.route(cause)
  if route.is_empty() { return }

  quick = cut_down_one_row(route, both) else {
    expect not handlings.all(((handling, _)) => handling is :plain | :sorted | :reversed)
    return
  }

  nothing = Set<Key>()
  expect quick == cut_down(route, Sides(trial), cause, Erased { actual: both, steps: nothing })
}

test "a row that a filter drops or overwrites in one build is left to the search" {
  value =
    each(`user | keep "l"`, `"{user | checksum}\nalice" | sort | join "+" | overwrite "a" "0"`)
  recipes = book.parse("rule \"out\"\n  append {value}")
  both = divergence.Divergence(
    build.traced(recipes, :first, "out"),
    build.traced(recipes, :second, "out"),
  )
  expect cut_down_one_row(both.route(both.origins.keys()[0]), both) is none
}
