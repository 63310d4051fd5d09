import ./book

fn findings(recipes: Str) -> Findings {
  investigate(book.parse("file \"b\"\nfile \"a\"\n" + recipes), "out")
}

test "each difference is followed by itself" {
  found = findings("""
    rule "out"
      append list "."
      append clock
      append "\{list "."}\\n\{user}" | sort | drop "o" | drop "l"
    """)
  expect found.causes.map(cause => cause.route.last()?.second else "")
    == ["a\nb\n2024-02-29 09:00:00\na\nb\n", "b\na\n2025-11-03 17:45:10\na\nb\n"]
  expect found.harmless.map(each => each.ending) is [
    :evened_out(Pair { action: :filter(:sort), .. }),
    :evened_out(Pair { action: :filter(:drop), .. }),
  ]
}

test "a scrubbed name ends at the scrubber, and the route of the leak avoids it" {
  found = findings("""
    rule "out"
      me = user
      append "\{user} \{clock}" | replace me "x"
      append "signed \{me}" | upper | lower
    """)
  expect found.harmless.map(each => each.ending)
    is [:evened_out(Pair { action: :filter(:replace), .. })]
  expect found.causes[0].route.map(pair => pair.key.site.place.line) == [4, 4, 6, 6, 6, 6, 3]
}

test "an operation in a pattern rule is explained once" {
  found = findings("""
    rule "out"
      for name in list "." | sort
        append read "\{name}.o"
    rule "%.o"
      append clock
    """)
  [cause] = found.causes else panic("expected one cause")
  expect cause.lookup.site.target == "a.o" and cause.others.map(each => each.site.target) == ["b.o"]
}

// The lines of the causes. The first line of these recipes is line 1.
fn cause_lines(recipes: [Str]) -> List<Int> {
  findings(recipes.join("\n")).causes.map(cause => cause.lookup.site.place.line - 2)
}

test "an operation with no counterpart in the other build is put down to what picked it" {
  expect cause_lines([
    `rule "out"`,
    `  append read "{user}.log"`,
    `rule "%.log"`,
    `  if stem | equals "alice"`,
    `    append clock`,
    `  append clock`,
  ]) == [2, 6]

  expect cause_lines([
    `rule "out"`,
    `  if user | equals "alice"`,
    `    append clock`,
    `  if list "." | first | equals "a"`,
    `    append "at {clock}"`,
  ]) == [2, 4]
}

test "the first build's operation is blamed where the second uses a variable" {
  expect cause_lines([
    `rule "out"`,
    `  now = clock`,
    `  if user | equals "alice"`,
    `    append clock`,
    `  else`,
    `    append now`,
  ]) == [4]
}

test "two conditions that are idle together are cleared, though the user leaks elsewhere" {
  expect cause_lines([
    `rule "out"`,
    `  if user | equals "alice"`,
    `    append clock`,
    `  if user | equals "bob"`,
    `    append clock`,
    `  append user`,
  ]) == [3, 6]
}

test "the order is blamed when the user picks between folders that have the same names" {
  expect cause_lines([
    `rule "out"`,
    `  me = user`,
    `  append list me`,
    `file "alice/x"`,
    `file "alice/y"`,
    `file "bob/x"`,
    `file "bob/y"`,
  ]) == [3]
}

test "above the limit for combining, a name is still cleared in just the targets where it's idle" {
  reads = List.filled_by(12, n => "  append read \"{n}.o\"\n").join("")
  recipes = """
    rule "out"
      write read "all" | overwrite "By " ""
    rule "%.o"
      append read "\{user}/\{stem}.log"
    rule "%.log"
      append "By \{stem}\\nAt \{clock}"
      append stem | keep "/7"
    rule "all"

    """
  causes = findings(recipes + reads).causes
  expect causes.map(cause => (cause.lookup.site.target, cause.others.size))
    == [("alice/0.log", 11), ("7.o", 0)]
}
