import ./book

fn causes(recipes: Str) -> List<Lookup> {
  parsed = book.parse("file \"src/b\"\nfile \"src/a\"\n" + recipes)
  bench = Bench(parsed, "out")
  assign(bench, bench.actual()).causes
}

// The blamed lines of a rule with this body. Its first line is line 1.
fn blamed_lines(body: [Str]) -> List<Int> {
  causes("rule \"out\"\n  " + body.join("\n  ")).map(cause => cause.site.place.line - 3)
}

test "identical outputs have no cause" {
  expect blamed_lines([`append clock`, `write list "src" | sort`]) == []
}

test "a branch is put down to its condition, and not to what only one build ran" {
  expect blamed_lines([`if user | equals "alice"`, `  append clock`, `else`, `  append user`])
    == [1]
}

test "of two lookups that only matter together, one is blamed" {
  body: List<Str> = [
    `who = user`,
    `when = clock`,
    `if who | equals "bob"`,
    `  if when | keep "2025"`,
    `    append "late"`,
  ]
  expect blamed_lines(body) == [1]  // The clock is released first, and then the user is needed.
}

test "a scrubbed name isn't blamed when the scrubber's variable leaks" {
  stamp = each(`stamp = "by {user}"`, `stamp = "by {user} at {when}"`)
  blamed =
    blamed_lines([`when = clock`, stamp, `me = user`, `write stamp | replace me "x"`, `append me`])
  expect blamed == if stamp.contains("when") { [1, 3] } else { [3] }
}

test "one pattern rule can be to blame in one target and not in another" {
  recipes = """
    rule "%.o"
      append "\{stem}: \{clock}"
    rule "out"
      write "\{read "a.o"}\\n\{read "b.o"}" | overwrite "a: " "0"
    """
  expect causes(recipes).map(cause => cause.site.target) == ["b.o"]
}

test "many scrubbed targets aren't blamed for one that leaks" {
  reads = List.filled_by(40, n => "  append read \"{n}.o\"\n").join("")
  recipes = """
    rule "out"
      write read "all" | replace user "x" | overwrite "At " "0"
    rule "%.o"
      append "By \{user}\\nAt \{clock}"
    rule "all"
      append user | upper

    """
  expect causes(recipes + reads).map(cause => cause.site.target) == ["all"]
}

test "an erased difference isn't blamed even if holding it makes the outputs match by chance" {
  body: List<Str> = [
    `other = user`,
    `me = user`,
    `agree = other | equals me | count`,
    `write me | equals "alice" | count | equals agree`,
  ]
  expect blamed_lines(body) == [2]
}
