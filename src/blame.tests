import ./cases { book_of, in_rule, lines_of }

// What the first seven stages blame, before any later one can make up for them.
fn assigned(recipes: [Str]) -> List<Lookup> {
  parsed = book_of(recipes, "file \"src/b\"\nfile \"src/a\"")
  bench = Bench(parsed, "out")
  assign(bench, bench.actual()).causes
}

test "identical outputs have no cause" {
  expect lines_of(assigned(in_rule([`append clock`, `write list "src" | sort`]))) == []
}

test "a branch is put down to its condition, and not to what only one build ran" {
  expect lines_of(assigned(in_rule([
    `if user | equals "alice"`,
    `  append clock`,
    `else`,
    `  append user`,
  ]))) == [2]
}

test "of two lookups that only matter together, one is blamed" {
  body: List<Str> = [
    `who = user`,
    `when = clock`,
    `if who | equals "bob"`,
    `  if when | keep "2025"`,
    `    append "late"`,
  ]

  // The clock is released first, and then the user is needed.
  expect lines_of(assigned(in_rule(body))) == [2]
}

test "a scrubbed name isn't blamed when the scrubber's variable leaks" {
  stamp = each(`stamp = "by {user}"`, `stamp = "by {user} at {when}"`)
  blamed = lines_of(assigned(in_rule([
    `when = clock`,
    stamp,
    `me = user`,
    `write stamp | replace me "x"`,
    `append me`,
  ])))
  expect blamed == if stamp.contains("when") { [2, 4] } else { [4] }
}

test "one pattern rule can be to blame in one target and not in another" {
  recipes = """
    rule "%.o"
      append "\{stem}: \{clock}"
    rule "out"
      write "\{read "a.o"}\\n\{read "b.o"}" | overwrite "a: " "0"
    """
  expect assigned([recipes]).map(cause => cause.site.target) == ["b.o"]
}

test "many scrubbed targets aren't blamed for one that leaks" {
  reads = List.filled_by(40, n => "  append read \"{n}.o\"\n").join("")
  recipes = """
    rule "out"
      write read "all" | replace user "x" | overwrite "At " "0"
    rule "%.o"
      append "By \{user}\\nAt \{clock}"
    rule "all"
      append user | upper

    """
  expect assigned([recipes + reads]).map(cause => cause.site.target) == ["all"]
}

test "an erased difference isn't blamed even if holding it makes the outputs match by chance" {
  body: List<Str> = [
    `other = user`,
    `me = user`,
    `agree = other | equals me | count`,
    `write me | equals "alice" | count | equals agree`,
  ]
  expect lines_of(assigned(in_rule(body))) == [3]
}
