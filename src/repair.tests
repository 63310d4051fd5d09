import ./book

// The lines of the lookups that repair a rule with this body. Its first line is line 1.
fn repairing_lines(body: [Str]) -> List<Int> {
  recipes = book.parse("file \"b\"\nfile \"a\"\nrule \"out\"\n  " + body.join("\n  "))
  bench = Bench(recipes, "out")
  minimal(bench, bench.suspects).map(lookup => lookup.site.place.line - 3)
}

test "every lookup that reaches the output is held" {
  expect repairing_lines([`append clock`, `append user`, `append list "."`]) == [1, 2, 3]
}

test "sorting erases the order, though the sorted text still differs" {
  expect repairing_lines([`a = list "."`, `b = clock`, `write "{a}\n{b}" | sort`]) == [2]
}

test "sorting comes too late once the order is inside a line" {
  expect repairing_lines([`write list "." | join " " | sort`]) == [1]
}

test "only one of two clocks is overwritten" {
  expect repairing_lines([
    `a = "A{clock}"`,
    `b = "B{clock}"`,
    `write "{a}\n{b}" | overwrite "A" ""`,
  ]) == [2]
}

test "lookups that cancel each other are released together" {
  expect repairing_lines([`a = user`, `b = user | upper`, `write "{a}{b}" | replace user "x"`])
    == [2]
  expect repairing_lines([`a = list "." | first`, `b = list "." | last`, `write "{a}\n{b}" | sort`])
    == []
}

test "a mixture that can't be built doesn't count as a match" {
  recipes = book.parse("""
    file "alice/alice"
    file "bob/bob"
      | hi
    rule "out"
      append read "\{user}/\{user}"
    """)
  bench = Bench(recipes, "out")
  expect minimal(bench, bench.suspects).size == 2
}
