import ./book
import ./cases { book_of, in_rule, lines_of }

fn repairing_lines(body: [Str]) -> List<Int> {
  recipes = book_of(in_rule(body))
  bench = Bench(recipes, "out")
  lines_of(minimal(bench, bench.suspects))
}

test "every lookup that reaches the output is held" {
  expect repairing_lines([`append clock`, `append user`, `append list "."`]) == [2, 3, 4]
}

test "sorting erases the order, though the sorted text still differs" {
  expect repairing_lines([`a = list "."`, `b = clock`, `write "{a}\n{b}" | sort`]) == [3]
}

test "sorting comes too late once the order is inside a line" {
  expect repairing_lines([`write list "." | join " " | sort`]) == [2]
}

test "only one of two clocks is overwritten" {
  expect repairing_lines([
    `a = "A{clock}"`,
    `b = "B{clock}"`,
    `write "{a}\n{b}" | overwrite "A" ""`,
  ]) == [3]
}

test "lookups that cancel each other are released together" {
  expect repairing_lines([`a = user`, `b = user | upper`, `write "{a}{b}" | replace user "x"`])
    == [3]
  expect repairing_lines([`a = list "." | first`, `b = list "." | last`, `write "{a}\n{b}" | sort`])
    == []
}

test "a mixture that can't be built doesn't count as a match" {
  recipes = book.parse("""
    file "alice/alice"
    file "bob/bob"
      | hi
    rule "out"
      append read "\{user}/\{user}"
    """)
  bench = Bench(recipes, "out")
  expect minimal(bench, bench.suspects).size == 2
}
