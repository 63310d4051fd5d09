import ./book
import ./build

// The rows of the first build's output that differ, each with its position.
fn differing(body: [Str], filters: Str = "") -> List<Text> {
  goal = "file \"a\"\nfile \"b\"\nrule \"out\"\n  write read \"body\" {filters}\n"
  recipes = book.parse(goal + "rule \"body\"\n  " + body.join("\n  "))
  one = build.traced_with_operands(recipes, :first, "out")
  other = build.traced_with_operands(recipes, :second, "out")
  (ones, _) = compare(Divergence(one, other), one, other)
  var found = List<Text>()
  for at, row in ones[ones.size - 1] {
    if row.differs() { found.push("{at} {row.text}") }
  }

  found
}

test "a row differs if it has changed or moved" {
  expect differing([`append "title"`, `append list "."`, `append user`])
    == ["1 a", "2 b", "3 alice"]
}

test "sorted rows don't differ, though another row pushes them along" {
  expect differing([`append list "."`, `append user`], "| sort") == ["1 alice"]
}

test "an overwritten row doesn't differ, though another one moves past it" {
  body: List<Str> = [
    `append user | equals "alice" | replace user "x"`,
    `append "By {user}"`,
    `append user | equals "bob" | replace user "x"`,
  ]
  expect differing(body, `| overwrite "By " ""`) == ["0 x"]
}

test "of two equal rows, the one that the other build doesn't also make differs" {
  (whole, head) = (`append list "."`, `append list "." | first`)
  expect differing([whole, head], "| sort") == ["1 a"]
  expect differing([head, whole], "| sort") == ["0 a"]
}

test "equal rows from different branches don't differ" {
  body: List<Str> = [`if user | equals "alice"`, `  append "x\n1"`, `else`, `  append "x\n2"`]
  expect differing(body) == ["1 1"]
}
