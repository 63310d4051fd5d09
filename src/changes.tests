import ./book
import ./build
import ./divergence { Divergence }

// The first build's changed rows, each with the second's that's in its place.
fn changed(body: [Str]) -> List<Text> {
  recipes = book.parse("file \"a\"\nfile \"b\"\nfile \"c\"\nrule \"out\"\n  " + body.join("\n  "))
  one = build.traced_with_operands(recipes, :first, "out")
  other = build.traced_with_operands(recipes, :second, "out")
  (first, second) = rows.compare(Divergence(one, other), one, other)
  ones = first[first.size - 1]
  others = second[second.size - 1]
  changes = between(ones, others)[0]
  changes.keys().sorted().map(at => match changes[at] {
    some(partner) => "{ones[at].text} / {others[partner].text}"
    none => "{ones[at].text}"
  })
}

test "a changed row has a partner, an added one has none, and a shifted one is left out" {
  expect changed([`append user | equals "alice"`, `append "End"`, `append "By {user}"`])
    == ["alice", "By alice / By bob"]
}

test "every row of a reversed listing is reordered" {
  expect changed([`append "Title"`, `append list "."`]) == ["a / c", "b / b", "c / a"]
}

test "a row is reordered if it only passes a changed one" {
  expect changed([
    `append user | equals "alice" | replace user "x"`,
    `append "By {user}"`,
    `append user | equals "bob" | replace user "x"`,
  ]) == ["x / By bob", "By alice / By bob"]
}
