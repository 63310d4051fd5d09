import ./book

test "the second build goes the first one's way to a lookup, and its own way elsewhere" {
  recipes = book.parse("""
    rule "out"
      me = user
      if me | equals "alice"
        for name in me | keep "a"
          append read "\{name}/\{me}.log"
      if me | equals "bob"
        append "By \{me}"
    rule "%.log"
      append "\{stem} \{clock}"
    """)
  stamps =
    build.run(recipes, :first, ["out"]).lookups.keys().filter(each => each.question is :clock)
  straight = removed(recipes, "out", stamps.map(each => each.site))
  expect build.run(straight, :first, ["out"]).outputs == ["alice/alice 2024-02-29 09:00:00\n"]
  expect build.run(straight, :second, ["out"]).outputs
    == ["alice/alice 2025-11-03 17:45:10\nBy bob\n"]
}
