import ./book

fn findings(recipes: Str) -> Findings {
  investigate(book.parse("file \"b\"\nfile \"a\"\n" + recipes), "out")
}

test "each difference is followed by itself" {
  found = findings("""
    rule "out"
      append list "."
      append clock
      append "\{list "."}\\n\{user}" | sort | drop "o" | drop "l"
    """)
  expect found.causes.map(cause => cause.route.last()?.second else "")
    == ["a\nb\n2024-02-29 09:00:00\na\nb\n", "b\na\n2025-11-03 17:45:10\na\nb\n"]
  expect found.harmless.map(each => each.ending) is [
    :evened_out(Pair { action: :filter(:sort), .. }),
    :evened_out(Pair { action: :filter(:drop), .. }),
  ]
}

test "a scrubbed name ends at the scrubber, and the route of the leak avoids it" {
  found = findings("""
    rule "out"
      me = user
      append "\{user} \{clock}" | replace me "x"
      append "signed \{me}" | upper | lower
    """)
  expect found.harmless.map(each => each.ending)
    is [:evened_out(Pair { action: :filter(:replace), .. })]
  expect found.causes[0].route.map(pair => pair.key.site.place.line) == [4, 4, 6, 6, 6, 6, 3]
}

test "an operation in a pattern rule is explained once" {
  found = findings("""
    rule "out"
      for name in list "." | sort
        append read "\{name}.o"
    rule "%.o"
      append clock
    """)
  [cause] = found.causes else panic("expected one cause")
  expect cause.lookup.site.target == "a.o" and cause.others.map(each => each.site.target) == ["b.o"]
}
