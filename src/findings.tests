import ./cases { judge }

test "each difference is followed by itself" {
  recipes = """
    rule "out"
      append list "."
      append clock
      append "\{list "."}\\n\{user}" | sort | drop "o" | drop "l"
    """
  found = judge([recipes]).found
  expect found.causes.map(cause => cause.route.last()?.second else "")
    == ["a\nb\n2024-02-29 09:00:00\na\nb\n", "b\na\n2025-11-03 17:45:10\na\nb\n"]
  expect found.harmless.map(each => each.ending) is [
    :evened_out(Pair { action: :filter(:sort), .. }),
    :evened_out(Pair { action: :filter(:drop), .. }),
  ]
}

test "a scrubbed name ends at the scrubber, and the route of the leak avoids it" {
  recipes = """
    rule "out"
      me = user
      append "\{user} \{clock}" | replace me "x"
      append "signed \{me}" | upper | lower
    """
  found = judge([recipes]).found
  expect found.harmless.map(each => each.ending)
    is [:evened_out(Pair { action: :filter(:replace), .. })]
  expect found.causes[0].route.map(pair => pair.key.site.place.line) == [2, 2, 4, 4, 4, 4, 1]
}

test "an operation in a pattern rule is explained once" {
  recipes = """
    rule "out"
      for name in list "." | sort
        append read "\{name}.o"
    rule "%.o"
      append clock
    """
  found = judge([recipes]).found
  [cause] = found.causes else panic("expected one cause")
  expect cause.lookup.site.target == "a.o" and cause.others.map(each => each.site.target) == ["b.o"]
}

test "erased stamps in picked targets are grouped with the one that both builds make" {
  recipes = """
    rule "out"
      write read "all" | overwrite "At " ""
    rule "all"
      append read "\{user}/1.log"
      append read "common.log"
      append read "\{user}/2.log"
    rule "%.log"
      append "At \{clock}"
    """
  found = judge([recipes]).found
  expect found.harmless.map(each => ([each.lookup] + each.others).map(one => one.site.target))
    == [["all"], ["alice/1.log", "common.log", "alice/2.log"], ["all"]]
}
