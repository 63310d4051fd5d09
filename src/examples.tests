// Each example teaches what its comment says that it does.
import ./book
import ./cases { Case }

const examples = embed "../examples/"

fn text_of(name: Str) -> Text {
  (_, text) = examples.first_where(file => file.0 == name) else panic("there's no such example")
  text.utf8_lossy()
}

fn example(name: Str, goal: Str, set: (Text, Text)? = none) -> Case {
  var recipes = book.parse(text_of(name))
  if set is some((variable, value)) {
    recipes.environments.first.set(variable, value)
    recipes.environments.second.set(variable, value)
  }

  Case(recipes, goal)
}

test "sorting after a checksum is too late" {
  expect example("sorted-too-late.twice", "too-late").verdicts() == ["cause 8 too-late"]
  expect example("sorted-too-late.twice", "in-time").verdicts() == ["harmless 11 in-time by sort"]
}

test "the user decides which file is read" {
  expect example("personal-settings.twice", "banner").verdicts() == ["cause 19 style"]
}

test "the scrubber misses only the name in capitals" {
  expect example("scrubbed.twice", "archive").verdicts() == [
    "cause 12 bundle",
    "harmless 13 bundle by sort",
    "harmless 17 a.obj by replace",
    "harmless 9 archive by replace",
  ]
}

test "the build path leaks through its checksum, unless both builds have the same one" {
  expect example("build-path.twice", "package").verdicts()
    == ["cause 13 main.o", "harmless 10 package by replace"]
  expect example("build-path.twice", "package", ("PWD", "/build")).verdicts() == []
}

test "SOURCE_DATE_EPOCH takes the place of the clock" {
  expect example("source-date-epoch.twice", "manual").verdicts() == ["cause 12 manual"]
  expect example("source-date-epoch.twice", "manual", ("SOURCE_DATE_EPOCH", "1700000000"))
      .verdicts()
    == []
}

test "a stamp that's added to the lesson on build paths is scrubbed, and harmless" {
  recipes = book.parse(text_of("build-path.twice") + `  append "Other: {$PWD}"`)
  expect Case(recipes, "package").verdicts()
    == ["cause 13 main.o", "harmless 17 main.o by replace", "harmless 10 package by replace"]
}
