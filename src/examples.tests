// Each example teaches what its comment says that it does.
import ./book
import ./findings

const examples = embed "../examples/"

// The lines of the causes, and then those of the harmless lookups.
fn verdicts(name: Str, goal: Str, set: (Text, Text)? = none) -> (List<Int>, List<Int>) {
  (_, text) = examples.first_where(file => file.0 == name) else panic("there's no such example")
  var recipes = book.parse(text.utf8_lossy())
  if set is some((variable, value)) {
    recipes.environments.first.set(variable, value)
    recipes.environments.second.set(variable, value)
  }

  found = findings.investigate(recipes, goal)
  (
    found.causes.map(each => each.lookup.site.place.line),
    found.harmless.map(each => each.lookup.site.place.line),
  )
}

test "sorting after a checksum is too late" {
  expect verdicts("sorted-too-late.twice", "too-late") == ([8], [])
  expect verdicts("sorted-too-late.twice", "in-time") == ([], [11])
}

test "the user decides which file is read" {
  expect verdicts("personal-settings.twice", "banner") == ([19], [])
}

test "the scrubber misses only the name in capitals" {
  expect verdicts("scrubbed.twice", "archive") == ([12], [13, 17, 9])
}

test "the build path leaks through its checksum, unless both builds have the same one" {
  expect verdicts("build-path.twice", "package") == ([13], [10])
  expect verdicts("build-path.twice", "package", ("PWD", "/build")) == ([], [])
}

test "SOURCE_DATE_EPOCH takes the place of the clock" {
  expect verdicts("source-date-epoch.twice", "manual") == ([12], [])
  expect verdicts("source-date-epoch.twice", "manual", ("SOURCE_DATE_EPOCH", "1700000000"))
    == ([], [])
}

test "a stamp that's added to the lesson on build paths is scrubbed, and harmless" {
  (_, text) = examples.first_where(file => file.0 == "build-path.twice") else panic("it's shipped")
  found =
    findings.investigate(book.parse(text.utf8_lossy() + `  append "Other: {$PWD}"`), "package")
  expect found.causes.map(each => each.lookup.site.place.line) == [13]
  expect found.harmless.map(each => each.lookup.site.place.line) == [17, 10]
}
