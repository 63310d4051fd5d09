import ./cases { judge_with, old_and_new }

test "any filter only erases a difference in the build that runs it" {
  expect judge_with(old_and_new, [
    `rule "out"`,
    `  names = list "."`,
    `  if $OLD`,
    "    names = names | {each("sort", "count", `drop ""`)}",
    `  append names`,
  ]).verdicts() == ["cause 2 out", "cause 3 out"]
}

test "an overwrite that only finds its prefix in the first build erases nothing in the second" {
  expect judge_with(old_and_new, [
    `rule "out"`,
    `  text = "1: {clock}"`,
    `  append text | overwrite "{$OLD}: " ""`,
  ]).verdicts() == ["cause 2 out", "cause 3 out"]
}

test "a copy that gets around another lookup's drop is a cause" {
  expect judge_with(old_and_new, [
    `rule "out"`,
    `  text = "By {user}"`,
    `  append text | drop user`,
    `  if $NEW`,
    `    append text`,
  ]).verdicts() == ["cause 2 out", "cause 4 out", "harmless 3 out by drop"]
}

test "an extra copy is still scrubbed if the stamp's own circumstance adds it" {
  expect judge_with(old_and_new, [
    `rule "out"`,
    `  text = "By {user}"`,
    `  append text | replace user "x"`,
    `  if user | equals "bob"`,
    `    append text | replace user "x"`,
  ]).verdicts() == ["cause 4 out", "harmless 2 out by replace", "harmless 3 out by replace"]
}

test "a stamp is only blamed in the targets where the second build keeps it" {
  expect judge_with(old_and_new, [
    `rule "out"`,
    `  write "{read "a.o"}\n{read "b.o"}" | overwrite "a" ""`,
    `  if $OLD`,
    `    write "Stub"`,
    `rule "%.o"`,
    `  append "{stem} {clock}"`,
  ]).verdicts() == ["cause 6 b.o", "cause 3 out", "harmless 6 a.o by overwrite"]
}

test "a stamp that's kept is blamed though the condition that overwrites it is idle" {
  expect judge_with(old_and_new, [
    `rule "out"`,
    `  date = clock`,
    `  if $OLD`,
    `    date = clock`,
    `  append date`,
  ]).verdicts() == ["cause 2 out", "cause 4 out", "harmless 3 out"]
}

test "of two lookups that one condition takes, still only one is blamed" {
  expect judge_with(old_and_new, [
    `rule "out"`,
    `  one = $NEW`,
    `  other = user`,
    `  if "{one}{other}" | equals "1bob"`,
    `    append "Both"`,
  ]).verdicts() == ["cause 2 out", "harmless 3 out by equals"]
}

test "a lookup that spoils a row is a cause if only the first build throws that away" {
  expect judge_with(old_and_new, [
    `rule "out"`,
    `  append "bob" | replace user "x"`,
    `  if $OLD`,
    `    write "Stub"`,
  ]).verdicts() == ["cause 2 out", "cause 3 out"]
}

test "a row that an unset variable leaves empty is a stamp too" {
  variable = each("$NEW", "$OLD")
  expect judge_with(old_and_new, [
    `rule "out"`,
    "  append \"Flags: \{{variable}{each("", " | count")}}\"",
    "  if {variable}",
    `    write "Stub"`,
  ]).verdicts() == ["cause 2 out", "cause 3 out"]
}

test "a stamp isn't called scrubbed if a filter only takes its other copy from the first build" {
  expect judge_with(old_and_new, [
    `rule "out"`,
    `  text = "By {user}"`,
    `  append text | replace user "x"`,
    `  append text | drop $NEW`,
  ]).verdicts() == ["cause 2 out", "cause 4 out", "harmless 3 out by replace"]
}

test "a stamp stays harmless if another lookup cancels it in the second build" {
  expect judge_with(old_and_new, [
    `rule "out"`,
    `  text = "By {user}"`,
    `  if $OLD`,
    `    text = "Stub"`,
    `  else`,
    `    text = text | before user`,
    `  append text`,
  ]).verdicts() == ["cause 3 out", "harmless 2 out"]
}
