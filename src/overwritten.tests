import ./cases { judge_with, old_and_new }

// Line 4 writes the name, and each branch writes some more rows.
fn merging(in_first: Str, in_second: Str) -> List<Text> {
  judge_with(old_and_new, [
    `rule "out"`,
    `  write read "log" | unique | overwrite "By " "nobody"`,
    `rule "log"`,
    `  append "By {user}"`,
    `  if $OLD`,
    "    append \"{in_first}\"",
    `  else`,
    "    append \"{in_second}\"",
  ]).verdicts()
}

test "a stamp is harmless if both outputs have as many of its overwritten rows" {
  (in_first, in_second) = each(("By alice", "By bob"), ("By bob", "By alice"))
  expect merging(in_first, in_second + `\nExtra`) == ["cause 5 log", "harmless 4 log by overwrite"]
}

test "a stamp is a cause if unique leaves more of its overwritten rows in one output" {
  expect merging("By alice", `By alice\nExtra`) == ["cause 4 log", "cause 5 log"]
}

test "stamps that only differ from each other in the second build aren't both cleared" {
  expect judge_with(old_and_new, [
    `rule "out"`,
    `  write "By {user}\nBy {$NAME}" | unique | overwrite "By " "nobody"`,
    `  append clock`,
    `vary $NAME "alice" "carol"`,
  ]).verdicts() == ["cause 2 out", "cause 2 out", "cause 3 out"]
}

test "a row from a picked target is only cleared if the second build throws its own away" {
  (last, expected) = each((`"Stub"`, false), (`read "{user}.log"`, true))
  expect judge_with(old_and_new, [
    `rule "out"`,
    `  append read "{user}.log"`,
    `  append "Title"`,
    `  if $NEW`,
    "    write {last}",
    `rule "%.log"`,
    `  if $NEW`,
    `    append "Debug"`,
  ])
      .verdicts()
      .has("cause 7 alice.log")
    == expected
}
