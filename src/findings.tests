import ./cases { judge }

test "each difference is followed by itself" {
  recipes = """
    rule "out"
      append list "."
      append clock
      append "\{list "."}\\n\{user}" | sort | drop "o" | drop "l"
    """
  found = judge([recipes]).found
  expect found.causes.map(cause => cause.route.last()?.second else "")
    == ["a\nb\n2024-02-29 09:00:00\na\nb\n", "b\na\n2025-11-03 17:45:10\na\nb\n"]
  expect found.harmless.map(each => each.ending) is [
    :evened_out(Pair { action: :filter(:sort), .. }),
    :evened_out(Pair { action: :filter(:drop), .. }),
  ]
}

test "a scrubbed name ends at the scrubber, and the route of the leak avoids it" {
  recipes = """
    rule "out"
      me = user
      append "\{user} \{clock}" | replace me "x"
      append "signed \{me}" | upper | lower
    """
  found = judge([recipes]).found
  expect found.harmless.map(each => each.ending)
    is [:evened_out(Pair { action: :filter(:replace), .. })]
  expect found.causes[0].route.map(pair => pair.key.site.place.line) == [2, 2, 4, 4, 4, 4, 1]
}

test "an operation in a pattern rule is explained once" {
  recipes = """
    rule "out"
      for name in list "." | sort
        append read "\{name}.o"
    rule "%.o"
      append clock
    """
  found = judge([recipes]).found
  [cause] = found.causes else panic("expected one cause")
  expect cause.lookup.site.target == "a.o" and cause.others.map(each => each.site.target) == ["b.o"]
}

test "an operation with no counterpart in the other build is put down to what picked it" {
  expect judge([
    `rule "out"`,
    `  append read "{user}.log"`,
    `rule "%.log"`,
    `  if stem | equals "alice"`,
    `    append clock`,
    `  append clock`,
  ]).cause_lines() == [2, 6]

  expect judge([
    `rule "out"`,
    `  if user | equals "alice"`,
    `    append clock`,
    `  if list "." | first | equals "a"`,
    `    append "at {clock}"`,
  ]).cause_lines() == [2, 4]
}

test "the first build's operation is blamed where the second uses a variable" {
  expect judge([
    `rule "out"`,
    `  now = clock`,
    `  if user | equals "alice"`,
    `    append clock`,
    `  else`,
    `    append now`,
  ]).cause_lines() == [4]
}

test "two conditions that are idle together are cleared, though the user leaks elsewhere" {
  expect judge([
    `rule "out"`,
    `  if user | equals "alice"`,
    `    append clock`,
    `  if user | equals "bob"`,
    `    append clock`,
    `  append user`,
  ]).cause_lines() == [3, 6]
}

test "an overwritten name isn't blamed for a leak that's two picked targets away" {
  expect judge([
    `rule "out"`,
    `  write read "home/{user}/log" | overwrite "Built by " "nobody"`,
    `rule "home/%/log"`,
    `  append "Built by {stem}"`,
    `  append read "mail/{user}/signature"`,
    `rule "mail/%/signature"`,
    `  append "Yours, {user}"`,
  ]).cause_lines() == [7]
}

test "an overwritten name isn't blamed for a line that only the first build writes" {
  expect judge([
    `rule "out"`,
    `  write read "home/{user}/log" | overwrite "Built by " "nobody"`,
    `rule "home/%/log"`,
    `  append "Built by {stem}"`,
    `  if user | equals "alice"`,
    `    append "An official release"`,
  ]).cause_lines() == [5]
}

test "an idle name is cleared before a lookup that another can stand in for" {
  expect judge([
    `rule "out"`,
    `  append "{read "{user}.log"}\n{read "common.log"}" | equals "alice" | unique`,
    `rule "%.log"`,
    `  append user`,
  ]).cause_lines() == [4]
}

test "a condition in a picked target is blamed, whichever build it holds in" {
  year = each("2024", "2025")
  recipes: List<Text> = [
    `rule "out"`,
    `  write read "home/{user}/log"`,
    `rule "home/%/log"`,
    `  append "Built by {stem}"`,
    "  if clock | keep \"{year}\"",
    `    append "A good year"`,
  ]
  expect judge(recipes.map(line => line[..])).cause_lines() == [2, 5]
}

test "a lookup in a picked target isn't blamed just for keeping a mixture from failing" {
  expect judge([
    `rule "out"`,
    `  write read "{user}.log"`,
    `rule "%.log"`,
    `  append "{stem} {user}"`,
    `  unused = read "{stem}/{user}"`,
    `file "alice/alice"`,
    `file "bob/bob"`,
  ]).cause_lines() == [2, 4]
}

test "the order is blamed when the user picks between folders that have the same names" {
  expect judge([
    `rule "out"`,
    `  me = user`,
    `  append list me`,
    `file "alice/x"`,
    `file "alice/y"`,
    `file "bob/x"`,
    `file "bob/y"`,
  ]).cause_lines() == [3]
}

test "above the limit for combining, a name is still cleared in just the targets where it's idle" {
  reads = List.filled_by(12, n => "  append read \"{n}.o\"\n").join("")
  recipes = """
    rule "out"
      write read "all" | overwrite "By " ""
    rule "%.o"
      append read "\{user}/\{stem}.log"
    rule "%.log"
      append "By \{stem}\\nAt \{clock}"
      append stem | keep "/7"
    rule "all"

    """
  causes = judge([recipes + reads]).found.causes
  expect causes.map(cause => (cause.lookup.site.target, cause.others.size))
    == [("alice/0.log", 11), ("7.o", 0)]
}

// The user and the clock together name a file, so changing only one of them fails the build.
fn with_paired_files(second_contents: Str, last_line: Str) -> List<Str> {
  [
    `rule "out"`,
    `  me = user`,
    `  year = clock | before "-"`,
    `  append read "{me}/{year}"`,
    last_line,
    `file "alice/2024"`,
    `  | old`,
    `file "bob/2025"`,
    second_contents,
  ]
}

test "lookups that can't be changed alone are both blamed and traced" {
  found = judge(with_paired_files(`  | new`, "")).found
  expect found.causes.map(cause => cause.route.map(pair => pair.key.site.place.line))
    == [[2, 2, 4, 4, 4, 1], [3, 3, 3, 4, 4, 4, 1]]
}

test "a lookup isn't blamed just because the build fails if it's changed alone" {
  expect judge(with_paired_files(`  | old`, "")).cause_lines() == []
  expect judge(with_paired_files(`  | old`, `  append clock`)).cause_lines() == [5]
}

test "a setting in which the build fails counts as a change to the output" {
  expect judge([
    `rule "out"`,
    `  if user | equals "alice"`,
    `    append read "{clock | before "-"}.alice"`,
    `  else`,
    `    append read "{clock | before "-"}.bob"`,
    `file "2024.alice"`,
    `  | old`,
    `file "2025.bob"`,
    `  | new`,
    `file "2024.bob"`,
    `  | old`,
  ]).cause_lines() == [2, 3]
}

test "an overwritten lookup isn't blamed, even if it can't be changed alone" {
  expect judge([
    `rule "out"`,
    `  write read "notes" | overwrite "At " ""`,
    `rule "notes"`,
    `  me = user`,
    `  year = clock | before "-"`,
    `  append read "{me}/{year}"`,
    `  append "By {me}"`,
    `  append "At {year}"`,
    `file "alice/2024"`,
    `file "bob/2025"`,
  ]).cause_lines() == [4]
}

test "a name in a picked target is harmless if the variable that picked it also scrubs it" {
  expect judge([
    `rule "out"`,
    `  me = user`,
    `  write read "home/{me}/log" | replace me "builder"`,
    `rule "home/%/log"`,
    `  append "Built by {user}"`,
  ])
    .verdicts()
    .has("harmless 5 home/alice/log by replace")
}

test "a stamp that would leak if both builds went its way isn't called harmless" {
  expect judge([
    `rule "out"`,
    `  if user | equals "alice"`,
    `    append clock | before "-"`,
    `  else`,
    `    unused = clock`,
    `    append "2024"`,
  ]).harmless_lines() == [2]
}

test "a picked folder's listing is only mentioned if its counterpart got another answer" {
  (order, lines) = each((["x", "y"], 2), (["y", "x"], 1))
  expect judge([
    `rule "out"`,
    `  write list user | sort`,
    `file "alice/x"`,
    `file "alice/y"`,
    "file \"bob/{order[0]}\"",
    "file \"bob/{order[1]}\"",
  ]).harmless_lines().size == lines
}

test "erased stamps in picked targets are grouped with the one that both builds make" {
  recipes = """
    rule "out"
      write read "all" | overwrite "At " ""
    rule "all"
      append read "\{user}/1.log"
      append read "common.log"
      append read "\{user}/2.log"
    rule "%.log"
      append "At \{clock}"
    """
  found = judge([recipes]).found
  expect found.harmless.map(each => ([each.lookup] + each.others).map(one => one.site.target))
    == [["all"], ["alice/1.log", "common.log", "alice/2.log"], ["all"]]
}

test "a variable is harmless if a lookup of another kind cancels it" {
  (filter, value) = each(("replace", `user "x"`), ("drop", "user"))
  recipes: List<Text> = [
    `rule "out"`,
    "  write read \"log\" | {filter} {value}",
    `rule "log"`,
    `  append "In {$HOME}"`,
    `  append clock`,
    `vary $HOME "/home/alice" "/home/bob"`,
  ]
  expect judge(recipes).cause_lines() == [5]
  expect judge(recipes).harmless_lines() == [4, 2]
}

test "two variables that sorting swaps are neither blamed nor traced for that" {
  (leak, line) = each((`  append clock`, 7), (`  append "Id {a | checksum}"`, 4))
  recipes: List<Str> = [
    `rule "out"`,
    `  write read "log" | sort`,
    `rule "log"`,
    `  a = $A`,
    `  append a`,
    `  append $B`,
    leak,
    `vary $A "x" "y"`,
    `vary $B "y" "x"`,
  ]
  expect judge(recipes).cause_lines() == [line]
  expect judge(recipes).traced_lines()[..2] == [2, 7]
  expect judge(recipes).verdicts().has("harmless 6 log by sort")
}
