import ./cases { book_of, in_rule, judge, lines_of }

// What the first seven stages blame, before any later one can make up for them.
fn assigned(recipes: [Str]) -> List<Lookup> {
  parsed = book_of(recipes, "file \"src/b\"\nfile \"src/a\"")
  bench = Bench(parsed, "out")
  assign(bench, bench.actual()).causes
}

test "identical outputs have no cause" {
  expect lines_of(assigned(in_rule([`append clock`, `write list "src" | sort`]))) == []
}

test "a branch is put down to its condition, and not to what only one build ran" {
  expect lines_of(assigned(in_rule([
    `if user | equals "alice"`,
    `  append clock`,
    `else`,
    `  append user`,
  ]))) == [2]
}

test "of two lookups that only matter together, one is blamed" {
  body: List<Str> = [
    `who = user`,
    `when = clock`,
    `if who | equals "bob"`,
    `  if when | keep "2025"`,
    `    append "late"`,
  ]

  // The clock is released first, and then the user is needed.
  expect lines_of(assigned(in_rule(body))) == [2]
}

test "a scrubbed name isn't blamed when the scrubber's variable leaks" {
  stamp = each(`stamp = "by {user}"`, `stamp = "by {user} at {when}"`)
  blamed = lines_of(assigned(in_rule([
    `when = clock`,
    stamp,
    `me = user`,
    `write stamp | replace me "x"`,
    `append me`,
  ])))
  expect blamed == if stamp.contains("when") { [2, 4] } else { [4] }
}

test "one pattern rule can be to blame in one target and not in another" {
  recipes = """
    rule "%.o"
      append "\{stem}: \{clock}"
    rule "out"
      write "\{read "a.o"}\\n\{read "b.o"}" | overwrite "a: " "0"
    """
  expect assigned([recipes]).map(cause => cause.site.target) == ["b.o"]
}

test "many scrubbed targets aren't blamed for one that leaks" {
  reads = List.filled_by(40, n => "  append read \"{n}.o\"\n").join("")
  recipes = """
    rule "out"
      write read "all" | replace user "x" | overwrite "At " "0"
    rule "%.o"
      append "By \{user}\\nAt \{clock}"
    rule "all"
      append user | upper

    """
  expect assigned([recipes + reads]).map(cause => cause.site.target) == ["all"]
}

test "an erased difference isn't blamed even if holding it makes the outputs match by chance" {
  body: List<Str> = [
    `other = user`,
    `me = user`,
    `agree = other | equals me | count`,
    `write me | equals "alice" | count | equals agree`,
  ]
  expect lines_of(assigned(in_rule(body))) == [3]
}

// The user and the clock together name a file, so changing only one of them fails the build.
fn with_paired_files(second_contents: Str, last_line: Str) -> List<Str> {
  [
    `rule "out"`,
    `  me = user`,
    `  year = clock | before "-"`,
    `  append read "{me}/{year}"`,
    last_line,
    `file "alice/2024"`,
    `  | old`,
    `file "bob/2025"`,
    second_contents,
  ]
}

test "lookups that can't be changed alone are both blamed and traced" {
  found = judge(with_paired_files(`  | new`, "")).found
  expect found.causes.map(cause => cause.route.map(pair => pair.key.site.place.line))
    == [[2, 2, 4, 4, 4, 1], [3, 3, 3, 4, 4, 4, 1]]
}

test "a lookup isn't blamed just because the build fails if it's changed alone" {
  expect judge(with_paired_files(`  | old`, "")).cause_lines() == []
  expect judge(with_paired_files(`  | old`, `  append clock`)).cause_lines() == [5]
}

test "a setting in which the build fails counts as a change to the output" {
  expect judge([
    `rule "out"`,
    `  if user | equals "alice"`,
    `    append read "{clock | before "-"}.alice"`,
    `  else`,
    `    append read "{clock | before "-"}.bob"`,
    `file "2024.alice"`,
    `  | old`,
    `file "2025.bob"`,
    `  | new`,
    `file "2024.bob"`,
    `  | old`,
  ]).cause_lines() == [2, 3]
}

test "an overwritten lookup isn't blamed, even if it can't be changed alone" {
  expect judge([
    `rule "out"`,
    `  write read "notes" | overwrite "At " ""`,
    `rule "notes"`,
    `  me = user`,
    `  year = clock | before "-"`,
    `  append read "{me}/{year}"`,
    `  append "By {me}"`,
    `  append "At {year}"`,
    `file "alice/2024"`,
    `file "bob/2025"`,
  ]).cause_lines() == [4]
}

test "a variable is harmless if a lookup of another kind cancels it" {
  (filter, value) = each(("replace", `user "x"`), ("drop", "user"))
  recipes: List<Text> = [
    `rule "out"`,
    "  write read \"log\" | {filter} {value}",
    `rule "log"`,
    `  append "In {$HOME}"`,
    `  append clock`,
    `vary $HOME "/home/alice" "/home/bob"`,
  ]
  expect judge(recipes).cause_lines() == [5]
  expect judge(recipes).harmless_lines() == [4, 2]
}

test "two variables that sorting swaps are neither blamed nor traced for that" {
  (leak, line) = each((`  append clock`, 7), (`  append "Id {a | checksum}"`, 4))
  recipes: List<Str> = [
    `rule "out"`,
    `  write read "log" | sort`,
    `rule "log"`,
    `  a = $A`,
    `  append a`,
    `  append $B`,
    leak,
    `vary $A "x" "y"`,
    `vary $B "y" "x"`,
  ]
  expect judge(recipes).cause_lines() == [line]
  expect judge(recipes).traced_lines()[..2] == [2, 7]
  expect judge(recipes).verdicts().has("harmless 6 log by sort")
}
