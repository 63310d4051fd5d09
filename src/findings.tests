import ./book
import ./trace { Action }

fn findings(recipes: Str) -> Findings {
  investigate(book.parse("file \"b\"\nfile \"a\"\n" + recipes), "out")
}

test "each difference is followed by itself" {
  found = findings("""
    rule "out"
      append list "."
      append clock
      append "\{list "."}\\n\{user}" | sort | drop "o" | drop "l"
    """)
  expect found.causes.map(cause => cause.route.last()?.second else "")
    == ["a\nb\n2024-02-29 09:00:00\na\nb\n", "b\na\n2025-11-03 17:45:10\na\nb\n"]
  expect found.harmless.map(each => each.ending) is [
    :evened_out(Pair { action: :filter(:sort), .. }),
    :evened_out(Pair { action: :filter(:drop), .. }),
  ]
}

test "a scrubbed name ends at the scrubber, and the route of the leak avoids it" {
  found = findings("""
    rule "out"
      me = user
      append "\{user} \{clock}" | replace me "x"
      append "signed \{me}" | upper | lower
    """)
  expect found.harmless.map(each => each.ending)
    is [:evened_out(Pair { action: :filter(:replace), .. })]
  expect found.causes[0].route.map(pair => pair.key.site.place.line) == [4, 4, 6, 6, 6, 6, 3]
}

test "an operation in a pattern rule is explained once" {
  found = findings("""
    rule "out"
      for name in list "." | sort
        append read "\{name}.o"
    rule "%.o"
      append clock
    """)
  [cause] = found.causes else panic("expected one cause")
  expect cause.lookup.site.target == "a.o" and cause.others.map(each => each.site.target) == ["b.o"]
}

// The lines of the causes. The first line of these recipes is line 1.
fn cause_lines(recipes: [Str]) -> List<Int> {
  findings(recipes.join("\n")).causes.map(cause => cause.lookup.site.place.line - 2)
}

test "an operation with no counterpart in the other build is put down to what picked it" {
  expect cause_lines([
    `rule "out"`,
    `  append read "{user}.log"`,
    `rule "%.log"`,
    `  if stem | equals "alice"`,
    `    append clock`,
    `  append clock`,
  ]) == [2, 6]

  expect cause_lines([
    `rule "out"`,
    `  if user | equals "alice"`,
    `    append clock`,
    `  if list "." | first | equals "a"`,
    `    append "at {clock}"`,
  ]) == [2, 4]
}

test "the first build's operation is blamed where the second uses a variable" {
  expect cause_lines([
    `rule "out"`,
    `  now = clock`,
    `  if user | equals "alice"`,
    `    append clock`,
    `  else`,
    `    append now`,
  ]) == [4]
}

test "two conditions that are idle together are cleared, though the user leaks elsewhere" {
  expect cause_lines([
    `rule "out"`,
    `  if user | equals "alice"`,
    `    append clock`,
    `  if user | equals "bob"`,
    `    append clock`,
    `  append user`,
  ]) == [3, 6]
}

test "an overwritten name isn't blamed for a leak that's two picked targets away" {
  expect cause_lines([
    `rule "out"`,
    `  write read "home/{user}/log" | overwrite "Built by " "nobody"`,
    `rule "home/%/log"`,
    `  append "Built by {stem}"`,
    `  append read "mail/{user}/signature"`,
    `rule "mail/%/signature"`,
    `  append "Yours, {user}"`,
  ]) == [7]
}

test "an overwritten name isn't blamed for a line that only the first build writes" {
  expect cause_lines([
    `rule "out"`,
    `  write read "home/{user}/log" | overwrite "Built by " "nobody"`,
    `rule "home/%/log"`,
    `  append "Built by {stem}"`,
    `  if user | equals "alice"`,
    `    append "An official release"`,
  ]) == [5]
}

test "an idle name is cleared before a lookup that another can stand in for" {
  expect cause_lines([
    `rule "out"`,
    `  append "{read "{user}.log"}\n{read "common.log"}" | equals "alice" | unique`,
    `rule "%.log"`,
    `  append user`,
  ]) == [4]
}

test "a condition in a picked target is blamed, whichever build it holds in" {
  year = each("2024", "2025")
  recipes: List<Text> = [
    `rule "out"`,
    `  write read "home/{user}/log"`,
    `rule "home/%/log"`,
    `  append "Built by {stem}"`,
    "  if clock | keep \"{year}\"",
    `    append "A good year"`,
  ]
  expect cause_lines(recipes.map(line => line[..])) == [2, 5]
}

test "a lookup in a picked target isn't blamed just for keeping a mixture from failing" {
  expect cause_lines([
    `rule "out"`,
    `  write read "{user}.log"`,
    `rule "%.log"`,
    `  append "{stem} {user}"`,
    `  unused = read "{stem}/{user}"`,
    `file "alice/alice"`,
    `file "bob/bob"`,
  ]) == [2, 4]
}

test "the order is blamed when the user picks between folders that have the same names" {
  expect cause_lines([
    `rule "out"`,
    `  me = user`,
    `  append list me`,
    `file "alice/x"`,
    `file "alice/y"`,
    `file "bob/x"`,
    `file "bob/y"`,
  ]) == [3]
}

test "above the limit for combining, a name is still cleared in just the targets where it's idle" {
  reads = List.filled_by(12, n => "  append read \"{n}.o\"\n").join("")
  recipes = """
    rule "out"
      write read "all" | overwrite "By " ""
    rule "%.o"
      append read "\{user}/\{stem}.log"
    rule "%.log"
      append "By \{stem}\\nAt \{clock}"
      append stem | keep "/7"
    rule "all"

    """
  causes = findings(recipes + reads).causes
  expect causes.map(cause => (cause.lookup.site.target, cause.others.size))
    == [("alice/0.log", 11), ("7.o", 0)]
}

// The lines on the first cause's route, from the output back. The first of these is line 1.
fn traced_lines(recipes: [Str]) -> List<Int> {
  steps = findings(recipes.join("\n")).causes[0].route.filter(pair => pair.action is not :finish)
  var numbers = steps.map(pair => pair.key.site.place.line - 2).reversed()
  numbers.dedup()
  numbers
}

test "a line that one reader overwrites is only traced through the other" {
  expect traced_lines([
    `rule "out"`,
    `  append read "notes" | overwrite "By " ""`,
    `  append read "notes" | overwrite "In " ""`,
    `rule "notes"`,
    `  me = user`,
    `  append "By {me}"`,
    `  append "In {me}"`,
  ]) == [2, 7, 5]
}

test "a trace avoids a name whose own difference is overwritten" {
  expect traced_lines([
    `rule "out"`,
    `  me = read "who"`,
    `  write read "{me}.log" | overwrite "By " ""`,
    `rule "%.log"`,
    `  append "By {stem}"`,
    `  home = "/home/{read "who"}"`,
    `  append home`,
    `rule "who"`,
    `  append user`,
  ]) == [3, 7, 6, 9]
}

test "a trace avoids an idle condition that's a constant in one build" {
  expect traced_lines([
    `rule "out"`,
    `  me = user`,
    `  flag = "" | drop ""`,
    `  if me | equals "bob"`,
    `    flag = me`,
    `  home = "/home/{me | upper | lower | upper | lower}"`,
    `  if flag`,
    `    append "{home}\nend"`,
    `  else`,
    `    append "{home}\nend"`,
  ]) == [10, 6, 2]
}

test "if only a row's presence is left, the trace goes to the condition and not to its text" {
  expect traced_lines([
    `rule "out"`,
    `  write read "notes" | overwrite "In " ""`,
    `rule "notes"`,
    `  me = user`,
    `  home = me`,
    `  if me | upper | lower | upper | equals "ALICE"`,
    `    append "In {home}"`,
  ]) == [2, 7, 6, 4]
}

test "a trace follows a write that only removes rows" {
  expect traced_lines([
    `rule "out"`,
    `  write read "notes" | overwrite "By " ""`,
    `rule "notes"`,
    `  me = user`,
    `  append "extra"`,
    `  if me | equals "alice"`,
    `    write "" | drop ""`,
    `  append "By {me}"`,
  ]) == [2, 7, 6, 4]
}

test "a trace goes through a filter's argument only if that makes a surviving difference" {
  (filter, expected) = each((`replace me "x"`, [3, 6, 8]), (`replace "End" me`, [3, 2, 8]))
  expect traced_lines([
    `rule "out"`,
    `  me = read "who"`,
    "  write read \"notes\" | {filter}",
    `rule "notes"`,
    `  append "By {read "who"}\nEnd"`,
    `  append read "who" | upper | checksum`,
    `rule "who"`,
    `  append user`,
  ]) == expected
}

test "a line that sorting evens out with another lookup's is neither blamed nor traced" {
  recipes: List<Str> = [
    `rule "out"`,
    `  write read "index" | sort`,
    `rule "index"`,
    `  append list "." | first`,
    `  names = list "."`,
    `  append names | last`,
    `  append "Order: {names | join ","}"`,
  ]
  expect cause_lines(recipes) == [5]
  expect traced_lines(recipes) == [2, 7, 5]
  expect findings(recipes.join("\n")).harmless.map(each => each.ending)
    is [:evened_out(Pair { action: :filter(:sort), .. })]
}

test "a trace avoids a line that another lookup overwrites in both builds" {
  expect traced_lines([
    `rule "out"`,
    `  me = user`,
    `  append "{me}: {me}" | overwrite "{user}: " "" | replace user "x"`,
    `  loud = me | upper | lower | upper`,
    `  append loud`,
  ]) == [5, 4, 2]
}

test "an operation that only the first build ran is traced through the first build's targets" {
  found = findings("""
    rule "out"
      append read "\{list "." | first}.wrap"
      append user
    rule "%.wrap"
      append read "log"
    rule "log"
      append read "\{user}.log"
    rule "%.log"
      append clock
    """)
  [cause, _] = found.causes else panic("expected the clock and the last user")
  ends = cause.route.filter(pair => pair.action is :finish)
  expect ends.map(pair => pair.key.site.target) == ["alice.log", "log", "b.wrap", "out"]
}

test "a trace avoids a line that one build overwrites and the other sorts" {
  expect traced_lines([
    `rule "out"`,
    `  write read "index" | sort`,
    `rule "index"`,
    `  names = list "."`,
    `  append names`,
    `  if names | first | equals "a"`,
    `    write names | first`,
  ]) == [2, 7, 6, 4]
}

test "a trace avoids a sorted line whose rows are equal to those that leak" {
  expect traced_lines([
    `rule "out"`,
    `  write read "index" | sort`,
    `rule "index"`,
    `  names = list "."`,
    `  if names | first | equals "a"`,
    `    names = names | unique`,
    `  else`,
    `    append names`,
    `  append names`,
  ]) == [2, 8, 4]
}

test "a trace avoids a loop whose order is sorted away" {
  expect traced_lines([
    `rule "out"`,
    `  write read "index" | sort`,
    `rule "index"`,
    `  names = list "."`,
    `  for name in names`,
    `    if names | first | equals "a"`,
    `      append name`,
  ]) == [2, 7, 6, 4]
}

test "a line that's erased in most targets is traced through the one where it isn't" {
  reads = List.filled_by(9, n => "  append read \"{n}.o\"\n").join("")
  recipes = """
    rule "out"
      write read "all" | count
    rule "who"
      append user
    rule "%.o"
      append "\{stem}\{read "who"}" | drop "6bob"
    rule "all"

    """
  ends = findings(recipes + reads).causes[0].route.filter(pair => pair.action is :finish)
  expect ends.map(pair => pair.key.site.target) == ["who", "6.o", "all", "out"]
}

test "a trace avoids an overwritten line when every row is made equal" {
  expect traced_lines([
    `rule "out"`,
    `  write read "notes" | overwrite "" "secret"`,
    `rule "notes"`,
    `  me = user`,
    `  append me`,
    `  append me | upper | equals "BOB"`,
  ]) == [2, 6, 4]
}

test "a trace avoids an overwritten line when the leak is that another row is missing" {
  expect traced_lines([
    `rule "out"`,
    `  write read "notes" | overwrite "By " ""`,
    `rule "notes"`,
    `  names = list "."`,
    `  append "By {names | first}"`,
    `  append names | drop "b" | first | equals "a"`,
    `file "c"`,
  ]) == [2, 6, 4]
}

test "a trace avoids a variable whose two uses sorting swaps" {
  expect traced_lines([
    `rule "out"`,
    `  write read "index" | sort`,
    `rule "index"`,
    `  names = read "names"`,
    `  append read "names" | last`,
    `  append names | first`,
    `  append names | last`,
    `rule "names"`,
    `  append list "."`,
  ]) == [2, 5, 9]
}

test "a trace doesn't take an erased round of a loop to the target that it read" {
  expect traced_lines([
    `rule "out"`,
    `  write read "all" | count`,
    `rule "all"`,
    `  for name in "erased\nleaks"`,
    `    append read name`,
    `rule "erased"`,
    `  append read "who"`,
    `rule "leaks"`,
    `  append read "who" | equals "bob"`,
    `rule "who"`,
    `  append user`,
  ]) == [2, 5, 9, 11]
}

// The user and the clock together name a file, so changing only one of them fails the build.
fn with_paired_files(second_contents: Str, last_line: Str) -> List<Str> {
  [
    `rule "out"`,
    `  me = user`,
    `  year = clock | before "-"`,
    `  append read "{me}/{year}"`,
    last_line,
    `file "alice/2024"`,
    `  | old`,
    `file "bob/2025"`,
    second_contents,
  ]
}

test "lookups that can't be changed alone are both blamed and traced" {
  found = findings(with_paired_files(`  | new`, "").join("\n"))
  expect found.causes.map(cause => cause.route.map(pair => pair.key.site.place.line - 2))
    == [[2, 2, 4, 4, 4, 1], [3, 3, 3, 4, 4, 4, 1]]
}

test "a lookup isn't blamed just because the build fails if it's changed alone" {
  expect cause_lines(with_paired_files(`  | old`, "")) == []
  expect cause_lines(with_paired_files(`  | old`, `  append clock`)) == [5]
}

test "a setting in which the build fails counts as a change to the output" {
  expect cause_lines([
    `rule "out"`,
    `  if user | equals "alice"`,
    `    append read "{clock | before "-"}.alice"`,
    `  else`,
    `    append read "{clock | before "-"}.bob"`,
    `file "2024.alice"`,
    `  | old`,
    `file "2025.bob"`,
    `  | new`,
    `file "2024.bob"`,
    `  | old`,
  ]) == [2, 3]
}

test "an overwritten lookup isn't blamed, even if it can't be changed alone" {
  expect cause_lines([
    `rule "out"`,
    `  write read "notes" | overwrite "At " ""`,
    `rule "notes"`,
    `  me = user`,
    `  year = clock | before "-"`,
    `  append read "{me}/{year}"`,
    `  append "By {me}"`,
    `  append "At {year}"`,
    `file "alice/2024"`,
    `file "bob/2025"`,
  ]) == [4]
}

// The lines of the harmless lookups, each with the step at which its difference is gone.
fn harmless_lines(recipes: [Str]) -> List<(Int, Action?)> {
  findings(recipes.join("\n")).harmless.map(each => {
    action: Action? = if each.ending is :evened_out(by) { by.action } else { none }
    (each.lookup.site.place.line - 2, action)
  })
}

test "a name in a picked target is harmless if the variable that picked it also scrubs it" {
  expect harmless_lines([
    `rule "out"`,
    `  me = user`,
    `  write read "home/{me}/log" | replace me "builder"`,
    `rule "home/%/log"`,
    `  append "Built by {user}"`,
  ]).has((5, :filter(:replace)))
}

test "a stamp that would leak if both builds went its way isn't called harmless" {
  expect harmless_lines([
    `rule "out"`,
    `  if user | equals "alice"`,
    `    append clock | before "-"`,
    `  else`,
    `    unused = clock`,
    `    append "2024"`,
  ]).map(each => each.0) == [2]
}

test "a picked folder's listing is only mentioned if its counterpart got another answer" {
  (order, lines) = each((["x", "y"], 2), (["y", "x"], 1))
  expect harmless_lines([
    `rule "out"`,
    `  write list user | sort`,
    `file "alice/x"`,
    `file "alice/y"`,
    "file \"bob/{order[0]}\"",
    "file \"bob/{order[1]}\"",
  ]).size == lines
}

test "erased stamps in picked targets are grouped with the one that both builds make" {
  found = findings("""
    rule "out"
      write read "all" | overwrite "At " ""
    rule "all"
      append read "\{user}/1.log"
      append read "common.log"
      append read "\{user}/2.log"
    rule "%.log"
      append "At \{clock}"
    """)
  expect found.harmless.map(each => ([each.lookup] + each.others).map(one => one.site.target))
    == [["all"], ["alice/1.log", "common.log", "alice/2.log"], ["all"]]
}

test "a variable is harmless if a lookup of another kind cancels it" {
  (filter, value) = each(("replace", `user "x"`), ("drop", "user"))
  recipes: List<Text> = [
    `rule "out"`,
    "  write read \"log\" | {filter} {value}",
    `rule "log"`,
    `  append "In {$HOME}"`,
    `  append clock`,
    `vary $HOME "/home/alice" "/home/bob"`,
  ]
  expect cause_lines(recipes) == [5]
  expect harmless_lines(recipes).map(each => each.0) == [4, 2]
}

test "two variables that sorting swaps are neither blamed nor traced for that" {
  (leak, line) = each((`  append clock`, 7), (`  append "Id {a | checksum}"`, 4))
  recipes: List<Str> = [
    `rule "out"`,
    `  write read "log" | sort`,
    `rule "log"`,
    `  a = $A`,
    `  append a`,
    `  append $B`,
    leak,
    `vary $A "x" "y"`,
    `vary $B "y" "x"`,
  ]
  expect cause_lines(recipes) == [line]
  expect traced_lines(recipes)[..2] == [2, 7]
  expect harmless_lines(recipes).has((6, :filter(:sort)))
}

test "a trace avoids a copy that a lookup of another kind scrubs" {
  expect traced_lines([
    `rule "out"`,
    `  write read "log" | replace user "builder"`,
    `rule "log"`,
    `  home = $HOME`,
    `  append "In {home}"`,
    `  id = home | checksum`,
    `  append id`,
    `vary $HOME "/home/alice" "/home/bob"`,
  ]) == [2, 7, 6, 4]
}

test "a trace avoids a scrubbed line that also carries a variable's difference" {
  expect traced_lines([
    `rule "out"`,
    `  write read "all" | replace clock "x"`,
    `rule "all"`,
    `  append read "log"`,
    `  append read "log" | checksum`,
    `rule "log"`,
    `  append clock`,
    `  append $A`,
    `vary $A "one" "other"`,
  ]) == [2, 5, 7]
}
