import ./cases { judge, judge_with, old_and_new }

test "a line that one reader overwrites is only traced through the other" {
  expect judge([
    `rule "out"`,
    `  append read "notes" | overwrite "By " ""`,
    `  append read "notes" | overwrite "In " ""`,
    `rule "notes"`,
    `  me = user`,
    `  append "By {me}"`,
    `  append "In {me}"`,
  ]).traced_lines() == [2, 7, 5]
}

test "a trace avoids a name whose own difference is overwritten" {
  expect judge([
    `rule "out"`,
    `  me = read "who"`,
    `  write read "{me}.log" | overwrite "By " ""`,
    `rule "%.log"`,
    `  append "By {stem}"`,
    `  home = "/home/{read "who"}"`,
    `  append home`,
    `rule "who"`,
    `  append user`,
  ]).traced_lines() == [3, 7, 6, 9]
}

test "a trace avoids an idle condition that's a constant in one build" {
  expect judge([
    `rule "out"`,
    `  me = user`,
    `  flag = "" | drop ""`,
    `  if me | equals "bob"`,
    `    flag = me`,
    `  home = "/home/{me | upper | lower | upper | lower}"`,
    `  if flag`,
    `    append "{home}\nend"`,
    `  else`,
    `    append "{home}\nend"`,
  ]).traced_lines() == [10, 6, 2]
}

test "if only a row's presence is left, the trace goes to the condition and not to its text" {
  expect judge([
    `rule "out"`,
    `  write read "notes" | overwrite "In " ""`,
    `rule "notes"`,
    `  me = user`,
    `  home = me`,
    `  if me | upper | lower | upper | equals "ALICE"`,
    `    append "In {home}"`,
  ]).traced_lines() == [2, 7, 6, 4]
}

test "a trace follows a write that only removes rows" {
  expect judge([
    `rule "out"`,
    `  write read "notes" | overwrite "By " ""`,
    `rule "notes"`,
    `  me = user`,
    `  append "extra"`,
    `  if me | equals "alice"`,
    `    write "" | drop ""`,
    `  append "By {me}"`,
  ]).traced_lines() == [2, 7, 6, 4]
}

test "a trace goes through a filter's argument only if that makes a surviving difference" {
  (filter, expected) = each((`replace me "x"`, [3, 6, 8]), (`replace "End" me`, [3, 2, 8]))
  expect judge([
    `rule "out"`,
    `  me = read "who"`,
    "  write read \"notes\" | {filter}",
    `rule "notes"`,
    `  append "By {read "who"}\nEnd"`,
    `  append read "who" | upper | checksum`,
    `rule "who"`,
    `  append user`,
  ]).traced_lines() == expected
}

test "a line that sorting evens out with another lookup's is neither blamed nor traced" {
  recipes: List<Str> = [
    `rule "out"`,
    `  write read "index" | sort`,
    `rule "index"`,
    `  append list "." | first`,
    `  names = list "."`,
    `  append names | last`,
    `  append "Order: {names | join ","}"`,
  ]
  expect judge(recipes).cause_lines() == [5]
  expect judge(recipes).traced_lines() == [2, 7, 5]
  expect judge(recipes).found.harmless.map(each => each.ending)
    is [:evened_out(Pair { action: :filter(:sort), .. })]
}

test "a trace avoids a line that another lookup overwrites in both builds" {
  expect judge([
    `rule "out"`,
    `  me = user`,
    `  append "{me}: {me}" | overwrite "{user}: " "" | replace user "x"`,
    `  loud = me | upper | lower | upper`,
    `  append loud`,
  ]).traced_lines() == [5, 4, 2]
}

test "an operation that only the first build ran is traced through the first build's targets" {
  recipes = """
    rule "out"
      append read "\{list "." | first}.wrap"
      append user
    rule "%.wrap"
      append read "log"
    rule "log"
      append read "\{user}.log"
    rule "%.log"
      append clock
    """
  found = judge([recipes]).found
  [cause, _] = found.causes else panic("expected the clock and the last user")
  ends = cause.route.filter(pair => pair.action is :finish)
  expect ends.map(pair => pair.key.site.target) == ["alice.log", "log", "b.wrap", "out"]
}

test "a trace avoids a line that one build overwrites and the other sorts" {
  expect judge([
    `rule "out"`,
    `  write read "index" | sort`,
    `rule "index"`,
    `  names = list "."`,
    `  append names`,
    `  if names | first | equals "a"`,
    `    write names | first`,
  ]).traced_lines() == [2, 7, 6, 4]
}

test "a trace avoids a sorted line whose rows are equal to those that leak" {
  expect judge([
    `rule "out"`,
    `  write read "index" | sort`,
    `rule "index"`,
    `  names = list "."`,
    `  if names | first | equals "a"`,
    `    names = names | unique`,
    `  else`,
    `    append names`,
    `  append names`,
  ]).traced_lines() == [2, 8, 4]
}

test "a trace avoids a loop whose order is sorted away" {
  expect judge([
    `rule "out"`,
    `  write read "index" | sort`,
    `rule "index"`,
    `  names = list "."`,
    `  for name in names`,
    `    if names | first | equals "a"`,
    `      append name`,
  ]).traced_lines() == [2, 7, 6, 4]
}

test "a line that's erased in most targets is traced through the one where it isn't" {
  reads = List.filled_by(9, n => "  append read \"{n}.o\"\n").join("")
  recipes = """
    rule "out"
      write read "all" | count
    rule "who"
      append user
    rule "%.o"
      append "\{stem}\{read "who"}" | drop "6bob"
    rule "all"

    """
  ends = judge([recipes + reads]).found.causes[0].route.filter(pair => pair.action is :finish)
  expect ends.map(pair => pair.key.site.target) == ["who", "6.o", "all", "out"]
}

test "a trace avoids an overwritten line when every row is made equal" {
  expect judge([
    `rule "out"`,
    `  write read "notes" | overwrite "" "secret"`,
    `rule "notes"`,
    `  me = user`,
    `  append me`,
    `  append me | upper | equals "BOB"`,
  ]).traced_lines() == [2, 6, 4]
}

test "a trace avoids an overwritten line when the leak is that another row is missing" {
  expect judge_with("", [
    `rule "out"`,
    `  write read "notes" | overwrite "By " ""`,
    `rule "notes"`,
    `  names = list "."`,
    `  append "By {names | first}"`,
    `  append names | drop "b" | first | equals "a"`,
    `file "b"`,
    `file "a"`,
    `file "c"`,
  ]).traced_lines() == [2, 6, 4]
}

test "a trace avoids a variable whose two uses sorting swaps" {
  expect judge([
    `rule "out"`,
    `  write read "index" | sort`,
    `rule "index"`,
    `  names = read "names"`,
    `  append read "names" | last`,
    `  append names | first`,
    `  append names | last`,
    `rule "names"`,
    `  append list "."`,
  ]).traced_lines() == [2, 5, 9]
}

test "a trace doesn't take an erased round of a loop to the target that it read" {
  expect judge([
    `rule "out"`,
    `  write read "all" | count`,
    `rule "all"`,
    `  for name in "erased\nleaks"`,
    `    append read name`,
    `rule "erased"`,
    `  append read "who"`,
    `rule "leaks"`,
    `  append read "who" | equals "bob"`,
    `rule "who"`,
    `  append user`,
  ]).traced_lines() == [2, 5, 9, 11]
}

test "a trace avoids a copy that a lookup of another kind scrubs" {
  expect judge([
    `rule "out"`,
    `  write read "log" | replace user "builder"`,
    `rule "log"`,
    `  home = $HOME`,
    `  append "In {home}"`,
    `  id = home | checksum`,
    `  append id`,
    `vary $HOME "/home/alice" "/home/bob"`,
  ]).traced_lines() == [2, 7, 6, 4]
}

test "a trace avoids a scrubbed line that also carries a variable's difference" {
  expect judge([
    `rule "out"`,
    `  write read "all" | replace clock "x"`,
    `rule "all"`,
    `  append read "log"`,
    `  append read "log" | checksum`,
    `rule "log"`,
    `  append clock`,
    `  append $A`,
    `vary $A "one" "other"`,
  ]).traced_lines() == [2, 5, 7]
}

test "a condition's trace follows the branch that's left, and not the overwritten one" {
  text = judge_with(old_and_new, [
    `rule "out"`,
    `  if $NEW`,
    `    append "Kept"`,
    `  else`,
    `    append "Lost"`,
    `  if $OLD`,
    `    write "Stub"`,
  ]).text()
  expect text.contains(`line 3: append "Kept"`) and not text.contains("Lost")
}

test "many kept lookups get the traces that a few would" {
  body: List<Text> = each([`  append "At {clock} {target}"`], [`  if $NEW`, `    append target`])
  top: List<Text> = [`rule "out"`, `  append read "all" | sort`, `  if $OLD`, `    write "Stub"`]
  reads: List<Text> = List.filled_by(30, n => "  append read \"{n}\"")
  rules = List.filled_by(30, n => ["rule \"{n}\""] + body).flat_map(rule => rule)
  [few, many] = [10, 30].map(
    count => judge_with(old_and_new, top + rules + [`rule "all"`] + reads[..count]).text()
  ) else panic("there are two")

  expect many.count("CAUSE") == 31 and many.contains("every combination")
  expect not few.contains("every combination")
  for cause in few.split_text("\n\n") { expect many.contains(cause) }
}

test "a cause's trace doesn't follow a copy of its row that write threw away" {
  text = judge_with(old_and_new, [
    `rule "out"`,
    `  append read "symbols"`,
    `  if user | equals "bob"`,
    `    write "Stub"`,
    `  append "Kept {read "symbols" | count}"`,
    `rule "symbols"`,
    `  if $NEW`,
    `    append "Debug"`,
  ]).text()
  expect text.contains("CAUSE: `$NEW`") and text.contains(`"Kept 0"  vs  "Kept 1"`)
  expect not text.contains("line 2: append")
}

test "a cause's trace doesn't quote a copy that's overwritten after unique" {
  text = judge_with(old_and_new, [
    `rule "out"`,
    `  write read "log" | unique | overwrite "By " "nobody"`,
    `rule "log"`,
    `  me = user`,
    `  append "By {me}"`,
    `  if $OLD`,
    `    append "By alice"`,
    `  else`,
    `    append "Extra"`,
    each(`  append "Home {me}"`, `  append "Home {me | upper | lower}"`),
  ]).text()
  expect text.count(`"Home alice"  vs  "Home bob"`) == 2
  expect not text.contains("line 5: append")
}
