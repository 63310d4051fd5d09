import ./book
import ./explain
import ./findings

// $OLD is only set in the first build, and $NEW in the second.
fn report(recipes: [Str]) -> Text {
  parsed = book.parse(
    recipes.join("\n") + """

      vary $OLD "1" unset
      vary $NEW unset "1"
      file "a"
      file "b"
      """
  )
  explain.findings(parsed, findings.investigate(parsed, "out"))
}

// Each lookup's verdict and line, and the target that's named first.
fn verdicts(recipes: [Str]) -> List<Text> {
  report(recipes).lines().filter_map(line => {
    (verdict, rest) = line.trim().cut(':')
    if verdict != "CAUSE" and verdict != "HARMLESS" { return none }

    place = try (try rest).cut_text("at line ").1
    "{verdict.lower_ascii()} {place.cut(',').0} {try place.cut_text("making ").1}"
  })
}

test "any filter only erases a difference in the build that runs it" {
  expect verdicts([
    `rule "out"`,
    `  names = list "."`,
    `  if $OLD`,
    "    names = names | {each("sort", "count", `drop ""`)}",
    `  append names`,
  ]) == ["cause 2 out", "cause 3 out"]
}

test "an overwrite that only finds its prefix in the first build erases nothing in the second" {
  expect verdicts([
    `rule "out"`,
    `  text = "1: {clock}"`,
    `  append text | overwrite "{$OLD}: " ""`,
  ]) == ["cause 2 out", "cause 3 out"]
}

test "a copy that gets around another lookup's drop is a cause" {
  expect verdicts([
    `rule "out"`,
    `  text = "By {user}"`,
    `  append text | drop user`,
    `  if $NEW`,
    `    append text`,
  ]) == ["cause 2 out", "cause 4 out", "harmless 3 out"]
}

test "an extra copy is still scrubbed if the stamp's own circumstance adds it" {
  expect verdicts([
    `rule "out"`,
    `  text = "By {user}"`,
    `  append text | replace user "x"`,
    `  if user | equals "bob"`,
    `    append text | replace user "x"`,
  ]) == ["cause 4 out", "harmless 2 out", "harmless 3 out"]
}

test "a stamp is only blamed in the targets where the second build keeps it" {
  expect verdicts([
    `rule "out"`,
    `  write "{read "a.o"}\n{read "b.o"}" | overwrite "a" ""`,
    `  if $OLD`,
    `    write "Stub"`,
    `rule "%.o"`,
    `  append "{stem} {clock}"`,
  ]) == ["cause 6 b.o", "cause 3 out", "harmless 6 a.o"]
}

test "a stamp that's kept is blamed though the condition that overwrites it is idle" {
  expect verdicts([
    `rule "out"`,
    `  date = clock`,
    `  if $OLD`,
    `    date = clock`,
    `  append date`,
  ]) == ["cause 2 out", "cause 4 out", "harmless 3 out"]
}

test "a stamp isn't called overwritten if the second build keeps it in the target that it picked" {
  (label, expected) = each(
    (`  append stem`, ["cause 2 out", "cause 5 alice.log"].map(line => "{line}")),
    ("", ["cause 4 alice.log", "cause 5 alice.log", "harmless 2 out"].map(line => "{line}")),
  )
  expect verdicts([
    `rule "out"`,
    `  append read "{user}.log"`,
    `rule "%.log"`,
    `  append clock`,
    `  if $OLD`,
    `    write "Stub"`,
    label,
  ]) == expected
}

test "a condition's trace follows the branch that's left, and not the overwritten one" {
  text = report([
    `rule "out"`,
    `  if $NEW`,
    `    append "Kept"`,
    `  else`,
    `    append "Lost"`,
    `  if $OLD`,
    `    write "Stub"`,
  ])
  expect text.contains(`line 3: append "Kept"`) and not text.contains("Lost")
}

test "of two lookups that one condition takes, still only one is blamed" {
  expect verdicts([
    `rule "out"`,
    `  one = $NEW`,
    `  other = user`,
    `  if "{one}{other}" | equals "1bob"`,
    `    append "Both"`,
  ]) == ["cause 2 out", "harmless 3 out"]
}

test "a lookup that spoils a row is a cause if only the first build throws that away" {
  expect verdicts([
    `rule "out"`,
    `  append "bob" | replace user "x"`,
    `  if $OLD`,
    `    write "Stub"`,
  ]) == ["cause 2 out", "cause 3 out"]
}

test "many kept lookups get the traces that a few would" {
  body: List<Text> = each([`  append "At {clock} {target}"`], [`  if $NEW`, `    append target`])
  top: List<Text> = [`rule "out"`, `  append read "all" | sort`, `  if $OLD`, `    write "Stub"`]
  reads: List<Text> = List.filled_by(30, n => "  append read \"{n}\"")
  rules = List.filled_by(30, n => ["rule \"{n}\""] + body).flat_map(rule => rule)
  [few, many] = [10, 30].map(count => report(top + rules + [`rule "all"`] + reads[..count]))
    else panic("there are two")

  expect many.count("CAUSE") == 31 and many.contains("every combination")
  expect not few.contains("every combination")
  for cause in few.split_text("\n\n") { expect many.contains(cause) }
}

// Line 4 writes the name, and each branch writes some more rows.
fn merging(in_first: Str, in_second: Str) -> List<Text> {
  verdicts([
    `rule "out"`,
    `  write read "log" | unique | overwrite "By " "nobody"`,
    `rule "log"`,
    `  append "By {user}"`,
    `  if $OLD`,
    "    append \"{in_first}\"",
    `  else`,
    "    append \"{in_second}\"",
  ])
}

test "a stamp is harmless if both outputs have as many of its overwritten rows" {
  (in_first, in_second) = each(("By alice", "By bob"), ("By bob", "By alice"))
  expect merging(in_first, in_second + `\nExtra`) == ["cause 5 log", "harmless 4 log"]
}

test "a stamp is a cause if unique leaves more of its overwritten rows in one output" {
  expect merging("By alice", `By alice\nExtra`) == ["cause 4 log", "cause 5 log"]
}

test "stamps that only differ from each other in the second build aren't both cleared" {
  expect verdicts([
    `rule "out"`,
    `  write "By {user}\nBy {$NAME}" | unique | overwrite "By " "nobody"`,
    `  append clock`,
    `vary $NAME "alice" "carol"`,
  ]) == ["cause 2 out", "cause 2 out", "cause 3 out"]
}

test "a row from a picked target is only cleared if the second build throws its own away" {
  (last, expected) = each((`"Stub"`, false), (`read "{user}.log"`, true))
  expect verdicts([
    `rule "out"`,
    `  append read "{user}.log"`,
    `  append "Title"`,
    `  if $NEW`,
    "    write {last}",
    `rule "%.log"`,
    `  if $NEW`,
    `    append "Debug"`,
  ]).has("cause 7 alice.log") == expected
}

test "a cause's trace doesn't follow a copy of its row that write threw away" {
  text = report([
    `rule "out"`,
    `  append read "symbols"`,
    `  if user | equals "bob"`,
    `    write "Stub"`,
    `  append "Kept {read "symbols" | count}"`,
    `rule "symbols"`,
    `  if $NEW`,
    `    append "Debug"`,
  ])
  expect text.contains("CAUSE: `$NEW`") and text.contains(`"Kept 0"  vs  "Kept 1"`)
  expect not text.contains("line 2: append")
}

test "a cause's trace doesn't quote a copy that's overwritten after unique" {
  text = report([
    `rule "out"`,
    `  write read "log" | unique | overwrite "By " "nobody"`,
    `rule "log"`,
    `  me = user`,
    `  append "By {me}"`,
    `  if $OLD`,
    `    append "By alice"`,
    `  else`,
    `    append "Extra"`,
    each(`  append "Home {me}"`, `  append "Home {me | upper | lower}"`),
  ])
  expect text.count(`"Home alice"  vs  "Home bob"`) == 2
  expect not text.contains("line 5: append")
}

test "a row that an unset variable leaves empty is a stamp too" {
  variable = each("$NEW", "$OLD")
  expect verdicts([
    `rule "out"`,
    "  append \"Flags: \{{variable}{each("", " | count")}}\"",
    "  if {variable}",
    `    write "Stub"`,
  ]) == ["cause 2 out", "cause 3 out"]
}

test "a stamp isn't called scrubbed if a filter only takes its other copy from the first build" {
  expect verdicts([
    `rule "out"`,
    `  text = "By {user}"`,
    `  append text | replace user "x"`,
    `  append text | drop $NEW`,
  ]) == ["cause 2 out", "cause 4 out", "harmless 3 out"]
}

test "a stamp stays harmless if another lookup cancels it in the second build" {
  expect verdicts([
    `rule "out"`,
    `  text = "By {user}"`,
    `  if $OLD`,
    `    text = "Stub"`,
    `  else`,
    `    text = text | before user`,
    `  append text`,
  ]) == ["cause 3 out", "harmless 2 out"]
}
