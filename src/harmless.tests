import ./cases { judge, judge_with, old_and_new }

test "a name in a picked target is harmless if the variable that picked it also scrubs it" {
  expect judge([
    `rule "out"`,
    `  me = user`,
    `  write read "home/{me}/log" | replace me "builder"`,
    `rule "home/%/log"`,
    `  append "Built by {user}"`,
  ])
    .verdicts()
    .has("harmless 5 home/alice/log by replace")
}

test "a stamp that would leak if both builds went its way isn't called harmless" {
  expect judge([
    `rule "out"`,
    `  if user | equals "alice"`,
    `    append clock | before "-"`,
    `  else`,
    `    unused = clock`,
    `    append "2024"`,
  ]).harmless_lines() == [2]
}

test "a picked folder's listing is only mentioned if its counterpart got another answer" {
  (order, lines) = each((["x", "y"], 2), (["y", "x"], 1))
  expect judge([
    `rule "out"`,
    `  write list user | sort`,
    `file "alice/x"`,
    `file "alice/y"`,
    "file \"bob/{order[0]}\"",
    "file \"bob/{order[1]}\"",
  ]).harmless_lines().size == lines
}

test "a stamp isn't called overwritten if the second build keeps it in the target that it picked" {
  (label, expected) = each(
    (`  append stem`, ["cause 2 out", "cause 5 alice.log"].map(line => "{line}")),
    ("", ["cause 4 alice.log", "cause 5 alice.log", "harmless 2 out"].map(line => "{line}")),
  )
  expect judge_with(old_and_new, [
    `rule "out"`,
    `  append read "{user}.log"`,
    `rule "%.log"`,
    `  append clock`,
    `  if $OLD`,
    `    write "Stub"`,
    label,
  ]).verdicts() == expected
}
