import ./cases { judge }

test "an operation with no counterpart in the other build is put down to what picked it" {
  expect judge([
    `rule "out"`,
    `  append read "{user}.log"`,
    `rule "%.log"`,
    `  if stem | equals "alice"`,
    `    append clock`,
    `  append clock`,
  ]).cause_lines() == [2, 6]

  expect judge([
    `rule "out"`,
    `  if user | equals "alice"`,
    `    append clock`,
    `  if list "." | first | equals "a"`,
    `    append "at {clock}"`,
  ]).cause_lines() == [2, 4]
}

test "the first build's operation is blamed where the second uses a variable" {
  expect judge([
    `rule "out"`,
    `  now = clock`,
    `  if user | equals "alice"`,
    `    append clock`,
    `  else`,
    `    append now`,
  ]).cause_lines() == [4]
}

test "a condition in a picked target is blamed, whichever build it holds in" {
  year = each("2024", "2025")
  recipes: List<Text> = [
    `rule "out"`,
    `  write read "home/{user}/log"`,
    `rule "home/%/log"`,
    `  append "Built by {stem}"`,
    "  if clock | keep \"{year}\"",
    `    append "A good year"`,
  ]
  expect judge(recipes.map(line => line[..])).cause_lines() == [2, 5]
}

test "a lookup in a picked target isn't blamed just for keeping a mixture from failing" {
  expect judge([
    `rule "out"`,
    `  write read "{user}.log"`,
    `rule "%.log"`,
    `  append "{stem} {user}"`,
    `  unused = read "{stem}/{user}"`,
    `file "alice/alice"`,
    `file "bob/bob"`,
  ]).cause_lines() == [2, 4]
}

test "the order is blamed when the user picks between folders that have the same names" {
  expect judge([
    `rule "out"`,
    `  me = user`,
    `  append list me`,
    `file "alice/x"`,
    `file "alice/y"`,
    `file "bob/x"`,
    `file "bob/y"`,
  ]).cause_lines() == [3]
}
