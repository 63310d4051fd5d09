import ./book
import ./build

// Compares the two builds of a rule with this body, and gives the first lookup that they make.
fn diverge(body: [Str]) -> (Divergence, Lookup) {
  others = "\nfile \"alice\"\n  | A\nfile \"bob\"\n  | B\nrule \"%.who\"\n  append user"
  recipes = book.parse("rule \"out\"\n  " + body.join("\n  ") + others)
  both = Divergence(build.traced(recipes, :first, "out"), build.traced(recipes, :second, "out"))
  (both, build.run(recipes, :first, ["out"]).lookups.keys()[0])
}

fn route(body: [Str]) -> List<Action> {
  (both, lookup) = diverge(body)
  both.route(lookup).map(pair => pair.action)
}

fn fate(body: [Str]) -> Ending {
  (both, lookup) = diverge(body)
  expect not both.reaches_output(lookup)
  both.ending(lookup)
}

test "a difference travels through other targets" {
  expect route([`append read "a.who" | upper`])
    == [:lookup(:user), :append, :finish, :read_file, :filter(:upper), :append, :finish]
}

test "a difference travels through a file's name" {
  expect route([`append read user`]) == [:lookup(:user), :read_file, :append, :finish]
}

test "a difference travels through a branch, whichever build takes it" {
  test_line = each(`if user | equals "alice"`, `if user | equals "bob"`)
  expect route([`a = "x"`, test_line, `  a = "y"`, `write a`])
    == [:lookup(:user), :filter(:equals), :branch, :assign, :write, :finish]
  expect route([`append "x"`, test_line, `  write "" | drop ""`])
    == [:lookup(:user), :filter(:equals), :branch, :write, :finish]
}

test "a difference travels through the number of rounds in a loop" {
  expect route([`for a in user | keep "b"`, `  append "x"`])
    == [:lookup(:user), :filter(:keep), :loop_item, :append, :finish]
}

test "where a difference ends" {
  expect fate([`a = list "."`, `a = a | sort`, `write a`, `append user`])
    is :evened_out(Pair { action: :filter(:sort), .. })
  expect fate([`append clock`, `write user`]) is :overwritten(Pair { action: :write, .. })
  expect fate([`a = clock`, `a = user`, `write a`]) is :overwritten(Pair { action: :assign, .. })
  expect fate([`a = clock`, `write user`]) is :unused
}
