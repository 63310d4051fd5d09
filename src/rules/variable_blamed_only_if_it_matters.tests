// Generated recipes with environment variables, checked against builds of every setting.
import ../book
import ../build
import ../cases { Case }

table Value | text: Str {
  unset     | "unset"
  empty     | `""`
  alice     | `"alice"`
  bob       | `"bob"`
}

table Source | text: Str {
  a          | "$A"
  b          | "$B"
  c          | "$C"
  user       | "user"
}

type Use = write_out | quote | overwritten | condition | nested_condition | pick | scrub

data Plan {
  a: (Value, Value),
  b: (Value, Value),
  c: (Value, Value),
  lines: List<(Use, Source, Source)>,
} where lines.size <= 4

fn Use.lines(self, one: Str, other: Str) -> Text {
  match self {
    :write_out => "  append {one}\n"
    :quote => "  text = \"\{text}\\n[\{{one}}]\"\n"
    :overwritten => "  append \"By \{{one}}\" | overwrite \"By \" \"\"\n"
    :condition => "  if {one}\n    append {other}\n  else\n    append {other}\n"
    :nested_condition => "  if {one} | equals \"bob\"\n    if {other}\n      append \"both\"\n"
    :pick => "  append read \"x\{{one}}.log\"\n"
    :scrub => "  text = text | replace {one} \"x\"\n"
  }
}

fn Plan.text(self) -> Text {
  var text = "rule \"out\"\n  text = \"alice\"\n"
  for (use, one, other) in @lines { text.add(use.lines(one.text, other.text)) }
  text.add("  append text\nrule \"%.log\"\n  append $C\n")
  for (name, values) in [("A", @a), ("B", @b), ("C", @c)] {
    text.add("vary ${name} {values.0.text} {values.1.text}\n")
  }

  text
}

// The output when these circumstances have their second value, as written into the recipe file. Bit
// 0 is for $A, bit 1 for $B, bit 2 for $C and bit 3 for the user.
fn Plan.output(self, changed: Int) -> Text {
  pairs = [@a, @b, @c, (Value.alice, Value.bob)]
  var text = @text()
  for at, source in Source.all {
    value = if (changed >> at) & 1 == 1 { pairs[at].1 } else { pairs[at].0 }
    text.add("vary {source.text} {value.text} {value.text}\n")
  }

  build.run(book.parse(text), :first, ["out"]).outputs[0]
}

test "a variable is only blamed if its own two values can change the output" (plan: Plan) {
  set_time_limit(120s)
  case = Case(book.parse(plan.text()))
  outputs = List.filled_by(16, changed => plan.output(changed))
  expect case.found.causes.is_empty() == (outputs[0] == outputs[15])

  report = case.text()
  for at, source in Source.all {
    if not any changed in 0..16 { outputs[changed] != outputs[changed ^ (1 << at)] } {
      expect not report.contains("CAUSE: `{source.text}`")
    }
  }

  for (name, values) in [("A", plan.a), ("B", plan.b), ("C", plan.c)] {
    if values.0 == values.1 { expect not report.contains("`${name}`") }
  }
}

test "a variable with the user's values gets the user's report" (plan: Plan) {
  set_time_limit(120s)

  // The clock takes the place of $A, and no other variable differs.
  alone = plan.text().replace("$A", "clock").replace("vary clock", "vary $A")
    + "vary $B unset unset\nvary $C \"c\" \"c\"\nvary $USR \"alice\" \"bob\"\n"
  expect Case(book.parse(alone.replace("user", "$USR"))).text().replace("$USR", "user")
    == Case(book.parse(alone)).text()
}

test "a variable is blamed if it only matters once five others have changed" {
  names = "ABCDEF".char_list()
  var text = names.map(name => "vary ${name} unset \"1\"\n").join("") + "rule \"out\"\n"
  for depth, name in names { text.add("{"  ".repeat(depth + 1)}if ${name}\n") }
  text.add("{"  ".repeat(7)}append \"all\"\n")
  expect Case(book.parse(text))
    .text()
    .starts_with("\n  CAUSE: `$A` at line 8, column 6, making out\n")
}

test "the limit on combinations is for each variable" {
  count = each(10, 11)
  text = "vary $A \"1\" \"2\"\nvary $B \"3\" \"4\"\nrule \"out\"\n"
    + "  append $A\n".repeat(count)
    + "  append $B\n"
  expect Case(book.parse(text)).text().contains("every combination") == (count == 11)
}
