import ./blame
import ./book
import ./cases { judge }

test "among many lookups, one isn't pinned if it matters in some other setting" {
  reads = List.filled_by(12, n => "  append read \"{n}.o\"\n").join("")
  recipes = book.parse("""
    vary $A "one" "other"
    vary $B unset "1"
    rule "%.o"
      append read "\{$A}/\{stem}.log"
    rule "%.log"
      append clock
      if $B
        append stem | keep "/7"
    rule "out"
    {reads}
    """)
  bench = Bench(recipes, "out")
  actual = bench.actual()
  verdict = blame.assign(bench, actual)
  settings = recipes.environments.settings()
  expect with_idle_causes(bench, verdict, settings[..1]) is some(hasty)
    and hasty.any(lookup => lookup.site.target == "7.o")

  pinned = more_pins(bench, actual, verdict)?.lookups else panic("most of the names are idle")
  expect pinned == with_idle_causes(bench, verdict, settings)
  expect pinned.any(lookup => lookup.site.target == "6.o")
  expect not pinned.any(lookup => lookup.site.target == "7.o")
}

test "two conditions that are idle together are cleared, though the user leaks elsewhere" {
  expect judge([
    `rule "out"`,
    `  if user | equals "alice"`,
    `    append clock`,
    `  if user | equals "bob"`,
    `    append clock`,
    `  append user`,
  ]).cause_lines() == [3, 6]
}

test "an overwritten name isn't blamed for a leak that's two picked targets away" {
  expect judge([
    `rule "out"`,
    `  write read "home/{user}/log" | overwrite "Built by " "nobody"`,
    `rule "home/%/log"`,
    `  append "Built by {stem}"`,
    `  append read "mail/{user}/signature"`,
    `rule "mail/%/signature"`,
    `  append "Yours, {user}"`,
  ]).cause_lines() == [7]
}

test "an overwritten name isn't blamed for a line that only the first build writes" {
  expect judge([
    `rule "out"`,
    `  write read "home/{user}/log" | overwrite "Built by " "nobody"`,
    `rule "home/%/log"`,
    `  append "Built by {stem}"`,
    `  if user | equals "alice"`,
    `    append "An official release"`,
  ]).cause_lines() == [5]
}

test "an idle name is cleared before a lookup that another can stand in for" {
  expect judge([
    `rule "out"`,
    `  append "{read "{user}.log"}\n{read "common.log"}" | equals "alice" | unique`,
    `rule "%.log"`,
    `  append user`,
  ]).cause_lines() == [4]
}

test "above the limit for combining, a name is still cleared in just the targets where it's idle" {
  reads = List.filled_by(12, n => "  append read \"{n}.o\"\n").join("")
  recipes = """
    rule "out"
      write read "all" | overwrite "By " ""
    rule "%.o"
      append read "\{user}/\{stem}.log"
    rule "%.log"
      append "By \{stem}\\nAt \{clock}"
      append stem | keep "/7"
    rule "all"

    """
  causes = judge([recipes + reads]).found.causes
  expect causes.map(cause => (cause.lookup.site.target, cause.others.size))
    == [("alice/0.log", 11), ("7.o", 0)]
}
