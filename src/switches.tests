// Generated packages in which a switch makes just one build scrub a stamp. The outputs then differ
// in that row whatever the stamp is, so both are causes, however the recipe is put.
import ./book { Book }
import ./cases { Case }

table Switch | value: Str | in_first: Str    | in_second: Str {
  variable   | "$MODE"    | `equals "one"`   | `equals "two"`
  user       | "user"     | `equals "alice"` | `equals "bob"`
  clock      | "clock"    | `keep "2024"`    | `keep "2025"`
}

table Stamp | value: Str | scrubber: Str {
  user      | "user"     | "user"
  path      | "$PWD"     | "$PWD"
  home      | "$HOME"    | "user"
}

type Form = branches | assignment | nested | loop_round | prepared | picked_target

data Plan {
  switch: Switch,
  stamp: Stamp,
  form: Form,
  is_in_first: Bool,
  is_scrubber_named: Bool,
  drops_row: Bool,
  has_time_in_row: Bool,
  has_signature: Bool,
}

// A comment names each lookup that should be blamed.
fn Plan.recipes(self) -> Book {
  scrubber = if @is_scrubber_named { "name" } else { @stamp.scrubber }
  scrub: Text = if @drops_row { "drop {scrubber}" } else { "replace {scrubber} \"x\"" }
  check = if @is_in_first { @switch.in_first } else { @switch.in_second }
  is_on = "{@switch.value} | {check}"
  body: List<Text> = match @form {
    :branches => [
      "if {is_on} # switch",
      "  append read \"log\" | {scrub}",
      "else",
      `  append read "log"`,
    ]
    :assignment => ["if {is_on} # switch", "  text = text | {scrub}", "append text"]
    :nested => ["if {is_on} # switch", "  if $CI", "    text = text | {scrub}", "append text"]
    :loop_round => ["for round in {is_on} # switch", "  text = text | {scrub}", "append text"]
    :prepared => [
      "clean = text | {scrub}",
      "if {is_on} # switch",
      "  append clean",
      "else",
      "  append text",
    ]
    :picked_target => ["append read \"\{{is_on} | count}.log\" # switch"]
  }

  book.parse("""
    vary $MODE "one" "two"
    vary $PWD "/one" "/two"
    vary $HOME "/home/alice" "/home/bob"
    vary $KEY "k1" "k2"
    vary $CI {if @is_in_first { `"1" unset` } else { `unset "1"` }}
    rule "log"
      append "Title"
      time = {if @has_time_in_row { "clock # time" } else { `"noon"` }}
      append "By \{{@stamp.value}} at \{time}" # stamp
    rule "0.log"
      append read "log"
    rule "1.log"
      name = {@stamp.scrubber}
      append read "log" | {scrub}
    rule "out"
      name = {@stamp.scrubber}
      text = read "log"
      {body.join("\n  ")}
      append {if @has_signature { `"Sig {$KEY}"` } else { `"End"` }}
    """)
}

test "a switch that makes one build scrub is a cause, along with the stamp" (plan: Plan) {
  set_time_limit(120s)
  prefixes: List<Str> = if plan.has_signature { ["Sig"] } else { [] }
  case = Case(plan.recipes(), ignoring: prefixes)
  names = case.comments_on(case.cause_lines())
  expect names.has("switch")
  expect case.found.causes.all(cause => not cause.route.is_empty())

  // A scrub that only the first build runs is another matter.
  if plan.is_in_first { return }
  expect names.filter(name => name != "time").sorted() == ["stamp", "switch"]
}

test "a stamp that's dropped is no switch, though an overwritten copy of it is a loop's item" {
  recipes = book.parse("""
    rule "out"
      append read "log" | drop user
      for item in read "log" | first | overwrite "By " "x"
        append read "log" | overwrite "By " user
    rule "log"
      append "By \{user}"
      append user | upper
    """)
  expect Case(recipes).cause_lines() == [7, 4]
}

test "a lookup that both turns a scrub on and says what to scrub is a cause" {
  (more, expected) = each(("", 2), (" at \{clock}", 3))
  recipes = book.parse("""
    rule "out"
      me = user
      text = "By \{user}{more}"
      if me | equals "bob"
        text = text | replace me "x"
      append text
    """)
  expect Case(recipes).cause_lines() == [2, 3, 3][..expected]
}
