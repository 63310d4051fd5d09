// Generated packages whose lookups each have several copies, some of them in ignored rows. The
// model only knows what becomes of each copy.
import ../book { Book }
import ../cases { Case }

table Source | value: Str            | first: Str {
  clock      | `clock | before "-"`  | "2024"
  user       | "user"                | "alice"
  listing    | `list "." | join "+"` | "a+b"
  path       | "$PWD"                | "one"
}

// A `summed` row is ignored, but the package also has its checksum.
table Fate    | label: Str | leaks: Bool {
  kept        | "Row"      | true
  ignored     | "Sig"      | false
  overwritten | "Gone"     | false
  summed      | "Sig sum"  | true
}

type Form = plain | branches | picked
type Slot = Int where 0 <= it <= 2

data Line { slot: Slot, form: Form, fate: Fate }

data Plan { stamps: [Source; 3], lines: List<Line>, is_sorted: Bool } where lines.size <= 5

// The stamp in slot n is on line n + 2.
fn Plan.recipes(self) -> Book {
  var text = "rule \"all\"\n"
  for slot, source in @stamps { text.add("  s{slot} = {source.value}\n") }
  for n, line in @lines {
    (label, stamp) = ("{line.fate.label} {n}", "s{line.slot}")
    text.add(match line.form {
      :plain => "  append \"{label} \{{stamp}}\"\n"
      :branches => "  if {stamp} | equals \"{@stamps[line.slot].first}\"\n"
        + "    append \"{label} one\"\n  else\n    append \"{label} other\"\n"
      :picked => "  append read \"{label} \{{stamp}}.label\"\n"
    })
  }

  book.parse(
    text + """
      rule "out"
        append read "all" | overwrite "Gone" "" {if @is_sorted { "| sort" } else { "" }}
        append read "all" | keep "Sig sum" | checksum
      rule "%.label"
        append stem
      file "a"
      file "b"
      vary $PWD "one" "two"
      """
  )
}

test "a lookup is blamed exactly when a copy reaches a row that isn't ignored" (plan: Plan) {
  set_time_limit(120s)
  recipes = plan.recipes()
  case = Case(recipes, ignoring: ["Sig"])
  leaking = Set.of(plan.lines.filter(line => line.fate.leaks).map(line => line.slot + 2))
  expect case.cause_lines() == leaking.keys().sorted()
  expect case.found.harmless == Case(recipes).found.harmless

  // Only a row that's summed may be followed or quoted, and not as a row of the goal.
  report = case.text()
  expect report.count("Traced back from the output") == case.found.causes.size
  expect not report.replace("Sig sum", "").contains("\"Sig")
  for at, line in report.lines() {
    if line.contains("out, line") { expect not report.lines()[at + 1].contains("Sig") }
  }
}
