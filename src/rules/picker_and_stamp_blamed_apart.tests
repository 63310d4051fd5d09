// Generated recipes in which one circumstance picks a way to go, and both ways write another.
import ../book { Book }
import ../build
import ../cases { Case }
import ../environment { Circumstance }
import ./sources { Source }

type Fork = branches | variables | pattern | exact_rules | both_targets

// Each way writes a label that says which it is, and a stamp. Either may be overwritten later.
data Part { fork: Fork, picker: Source, keeps_label: Bool, stamp: Source, keeps_stamp: Bool }

type Parts = List<Part> where it.size <= 2

// A comment names each lookup that could be blamed. Those that only the second build runs have
// none.
fn fork_lines(part: Part, n: Int) -> List<Text> {
  Part { picker, .. } = part
  stamp = "append \"Stamp \{{part.stamp.value}}\""
  named_stamp = "{stamp} # stamp {n}"
  condition = "  if {picker.value} | equals \"{picker.first}\" # picker {n}"
  reader = "  append read \"\{{picker.value}}.{n}\" # picker {n}"
  pattern: List<Text> = ["rule \"%.{n}\"", `  append "Label {stem}"`, "  {named_stamp}"]
  match part.fork {
    :branches => [
      condition,
      `    append "Label one"`,
      "    {named_stamp}",
      "  else",
      `    append "Label other"`,
      "    {stamp}",
    ]
    :variables => [
      "  one = {part.stamp.value} # stamp {n}",
      "  other = {part.stamp.value} # stamp {n}",
      condition,
      `    append "Label one\nStamp {one}"`,
      "  else",
      `    append "Label other\nStamp {other}"`,
    ]
    :pattern => [reader] + pattern
    :exact_rules => [
      reader,
      "rule \"{picker.first}.{n}\"",
      `  append "Label one"`,
      "  {named_stamp}",
      "rule \"{picker.second}.{n}\"",
      `  append "Label other"`,
      "  {stamp}",
    ]
    :both_targets => [
      "  one = read \"{picker.first}.{n}\"",
      "  other = read \"{picker.second}.{n}\"",
      reader,
    ] + pattern
  }
}

fn recipes_for(parts: [Part]) -> Book {
  var goal = "file \"a\"\nfile \"b\"\nrule \"out\"\n  append \"Title\"\n", rules = ""
  for n, part in parts {
    goal.add("  append read \"part{n}\"")
    if not part.keeps_label { goal.add(` | overwrite "Label " ""`) }
    if not part.keeps_stamp { goal.add(` | overwrite "Stamp " ""`) }
    goal.add("\n")
    rules.add("rule \"part{n}\"\n" + fork_lines(part, n).join("\n") + "\n")
  }

  book.parse(goal + rules)
}

test "a picker and a stamp are each blamed exactly when their own text is kept" (parts: Parts) {
  set_time_limit(120s)
  var kept = List<Text>()
  for n, part in parts {
    if part.keeps_label { kept.push("picker {n}") }
    if part.keeps_stamp { kept.push("stamp {n}") }
  }

  case = Case(recipes_for(parts))
  expect case.comments_on(case.cause_lines()).sorted() == kept.sorted()
  expect case.found.causes.all(cause => cause.others.is_empty())
}

// Recipes with no plan, whose two branches are often alike.
table Value | text: Str {
  clock     | "clock"
  user      | "user"
  listing   | `list "."`
  now       | "now"
  me        | "me"
  names     | "names"
  constant  | `"alice"`
  by_user   | `read "{user}.log"`
  by_order  | `read "{names | first}.log"`
}

table Tail  | text: Str {
  plain     | ""
  sort      | "| sort"
  first     | "| first"
  overwrite | `| overwrite "By " ""`
  scrub     | `| replace me "x"`
}

type Line = (Value, Tail)

data Branches { picker: Source, then: Line, otherwise: Line? }

data Unplanned { steps: List<Branches>, logged: Source, last: Tail } where steps.size <= 3

fn Unplanned.recipes(self) -> Book {
  var text = """
    file "a"
    file "b"
    rule "out"
      me = user
      write read "body" {@last.text}
    rule "%.log"
      append "By \{stem}"
      append {@logged.value}
    rule "body"
      now = clock
      me = user
      names = list "."

    """
  for step in @steps {
    otherwise = step.otherwise else step.then
    text.add("  if {step.picker.value} | equals \"{step.picker.first}\"\n")
    text.add("    append {step.then.0.text} {step.then.1.text}\n")
    text.add("  else\n    append {otherwise.0.text} {otherwise.1.text}\n")
  }

  book.parse(text)
}

fn output_with(take recipes: Book, same: [Circumstance]) -> Text {
  for circumstance in same { recipes.environments.make_same(circumstance) }
  build.run(recipes, :second, ["out"]).outputs[0]
}

test "a circumstance that can't change the output is never blamed" (unplanned: Unplanned) {
  set_time_limit(120s)
  recipes = unplanned.recipes()
  causes = Case(recipes).found.causes
  expect causes.is_empty()
    == (output_with(recipes, []) == output_with(recipes, environment.built_in))

  for cause in causes {
    blamed = cause.lookup.question.circumstance()
    others = environment.built_in.filter(other => other != blamed)
    var changes_output = false
    for same in [[], [others[0]], [others[1]], others] {
      if output_with(recipes, same) != output_with(recipes, same + [blamed]) {
        changes_output = true
      }
    }

    expect changes_output
  }
}
