import ./book
import ./cases { Case, judge_with }

const path_and_sources = """
  vary $PWD "/one" "/two"
  file "src/a"
  file "src/b"
  """

// Line 4 looks something up, and writes it in the clear and as a checksum.
fn scrubbing(lookup: Str, filters: Str, more: [Str] = []) -> List<Text> {
  (goal, stamp) = ("  write read \"log\" | {filters}", "  stamp = {lookup}")
  judge_with(
    path_and_sources,
    [`rule "out"`, goal[..], `rule "log"`, stamp[..]]
      + more
      + [`  append "In {stamp}/x"`, `  append stamp | checksum`],
  ).verdicts()
}

test "any kind of lookup can scrub, from anywhere in the first argument" {
  lookup = each("$PWD", "user", "clock", `(clock | before "-")`, `(list "src" | join "+")`)
  argument: Text = each(lookup, "\"In \{{lookup}}/\"", "(\"?\" | replace \"?\" {lookup})")
  expect scrubbing(lookup, "replace {argument} \".\"")
    == ["cause 4 log", "harmless 2 out by replace"]
}

test "rows that something else adds or moves don't hide a scrubber" {
  expect scrubbing("$PWD", `replace $PWD "."`, [`  if user | equals "bob"`, `    append "Debug"`])
    == ["cause 4 log", "cause 5 log", "harmless 2 out by replace"]
  expect scrubbing("$PWD", `replace $PWD "."`, [
    `  for x in list "src"`,
    `    append "{stamp}/{x}"`,
  ]) == ["cause 4 log", "cause 5 log", "harmless 2 out by replace"]
}

test "a scrubber in a loop is judged over all its rounds, whatever their order" {
  expect judge_with(path_and_sources, [
    `rule "out"`,
    `  dir = $PWD`,
    `  for name in list "src"`,
    `    append "{dir}/{name}" | replace $PWD "."`,
    `  append dir`,
  ]).verdicts() == ["cause 2 out", "cause 3 out", "harmless 4 out by replace"]
}

test "a scrubber in a picked target is judged as if both builds had picked it" {
  expect judge_with(path_and_sources, [
    `rule "out"`,
    `  append read "{user}.log"`,
    `rule "%.log"`,
    `  dir = $PWD`,
    `  append "{stem} in {dir}" | replace $PWD "."`,
    `  append dir`,
  ]).verdicts() == ["cause 2 out", "cause 4 alice.log", "harmless 5 alice.log by replace"]
}

test "a replace that spoils a row is still blamed" {
  text = each(`"/one"`, `"/one\n/two"`, `"/two\n{"" | drop ""}/one/two"`)
  expect judge_with(path_and_sources, [`rule "out"`, "  append {text} | replace $PWD \".\""])
      .verdicts()
    == ["cause 2 out"]
  expect judge_with(path_and_sources, [
    `rule "out"`,
    "  write \"\{read \"log\"}\\n\{{text}}\" | replace $PWD \".\"",
    `rule "log"`,
    `  append user | equals "bob" | replace "bob" "two\nrows"`,
  ]).verdicts() == ["cause 4 log", "cause 2 out"]
}

test "a lookup in the second argument is no scrubber" {
  expect judge_with(path_and_sources, [`rule "out"`, `  append "here" | replace "here" $PWD`])
      .verdicts()
    == ["cause 2 out"]
}

test "a lookup can scrub in one target, and spoil a row in another" {
  recipes = book.parse("""
    rule "out"
      append read "clean.o"
      append read "alice.o"
    rule "%.o"
      me = user
      append "\{stem} by \{me}" | replace user "x"
      append me
    """)
  expect find(recipes, "out").keys().map(lookup => lookup.site.target) == ["clean.o"]
}

// A row of a generated log, which `me` and the clock fill in.
table Line  | code: Str                                    | spoils: Bool {
  constant  | `"text"`                                     | false
  scrubbed  | `"by {me}"`                                  | false
  missed    | `me | upper`                                 | false
  dated     | `now`                                        | false
  added     | `now | keep "2025"`                          | false
  listed    | `list "src" | replace "a" "a by {me}"`       | false
  only_once | `"thanks to alice"`                          | true
  swapped   | `"alice\nbob"`                               | true
  half_done | `"by {me} at {now}"`                         | true
  extra     | `now | keep "2025" | replace now "new {me}"` | true
}

type Lines = List<Line> where it.size <= 6

test "a lookup scrubs exactly when no row that it changes is left differing" (log: Lines) {
  recipes = book.parse("""
    file "src/a"
    file "src/b"
    rule "out"
      write read "log" | replace user "x"
    rule "log"
      me = user
      now = clock
    {log.map(line => "  append {line.code}\n").join("")}
    """)
  scrubs = not log.any(line => line.spoils)
  expect find(recipes, "out").any((lookup, _) => lookup.site.target == "out") == scrubs

  found = Case(recipes).found
  if scrubs {
    expect found.harmless.any(each => {
      each.lookup.site.target == "out"
        and each.ending is :evened_out(Pair { action: :filter(:replace), .. })
    })
  }
}

test "a named scrubber is harmless if its replace changes no row" {
  expect judge_with(path_and_sources, [
    `rule "out"`,
    `  other = user | replace "alice" "/two" | replace "bob" "/one"`,
    each(`  top = $PWD`, `  top = read "top"`),
    `  append other | replace top "."`,
    `rule "top"`,
    `  append $PWD`,
  ]).verdicts() is ["cause 2 out", "harmless 3 out by replace" | "harmless 6 top by replace"]
}

test "a harmless scrubber doesn't hide a replace that spoils a row before it" {
  (outer, stamp) = (each("user", "me"), each(`"text"`, `"By {user}"`))
  case = judge_with(path_and_sources, [
    `rule "out"`,
    `  me = user`,
    `  inner = "alice in wonderland" | replace user "x"`,
    "  append \"\{inner}\\n\{{stamp}}\" | replace {outer} \"x\"",
    `  append clock`,
  ])
  expect case.cause_lines() == [3, 5]
}

// For each `replace` of the user's name, whether that's looked up at the top of the rule.
type Passes = List<Bool> where 1 <= it.size <= 4

test "the first of several passes is blamed for a row that it spoils" (
  passes: Passes,
  has_stamp: Bool,
) {
  var recipes: List<Text> = [`rule "out"`, `  append clock`, `  text = "thanks to alice"`]
  for at in 0..passes.size { recipes.push("  me{at} = user") }
  if has_stamp { recipes.push(`  text = "{text}\nby {user}"`) }

  spoiler = if passes[0] { 4 } else { recipes.size + 1 }
  for at, is_named in passes {
    recipes.push("  text = text | replace {if is_named { "me{at}" } else { "user" }} \"x\"")
  }

  recipes.push("  append text")
  expect judge_with(path_and_sources, recipes).cause_lines() == [2, spoiler]
}
