// Generated and damaged recipes, whose outputs say whether there has to be a cause.
import ../book
import ../build
import ../explain
import ../findings
import ../ignoring { Ignored }

// Recipes with no plan: any statement, on any value, in any of three targets.
table Source | text: Str {
  clock      | "clock"
  user       | "user"
  listing    | `list "."`
  inner      | `list (list "." | first)`
  variable   | "a"
  other      | "b"
  lower      | `read "{stem}x.t"`
  home       | `read "{user}/{a | keep "nothing"}name"`
  both       | `"{a}\n{b}"`
}

table Tail | text: Str {
  plain    | ""
  sort     | "| sort"
  first    | "| first"
  count    | "| count"
  equals   | "| equals a"
  keep     | `| keep "b"`
  replace  | `| replace b "x"`
  unique   | "| sort | unique | checksum"
}

table Head | text: Str     | opens_block: Bool {
  append   | "append"      | false
  write    | "write"       | false
  set_a    | "a ="         | false
  set_b    | "b ="         | false
  branch   | "if"          | true
  repeat   | "for item in" | true
}

type Line = (Head, Source, Tail)
type Lines = List<Line> where it.size <= 6

fn rule_with(body: [Line]) -> Text {
  var text = "rule \"%.t\"\n  a = user\n  b = user\n", is_inside = false
  for (head, source, tail) in body {
    if head.opens_block and is_inside { continue }
    text.add("{if is_inside { "    " } else { "  " }}{head.text} {source.text} {tail.text}\n")
    is_inside = head.opens_block
  }

  if is_inside { text + "    append a\n" } else { text }
}

const homes = """
  file "alice/name"
    | Al
  file "bob/name"
    | Bo
  file "bob/more"
  rule "xxx.t"
    append list "bob"

  """

test "any recipe gets a cause exactly when its outputs differ" (body: Lines) {
  recipes = book.parse(homes + rule_with(body))
  first = build.run(recipes, :first, ["x.t"])
  second = build.run(recipes, :second, ["x.t"])
  found = findings.investigate(recipes, "x.t")

  expect found.causes.is_empty() == (first.outputs == second.outputs)
  for cause in found.causes {
    circumstance = cause.lookup.question.circumstance()
    expect first.lookups.has(cause.lookup)
    expect second.lookups.any(lookup => lookup.question.circumstance() == circumstance)
    expect cause.route.first()?.key.site == cause.lookup.site
    expect cause.route.last() is some(end)
      and end.action is :finish
      and end.key.site.target == "x.t"
  }

  expect explain.findings(recipes, found).count("CAUSE") == found.causes.size
}

table Prefix  | text: Str {
  first_user  | "a"
  second_user | "b"
  time        | "202"
  home        | "Al"
  unused      | "?"
}

test "any recipe gets a cause exactly when rows that aren't ignored differ" (
  body: Lines,
  prefix: Prefix,
) {
  set_time_limit(120s)
  recipes = book.parse(homes + rule_with(body))
  first = build.run(recipes, :first, ["x.t"]).outputs[0]
  second = build.run(recipes, :second, ["x.t"]).outputs[0]
  found = findings.investigate(recipes, "x.t", Ignored { prefixes: [copy prefix.text.bytes] })

  others = [first, second].map(
    output => output.lines().filter(row => not row.starts_with(prefix.text)).map(row => "{row}")
  )
  expect found.causes.is_empty() == (others[0] == others[1])
  if prefix is :unused { expect found == findings.investigate(recipes, "x.t") }
}

const sample: [u8] = embed "../../examples/package.twice"

test "a damaged recipe file is refused or explained, without a crash" (position: u16, byte: u8?) {
  var damaged = copy sample
  at = Int(position) % damaged.size
  if byte is some(new) { damaged[at] = new } else { _ = damaged.remove(at) }

  recipes = book.parse(damaged.utf8_lossy()) catch _ { return }
  found = findings.investigate(recipes, "package") catch _ { return }
  _ = explain.findings(recipes, found)
}
