// Generated recipes, checked against models that know nothing of traces or experiments.
import ./blame
import ./book
import ./build
import ./experiment { Bench }
import ./explain
import ./findings
import ./ignoring { Ignored }

type Slot = Int where 0 <= it <= 3

// One step in the life of a text. The first five add lines, and the rest may erase differences.
type Edit =
  | stamp_clock
  | stamp_user
  | stamp_loud_user
  | add_listing
  | add_joined_listing
  | sort
  | overwrite(Slot)
  | scrub_user
  | start_over

type Edits = List<Edit> where it.size <= 9

// Lines that an edit adds begin with its number, as in "3: ".
fn recipe_lines(edit_: Edit, number: Int) -> List<Text> {
  match edit_ {
    :stamp_clock => [`append "{n}: {clock}"`]
    :stamp_user => [`append "{n}: {user}"`]
    :stamp_loud_user => [`append "{n}: {user | upper}"`]
    :add_listing => [`for name in list "src"`, `  append "{n}: {name}"`]
    :add_joined_listing => [`append "{n}: {list "src" | join "+"}"`]
    :sort => [`write before | sort`]
    :overwrite(slot) => ["write before | overwrite \"{number - 1 - slot}: \" \"gone\""]
    :scrub_user => [`write before | replace user "somebody"`]
    :start_over => [`write "new"`]
  }
}

// Target "3" reads target "2", and makes the edit with that number.
fn recipes_for(edits: [Edit]) -> Text {
  var text = "file \"src/b\"\nfile \"src/a\"\nfile \"src/c\"\nfile \"0\"\n"
  for at, each in edits {
    text.add("rule \"{at + 1}\"\n  n = target\n  before = read \"{at}\"\n  append before\n")
    for line in recipe_lines(each, at + 1) { text.add("  {line}\n") }
  }

  text
}

fn erases(later: Edit, distance: Int, earlier: Edit) -> Bool {
  match later {
    :sort => earlier is :add_listing
    :overwrite(slot) => slot + 1 == distance
    :scrub_user => earlier is :stamp_user
    :start_over => true
    else => false
  }
}

// The targets whose edit adds a difference that no later edit erases.
fn survivors(edits: [Edit]) -> List<Text> {
  var targets = List<Text>()
  for at, each in edits {
    if each is :sort | :overwrite(_) | :scrub_user | :start_over { continue }
    is_erased = any later in at + 1..edits.size { erases(edits[later], later - at, each) }
    if not is_erased { targets.push("{at + 1}") }
  }

  targets
}

test "exactly the differences that nothing erased are blamed" (edits: Edits) {
  bench = Bench(book.parse(recipes_for(edits)), "{edits.size}")
  blamed = blame.assign(bench, bench.actual()).causes.map(cause => cause.site.target)
  expect blamed.sorted() == survivors(edits)
}

// Recipes with no plan: any statement, on any value, in any of three targets.
table Source | text: Str {
  clock      | "clock"
  user       | "user"
  listing    | `list "."`
  inner      | `list (list "." | first)`
  variable   | "a"
  other      | "b"
  lower      | `read "{stem}x.t"`
  home       | `read "{user}/{a | keep "nothing"}name"`
  both       | `"{a}\n{b}"`
}

table Tail | text: Str {
  plain    | ""
  sort     | "| sort"
  first    | "| first"
  count    | "| count"
  equals   | "| equals a"
  keep     | `| keep "b"`
  replace  | `| replace b "x"`
  unique   | "| sort | unique | checksum"
}

table Head | text: Str     | opens_block: Bool {
  append   | "append"      | false
  write    | "write"       | false
  set_a    | "a ="         | false
  set_b    | "b ="         | false
  branch   | "if"          | true
  repeat   | "for item in" | true
}

type Line = (Head, Source, Tail)
type Lines = List<Line> where it.size <= 6

fn rule_with(body: [Line]) -> Text {
  var text = "rule \"%.t\"\n  a = user\n  b = user\n", is_inside = false
  for (head, source, tail) in body {
    if head.opens_block and is_inside { continue }
    text.add("{if is_inside { "    " } else { "  " }}{head.text} {source.text} {tail.text}\n")
    is_inside = head.opens_block
  }

  if is_inside { text + "    append a\n" } else { text }
}

const homes = """
  file "alice/name"
    | Al
  file "bob/name"
    | Bo
  file "bob/more"
  rule "xxx.t"
    append list "bob"

  """

test "any recipe gets a cause exactly when its outputs differ" (body: Lines) {
  recipes = book.parse(homes + rule_with(body))
  first = build.run(recipes, :first, ["x.t"])
  second = build.run(recipes, :second, ["x.t"])
  found = findings.investigate(recipes, "x.t")

  expect found.causes.is_empty() == (first.outputs == second.outputs)
  for cause in found.causes {
    circumstance = cause.lookup.question.circumstance()
    expect first.lookups.has(cause.lookup)
    expect second.lookups.any(lookup => lookup.question.circumstance() == circumstance)
    expect cause.route.first()?.key.site == cause.lookup.site
    expect cause.route.last() is some(end)
      and end.action is :finish
      and end.key.site.target == "x.t"
  }

  expect explain.findings(recipes, found).count("CAUSE") == found.causes.size
}

table Prefix  | text: Str {
  first_user  | "a"
  second_user | "b"
  time        | "202"
  home        | "Al"
  unused      | "?"
}

test "any recipe gets a cause exactly when rows that aren't ignored differ" (
  body: Lines,
  prefix: Prefix,
) {
  set_time_limit(120s)
  recipes = book.parse(homes + rule_with(body))
  first = build.run(recipes, :first, ["x.t"]).outputs[0]
  second = build.run(recipes, :second, ["x.t"]).outputs[0]
  found = findings.investigate(recipes, "x.t", Ignored { prefixes: [copy prefix.text.bytes] })

  others = [first, second].map(
    output => output.lines().filter(row => not row.starts_with(prefix.text)).map(row => "{row}")
  )
  expect found.causes.is_empty() == (others[0] == others[1])
  if prefix is :unused { expect found == findings.investigate(recipes, "x.t") }
}

const sample: [u8] = embed "../examples/package.twice"

test "a damaged recipe file is refused or explained, without a crash" (position: u16, byte: u8?) {
  var damaged = copy sample
  at = Int(position) % damaged.size
  if byte is some(new) { damaged[at] = new } else { _ = damaged.remove(at) }

  recipes = book.parse(damaged.utf8_lossy()) catch _ { return }
  found = findings.investigate(recipes, "package") catch _ { return }
  _ = explain.findings(recipes, found)
}
