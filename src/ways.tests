// Generated recipes in which a lookup takes several ways toward the output, and some are erased.
import ./book { Book }
import ./build { Mix }
import ./findings
import ./report

table Source | value: Str           | first: Str {
  clock      | `clock | before "-"` | "2024"
  user       | "user"               | "alice"
  listing    | `list "."`           | "a"
}

type Kind =
  | joined
  | head
  | each_line
  | both_ends
  | shared_ends
  | label
  | target_label
  | in_both_branches

type Slot = Int where 0 <= it <= 2
type Hops = Int where 0 <= it <= 3

// A way passes the value through some variables, and then writes lines that begin with its slot.
data Way { kind: Kind, slot: Slot, hops: Hops }

table Last | text: Str {
  plain    | ""
  reverse  | "| reverse"
  join     | `| join ","`
  checksum | "| checksum"
}

data Plan { source: Source, ways: List<Way>, overwritten: Slot, is_sorted: Bool, last: Last }
  where ways.size <= 4

fn Plan.erases(self, way: Way) -> Bool {
  only_orders = @source is :listing and way.kind is :each_line | :both_ends | :shared_ends
  way.slot == @overwritten or (@is_sorted and only_orders)
}

fn Plan.way_lines(self, way: Way, n: Int) -> List<Text> {
  var lines = List<Text>(), value = "found"
  for hop in 0..way.hops {
    lines.push("value{n}_{hop} = {value}")
    value = "value{n}_{hop}"
  }

  slot = way.slot
  condition = "if found | first | equals \"{@source.first}\""

  // With `shared_ends`, a second listing supplies the row that sorting swaps with the first's.
  partner: Text = if @source is :listing { @source.value } else { value }
  joined = "append \"{slot}: {n} \{{value} | join \"+\"}\""
  lines + match way.kind {
    :joined => [joined]
    :head => ["append \"{slot}: \{{value} | first}\""]
    :each_line => ["for item in {value}", "  append \"{slot}: \{item}\""]
    :both_ends => [
      "append \"{slot}: {n} \{{value} | first}\"",
      "append \"{slot}: {n} \{{value} | last}\"",
    ]
    :shared_ends => [
      "append \"{slot}: {n} \{{value} | first}\"",
      "append \"{slot}: {n} \{{partner} | last}\"",
    ]
    :label => [
      condition.replace("found", value),
      "  append \"{slot}: {n} one\"",
      "else",
      "  append \"{slot}: {n} other\"",
    ]
    :target_label => ["append read \"{slot}: {n} \{{value} | first}.label\""]
    :in_both_branches => [
      "{condition} # erased",
      "  append \"{@overwritten}: one\" # erased",
      "  {joined}",
      "else",
      "  append \"{@overwritten}: other\" # erased",
      "  {joined}",
    ]
  }
}

// Each line of an erased way says so in a comment. Or it's left blank, if `omits_erased`.
fn Plan.recipes(self, omits_erased: Bool) -> Text {
  var text = """
    file "a"
    file "b"
    rule "%.label"
      append stem
    rule "out"
      write read "clean" {@last.text}
    rule "clean"
      append "Title"
      append read "notes" | overwrite "{@overwritten}: " "" {if @is_sorted { "| sort" } else { "" }}
    rule "notes"
      found = {@source.value}

    """
  for n, way in @ways {
    for line in @way_lines(way, n) {
      text.add(
        if not @erases(way) { "  {line}" } else if omits_erased { "" } else { "  {line} # erased" }
      )
      text.add("\n")
    }
  }

  text
}

// The recipe lines that the traces go through.
fn traced_lines(recipes: Str) -> List<Text> {
  parsed = book.parse(recipes)
  steps = findings.investigate(parsed, "out").causes.flat_map(cause => cause.route)
  steps.map(step => "{step.key.site.place.line} {parsed.line(step.key.site.place.line)}")
}

test "a trace is what it would be without the erased lines" (plan: Plan) {
  traced = traced_lines(plan.recipes(omits_erased: false))
  expect traced.is_empty() == plan.ways.all(way => plan.erases(way))
  expect traced.filter(line => line.ends_with("# erased")) == []
  expect traced == traced_lines(plan.recipes(omits_erased: true))
}

// Recipes whose rows are often equal, or missing from one build, so that rows alone can't tell
// which line's difference is left.
table Use    | text: Str {
  whole      | "append found"
  head       | "append found | first"
  tail       | "append found | last"
  labeled    | `append "By {found | first}"`
  only_first | `append found | first | equals "a"`
  gap        | `append found | drop "a" | first | equals "b"`
  looped     | "for row in found\n    append row"
}

table Cleanup | text: Str {
  sort        | "| sort"
  unique      | "| unique"
  count       | "| count"
  label       | `| overwrite "By " ""`
  everything  | `| overwrite "" "a"`
}

data Crowd { source: Source, uses: List<Use>, cleanups: (Cleanup, Cleanup?) } where uses.size <= 4

// Use n is in target "n", and finds `found[n]`.
fn Crowd.recipes(self, found: [Text]) -> Book {
  var text = """
    vary user "a" "b"
    vary clock "b" "c"
    file "a"
    file "b"
    file "c"
    rule "found"
      append {@source.value}
    rule "out"
      write read "all" {@cleanups.0.text} {@cleanups.1?.text else ""}
    rule "all"
      append "a"

    """
  for n in 0..@uses.size { text.add("  append read \"{n}\"\n") }
  for n, use in @uses {
    text.add("rule \"{n}\"\n  found = {found[n]}\n  {use.text}\n")
  }

  book.parse(text)
}

// The uses that change the output when they go from one build's value to the other's, however the
// rest are set. This model writes the values into the recipe, and knows nothing of rows or traces.
fn Crowd.effective_uses(self) -> List<Int> {
  sample = @recipes(@uses.map(_ => `""`))
  mixes: List<Mix> = [:first, :second]
  values =
    mixes.map(mix => report.quoted(build.run(sample, mix, ["found"]).outputs[0].trim_suffix("\n")))
  outputs = List.filled_by(1 << @uses.size, bits => {
    recipes = @recipes(List.filled_by(@uses.size, n => values[(bits >> n) & 1]))
    build.run(recipes, :first, ["out"]).outputs[0]
  })

  List.filled_by(@uses.size, n => Int(n)).filter(n => {
    any bits in 0..outputs.size { outputs[bits] != outputs[bits ^ (1 << n)] }
  })
}

test "a trace only takes a use that can change the output" (crowd: Crowd) {
  set_time_limit(120s)
  recipes = crowd.recipes(crowd.uses.map(_ => `read "found"`))
  for cause in findings.investigate(recipes, "out").causes {
    var taken = cause.route.filter_map(step => step.key.site.target.to_int())
    taken.dedup()
    expect taken is [n] and crowd.effective_uses().has(n)
  }
}
