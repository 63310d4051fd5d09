// Generated headers whose rows change, appear or move, and are then overwritten or sorted. A model
// that knows each row's fate says what a trace has to quote under the lines that pass them on.
import ../book { Book }
import ../explain
import ../findings

table Source | value: Str           | first: Str | second: Str {
  clock      | `clock | before "-"` | "2024"     | "2025"
  user       | "user"               | "alice"    | "zoe"
  listing    | `list "src"`         | "a"        | "c"
}

type Kind =
  | constant
  | stamp
  | only_first
  | only_second
  | branches
  | each_row
  | each_but_one
  | other_lookup

// The rows of entry n begin with "n: ".
data Entry { kind: Kind, is_overwritten: Bool }

table Last | text: Str {
  plain    | ""
  reverse  | "| reverse"
  join     | `| join ","`
  checksum | "| checksum"
}

// If it `is_paired`, two lookups together name a file, so no experiment can change just one.
data Header { source: Source, entries: List<Entry>, is_sorted: Bool, is_paired: Bool, last: Last }
  where entries.size <= 5

fn Header.other(self) -> Source {
  if @source is :clock { :user } else { :clock }
}

fn Header.entry_lines(self, kind: Kind, n: Int) -> List<Text> {
  in_first = "if found | first | equals \"{@source.first}\""
  in_second = "if found | first | equals \"{@source.second}\""
  match kind {
    :constant => ["append \"{n}: make\""]
    :stamp => ["append \"{n}: \{found | first}\""]
    :only_first => [in_first, "  append \"{n}: one\""]
    :only_second => [in_second, "  append \"{n}: other\""]
    :branches => [in_first, "  append \"{n}: one\"", "else", "  append \"{n}: other\""]
    :each_row => ["for item in found", "  append \"{n}: \{item}\""]
    :each_but_one => [
      "for item in found",
      `  if item | equals "a" | count | equals "0"`,
      "    append \"{n}: \{item}\"",
    ]
    :other_lookup => ["append \"{n}: \{other}\""]
  }
}

fn Header.recipes(self) -> Book {
  var body = List<Text>(), cleanup = ""
  for n, entry in @entries {
    body.append(@entry_lines(entry.kind, n))
    if entry.is_overwritten { cleanup.add(" | overwrite \"{n}: \" \"\"") }
  }

  if @is_paired { body.push(`append read "{found | first}-{other}"`) }
  book.parse("""
    vary user "alice" "zoe"
    file "src/a"
    file "src/b"
    file "src/c"
    file "{@source.first}-{@other().first}"
    file "{@source.second}-{@other().second}"
    rule "out"
      write read "clean" {@last.text}
    rule "clean"
      append read "notes"{cleanup}{if @is_sorted { " | sort" } else { "" }}
    rule "notes"
      append read "header"
    rule "header"
      found = {@source.value} # cause
      other = {@other().value}
      {body.join("\n  ")}
    """)
}

// What follows the label in each build's rows, if `found` makes a difference to them that's kept.
fn Header.surviving(self, entry: Entry) -> (List<Text>, List<Text>) {
  only_orders = @source is :listing and entry.kind is :each_row | :each_but_one
  if only_orders and @is_sorted { return ([], []) }

  match entry.kind {
    :only_first => (["one"], [])
    :only_second => ([], ["other"])
    :constant | :other_lookup => ([], [])
    _ if entry.is_overwritten => ([], [])
    :branches => (["one"], ["other"])
    :each_row if only_orders => (["a", "b", "c"], ["c", "b", "a"])
    :each_but_one if only_orders => (["b", "c"], ["c", "b"])
    :stamp | :each_row | :each_but_one => ([@source.first], [@source.second])
  }
}

// What's quoted before the cleanup or after it. It's none if nothing survives.
fn Header.quotes(self, is_clean: Bool) -> Text? {
  var ones = List<Text>(), others = List<Text>()
  for n, entry in @entries {
    (first, second) = @surviving(entry)
    is_blank = is_clean and entry.is_overwritten
    ones.append(first.map(rest => "\"{n}: {if is_blank { "" } else { rest[..] }}\""))
    others.append(second.map(rest => "\"{n}: {if is_blank { "" } else { rest[..] }}\""))
  }

  if ones.is_empty() and others.is_empty() { return none }
  "{ones.first() else "(no line)"}  vs  {others.first() else "(no line)"}"
}

test "a trace quotes the first of its cause's rows that survive" (header: Header) {
  set_time_limit(120s)
  recipes = header.recipes()
  var found = findings.investigate(recipes, "out")
  found.causes.retain(cause => recipes.line(cause.lookup.site.place.line).ends_with("# cause"))
  report = explain.findings(recipes, found).lines().map(line => "{line.trim()}")

  for (start, is_clean) in [("notes, line", false), ("clean, line", true)] {
    quotes = report.find_where(line => line.starts_with(start)).map(at => copy report[at + 1])
    expect quotes == header.quotes(is_clean)
  }
}
