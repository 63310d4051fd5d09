// Generated recipes whose lookups together name a file, so that none can be changed alone.
import ../book { Book }
import ../cases { Case }

table Source | value: Str           | first: Str | second: Str {
  clock      | `clock | before "-"` | "2024"     | "2025"
  user       | "user"               | "alice"    | "bob"
  listing    | `list "src"`         | "a"        | "b"
}

// Each lookup's lines are written with a label. They may be overwritten, and all may be sorted.
data Stamp { source: Source, is_overwritten: Bool }
data Pairing { stamps: List<Stamp>, is_sorted: Bool } where stamps.size <= 4

fn Pairing.erases(self, stamp: Stamp) -> Bool {
  stamp.is_overwritten or (@is_sorted and stamp.source is :listing)
}

// The lookup of stamp n is on line n + 2.
fn Pairing.recipes(self) -> Book {
  var lookups = "", uses = "", cleanup = "", name = "", first = "", second = ""
  for n, stamp in @stamps {
    lookups.add("  value{n} = {stamp.source.value}\n")
    uses.add("  for row in value{n}\n    append \"{n}: \{row}\"\n")
    if stamp.is_overwritten { cleanup.add(" | overwrite \"{n}: \" \"\"") }
    name.add("\{value{n} | first}-")
    first.add("{stamp.source.first}-")
    second.add("{stamp.source.second}-")
  }

  book.parse("""
    rule "notes"
    {lookups}{uses}  append read "{name}same"
    rule "out"
      write read "notes"{cleanup}{if @is_sorted { " | sort" } else { "" }}
    file "src/a"
    file "src/b"
    file "{first}same"
    {if first == second { "" } else { "file \"{second}same\"" }}
    """)
}

test "lookups that can't be changed alone are blamed only if they're kept" (pairing: Pairing) {
  var kept = List<Int>()
  for n, stamp in pairing.stamps {
    if not pairing.erases(stamp) { kept.push(n + 2) }
  }

  expect Case(pairing.recipes()).cause_lines() == kept
}
