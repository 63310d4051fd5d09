// Generated recipes in which a lookup picks a way, and both ways make stamps that may be erased.
// The model is the same recipe with the first build's pick written in, so that both builds go that
// way.
import ../book { Book }
import ../cases { Case }
import ../explain
import ../findings
import ./sources { Source }

type Fork = branches | loops | pattern | exact_rules

// A stamp may be replaced by a second lookup of the same thing, which is `scrubbed`.
type Fate = overwritten | sorted | scrubbed | unused

data Stamp { source: Source, fate: Fate }

data Detour { picker: Source, fork: Fork, stamps: List<Stamp>, keeps_label: Bool }
  where stamps.size <= 3

fn Stamp.line(self, n: Int) -> Text {
  match @fate {
    :overwritten | :scrubbed => "append \"{n}: \{{@source.value}}\" # stamp"
    :sorted => "append list \".\" # stamp"
    :unused => "unused = {@source.value} # stamp"
  }
}

fn Stamp.cleanup(self, n: Int) -> Text {
  match @fate {
    :overwritten => " | overwrite \"{n}: \" \"\""
    :scrubbed => " | replace \"{n}: \{{@source.value}}\" \"\""
    :sorted => " | sort"
    :unused => ""
  }
}

// The first way comes first, so its lines have the same numbers whatever the pick is.
fn Detour.recipes(self, pick: Str) -> Book {
  var stamps = "", cleanup = if @keeps_label { "" } else { ` | overwrite "Label " ""` }
  for n, stamp in @stamps {
    stamps.add("    {stamp.line(n)}\n")
    cleanup.add(stamp.cleanup(n))
  }

  one = "    append \"Label one\"\n{stamps}"
  other = "    append \"Label other\"\n{stamps}"
  (is_first, is_second) = ("pick | equals \"{@picker.first}\"", "pick | drop \"{@picker.first}\"")
  reader = "  append read \"\{pick}.log\"\n"
  ways = match @fork {
    :branches => "  if {is_first}\n{one}  else\n{other}"
    :loops => "  for item in {is_first}\n{one}  for item in {is_second}\n{other}"
    :pattern => "{reader}rule \"%.log\"\n    append \"Label \{stem}\"\n{stamps}"
    :exact_rules =>
      "{reader}rule \"{@picker.first}.log\"\n{one}rule \"{@picker.second}.log\"\n{other}"
  }

  book.parse("""
    file "a"
    file "b"
    rule "out"
      write read "all"{cleanup}
    rule "all"
      pick = {pick}
    {ways}
    """)
}

// The part of the report that calls stamps harmless, apart from any that are on these lines.
fn harmless_stamps(recipes: Book, blamed: [Int]) -> Text {
  var found = findings.investigate(recipes, "out")
  found.causes.clear()
  found.harmless.retain(each => {
    line = each.lookup.site.place.line
    recipes.line(line).ends_with("# stamp") and not blamed.has(line)
  })

  explain.findings(recipes, found)
}

test "a stamp is harmless as it would be if both builds went the first one's way" (detour: Detour) {
  set_time_limit(120s)
  recipes = detour.recipes(detour.picker.value)
  blamed = Case(recipes).cause_lines()
  expect harmless_stamps(recipes, [])
    == harmless_stamps(detour.recipes("\"{detour.picker.first}\""), blamed)
}
