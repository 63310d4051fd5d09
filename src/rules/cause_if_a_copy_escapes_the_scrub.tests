// Generated objects whose lookups each have several copies, which are scrubbed, missed or
// overwritten. The model only knows what becomes of each copy.
import ../book { Book }
import ../divergence { Pair }
import ../findings

table Source | code: Str | is_scrubbed: Bool {
  path       | "$PWD"    | true
  user       | "user"    | true
  home       | "$HOME"   | true
  clock      | "clock"   | false
  zone       | "$TZ"     | false
}

// How the scrubbers get to their `replace`.
table Naming | path: Str      | user: Str {
  written    | "$PWD"         | "user"
  variable   | "top"          | "me"
  target     | `(read "top")` | `(read "me")`
}

table Paths     | values: Str {
  apart         | `"/one" "/two"`
  second_longer | `"/one" "/one/two"`
  first_longer  | `"/one/two" "/one"`
}

table Finish | code: Str {
  plain      | ""
  sorted     | "| sort"
  loud       | "| upper"
}

// `both` has a plain and a loud row on one line of the recipe.
type Form = plain | loud | both | overwritten
type Slot = Int where 0 <= it <= 2

// A line that writes two of an object's three stamps in one row.
data Line { form: Form, slots: (Slot, Slot), is_only_in_b: Bool }

data Plan {
  stamps: [Source; 3],
  lines: List<Line>,
  naming: Naming,
  paths: Paths,
  finish: Finish,
  is_listing_sorted: Bool,
  // Whether a lookup of the user makes the second build add a row, with the name in it to scrub.
  adds_row: Bool,
} where lines.size <= 4

fn Line.code(self, number: Int) -> Text {
  plain = "{number} Plain \{stem} \{s{@slots.0}} \{s{@slots.1}}"
  loud = "{number} Loud \{stem} \{s{@slots.0} | upper} \{s{@slots.1} | upper}"
  text = match @form {
    :plain => plain
    :loud => loud
    :both => "{plain}\\n{loud}"
    :overwritten => "Gone {loud}"
  }

  "{if @is_only_in_b { "  if stem | equals \"b\"\n  " } else { "" }}  append \"{text}\"\n"
}

// The stamp in slot n is on line n + 2.
fn Plan.recipes(self) -> Book {
  var text = "rule \"%.o\"\n"
  for slot, source in @stamps { text.add("  s{slot} = {source.code}\n") }
  for number, line in @lines { text.add(line.code(number)) }
  if @adds_row {
    text.add("  if user | equals \"bob\"\n    append \"Extra for bob\"\n")
  }

  scrubbed = "read \"all\" | replace {@naming.path} \".\" | replace {@naming.user} \"x\""
  book.parse(
    text + """
      rule "out"
        top = $PWD
        me = user
        write {scrubbed} | overwrite "Gone" "" {@finish.code}
      rule "all"
        for name in list "src" {if @is_listing_sorted { "| sort" } else { "" }}
          append read "\{name}.o"
      rule "top"
        append $PWD
      rule "me"
        append user
      file "src/a"
      file "src/b"
      vary $PWD {@paths.values}
      vary $HOME "/home/alice" "/home/bob"
      vary $TZ "utc" "cet"
      """
  )
}

// The forms in which a target writes a stamp.
fn Plan.forms(self, target: Str, slot: Int) -> List<Form> {
  @lines
    .filter(line => target == "b.o" or not line.is_only_in_b)
    .filter(line => line.slots.0 == slot or line.slots.1 == slot)
    .map(line => line.form)
}

fn Plan.leaks(self, target: Str, slot: Int) -> Bool {
  @forms(target, slot).any(form => {
    form is :loud | :both or (form is :plain and not @stamps[slot].is_scrubbed)
  })
}

test "a lookup is blamed for exactly the copies that aren't erased" (plan: Plan) {
  set_time_limit(120s)
  recipes = plan.recipes()
  found = findings.investigate(recipes, "out")
  adding = found.causes.filter(cause => recipes.line(cause.lookup.site.place.line).contains("bob"))
  expect adding.is_empty() != plan.adds_row

  causes = found.causes.filter(
    cause => cause.lookup.question is not :listing(_)
      and not adding.any(each => each.lookup == cause.lookup)
  )
  blamed = causes.flat_map(cause => [cause.lookup] + cause.others)

  var expected = List<(Text, Int)>()
  for target in ["a.o", "b.o"] {
    for slot in 0..3 {
      if plan.leaks(target, slot) { expected.push((target, slot + 2)) }
    }
  }

  expect blamed.map(each => (each.site.target, each.site.place.line)).sorted() == expected

  for cause in causes {
    expect not cause.route.is_empty()
    if not plan.stamps[cause.lookup.site.place.line - 2].is_scrubbed { continue }

    for pair in cause.route.filter(each => each.action is not :finish) {
      expect not "{pair.first else ""}{pair.second else ""}".lower_ascii().contains("plain")
    }
  }

  for each in found.harmless {
    site = each.lookup.site
    if site.target.ends_with(".o") and plan.forms(site.target, site.place.line - 2).has(:plain) {
      expect each.ending is :evened_out(Pair { action: :filter(:replace), .. })
    }
  }
}
