// Generated edits to a text, checked against a model that knows nothing of traces or experiments.
import ../blame
import ../book
import ../experiment { Bench }

type Slot = Int where 0 <= it <= 3

// One step in the life of a text. The first five add lines, and the rest may erase differences.
type Edit =
  | stamp_clock
  | stamp_user
  | stamp_loud_user
  | add_listing
  | add_joined_listing
  | sort
  | overwrite(Slot)
  | scrub_user
  | start_over

type Edits = List<Edit> where it.size <= 9

// Lines that an edit adds begin with its number, as in "3: ".
fn recipe_lines(edit_: Edit, number: Int) -> List<Text> {
  match edit_ {
    :stamp_clock => [`append "{n}: {clock}"`]
    :stamp_user => [`append "{n}: {user}"`]
    :stamp_loud_user => [`append "{n}: {user | upper}"`]
    :add_listing => [`for name in list "src"`, `  append "{n}: {name}"`]
    :add_joined_listing => [`append "{n}: {list "src" | join "+"}"`]
    :sort => [`write before | sort`]
    :overwrite(slot) => ["write before | overwrite \"{number - 1 - slot}: \" \"gone\""]
    :scrub_user => [`write before | replace user "somebody"`]
    :start_over => [`write "new"`]
  }
}

// Target "3" reads target "2", and makes the edit with that number.
fn recipes_for(edits: [Edit]) -> Text {
  var text = "file \"src/b\"\nfile \"src/a\"\nfile \"src/c\"\nfile \"0\"\n"
  for at, each in edits {
    text.add("rule \"{at + 1}\"\n  n = target\n  before = read \"{at}\"\n  append before\n")
    for line in recipe_lines(each, at + 1) { text.add("  {line}\n") }
  }

  text
}

fn erases(later: Edit, distance: Int, earlier: Edit) -> Bool {
  match later {
    :sort => earlier is :add_listing
    :overwrite(slot) => slot + 1 == distance
    :scrub_user => earlier is :stamp_user
    :start_over => true
    else => false
  }
}

// The targets whose edit adds a difference that no later edit erases.
fn survivors(edits: [Edit]) -> List<Text> {
  var targets = List<Text>()
  for at, each in edits {
    if each is :sort | :overwrite(_) | :scrub_user | :start_over { continue }
    is_erased = any later in at + 1..edits.size { erases(edits[later], later - at, each) }
    if not is_erased { targets.push("{at + 1}") }
  }

  targets
}

test "exactly the differences that nothing erased are blamed" (edits: Edits) {
  bench = Bench(book.parse(recipes_for(edits)), "{edits.size}")
  blamed = blame.assign(bench, bench.actual()).causes.map(cause => cause.site.target)
  expect blamed.sorted() == survivors(edits)
}
