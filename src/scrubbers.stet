// Finds the lookups that only scrub, as in `replace $PWD "."`. A repair has to hold one if the text
// that it scrubs also leaks another way, but it's no cause.
import ./book { Book }
import ./build
import ./detours
import ./divergence { Ending, Pair }
import ./filters { Filter }
import ./lineage
import ./lines
import ./sites { Lookup, Site }
import ./trace { Key, Step }

// Each scrubber of the first build, with the `replace` after which its difference is gone.
pub type Scrubbers = Map<Lookup, Ending>

pub fn find(book: Book, goal: Str) -> Scrubbers {
  if book.replaces_around.is_empty() { return Map() }

  (found, detoured) = compare(book, goal) else panic("both builds were made")
  if detoured.is_empty() { return found }

  straight = detours.removed(book, goal, detoured) catch _ { panic("the first build was made") }
  (supposed, _) = compare(straight, goal) else return found
  var all = copy found
  for lookup in detoured {
    if supposed.get(lookup) is some(ending) { all[lookup] = ending }
  }

  all
}

// Also returns the lookups whose `replace` the second build didn't run. It's none if a build fails.
fn compare(book: Book, goal: Str) -> (Scrubbers, List<Lookup>)? {
  first = build.traced_with_operands(book, :first, goal) catch _ { return none }
  second = build.traced_with_operands(book, :second, goal) catch _ { return none }
  (ones, others) = (replace_steps(first), replace_steps(second))

  var found = Scrubbers(), detoured = List<Lookup>()
  for lookup in Set.of(first.filter_map(step => step.lookup())) {
    (one_answer, other_answer) = book.answers(lookup.question)
    if one_answer == other_answer { continue }

    for place in (book.replaces_around.get(lookup.site.place) else continue) {
      site = Site { ..lookup.site, place }
      other = others.get(site) else {
        detoured.push(lookup)
        break
      }

      if changed_rows_agree(rows(first, ones[site]), rows(second, other)) {
        found[lookup] =
          :evened_out(Pair { key: Key { site, iterations: [] }, action: :filter(:replace) })
        break
      }
    }
  }

  (found, detoured)
}

// The steps of each `replace`, which has several if it's in a loop.
fn replace_steps(steps: [Step]) -> Map<Site, List<Size>> {
  var positions = Map<Site, List<Size>>()
  for at, step in steps {
    if step.action is :filter(:replace) { positions.get_or_insert(step.key.site, []).push(at) }
  }

  positions
}

// A row as it goes into a `replace`, and as it comes out.
data Row { given: Text, made: Text }

fn Row.is_changed(self) -> Bool { @given != @made }

fn rows(steps: [Step], positions: [Size]) -> List<Row> {
  positions.flat_map(at => {
    arguments = lineage.arguments(steps, steps[at])
    lines.split(steps[at].operands[0].text(steps)).map(row => {
      given = "{row}\n"
      Row { given, made: Filter.replace.apply(given, arguments) }
    })
  })
}

// Whether every row that either build changes comes out the same in the other.
fn changed_rows_agree(ones: [Row], others: [Row]) -> Bool {
  if ones.size == others.size and every at, one in ones { one.agrees_with(others[at]) } {
    return true
  }

  // Something else may have added or moved rows. A row that goes in the same is the same row.
  var spare = Map<Text, List<Row>>(), rest: List<List<Row>> = [[], []]
  for row in reverse others { spare.get_or_insert(row.given, []).push(row) }
  for one in ones {
    match spare.get_or_insert(one.given, []).pop() {
      some(other) => if not one.agrees_with(other) { return false }
      none => rest[0].push(one)
    }
  }

  rest[1] = spare.values().flat_map(left => left)
  has_results(rest[0], of: rest[1]) and has_results(rest[1], of: rest[0])
}

fn Row.agrees_with(self, other: Row) -> Bool {
  @made == other.made or not (@is_changed() or other.is_changed())
}

// Whether each changed row of `of` has a row of its own here that comes out the same.
fn has_results(own: [Row], of: [Row]) -> Bool {
  var counts = Map<Text, Int>()
  for row in own { counts.increment(row.made) }
  for row in of {
    if row.is_changed() { counts.get_or_insert(row.made, 0) -= 1 }
  }

  counts.all((_, count) => count >= 0)
}
