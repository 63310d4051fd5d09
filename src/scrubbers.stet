// Finds the lookups that only scrub, as in `replace $PWD "."`. A repair has to hold one if the text
// that it scrubs also leaks another way, but it's no cause.
import ./book { Book }
import ./build
import ./detours
import ./divergence { Divergence, Ending, Pair }
import ./ignoring { Ignored }
import ./replaces { Replace, Row }
import ./sites { Lookup, Site }
import ./trace { Key, Step }

// Each scrubber of the first build, with the `replace` after which its difference is gone.
pub type Scrubbers = Map<Lookup, Ending>

pub fn find(book: Book, goal: Str, ignored: Ignored = Ignored {}) -> Scrubbers {
  if not book.rules.has_replace { return Map() }

  (first, second) = traces(book, goal) else panic("both builds were made")
  var tidy = tidy_sites(first, second)
  detoured = replace_sites(first).difference(replace_sites(second)).keys()
  if not detoured.is_empty() {
    straight = detours.removed(book, goal, detoured) catch _ { panic("the first build was made") }
    if traces(straight, goal) is some((one, other)) {
      supposed = tidy_sites(one, other)
      tidy.extend(detoured.filter(site => supposed.has(site)))
    }
  }

  lookups = Set.of(first.filter_map(step => step.lookup()))
  named = through_names(ignored.trace(first), ignored.trace(second), tidy)
  var found = Scrubbers()
  for lookup in lookups {
    (one_answer, other_answer) = book.answers(lookup.question)
    if one_answer == other_answer { continue }

    places = copy book.rules.replaces_around.get(lookup.site.place) else []
    around = places.map(place => Site { ..lookup.site, place }).filter(site => tidy.has(site))
    site = around.first() else named.get(lookup) else continue
    found[lookup] =
      :evened_out(Pair { key: Key { site, iterations: [] }, action: :filter(:replace) })
  }

  found
}

fn traces(book: Book, goal: Str) -> (List<Step>, List<Step>)? {
  first = build.traced_with_operands(book, :first, goal) catch _ { return none }
  (first, build.traced_with_operands(book, :second, goal) catch _ { return none })
}

fn replace_sites(steps: [Step]) -> Set<Site> {
  Set.of(replaces.all(steps).map(each => each.step.key.site))
}

// Each `replace` that both builds ran, and that makes no difference of its own.
fn tidy_sites(first: [Step], second: [Step]) -> Set<Site> {
  others = replaces.all(second).group_by(each => each.step.key.site)
  var tidy = Set<Site>()
  for site, one in replaces.all(first).group_by(each => each.step.key.site) {
    other = others.get(site) else continue
    if changed_rows_agree(rows(one), rows(other)) { _ = tidy.add(site) }
  }

  tidy
}

// The lookups whose difference only gets to the output as what a tidy `replace` looks for.
fn through_names(first: [Step], second: [Step], tidy: Set<Site>) -> Map<Lookup, Site> {
  if tidy.is_empty() or first.last()?.value == second.last()?.value { return Map() }

  both = Divergence(first, second)
  cut = Divergence(without_sought(first, tidy), without_sought(second, tidy))
  var found = Map<Lookup, Site>()
  for lookup in both.reaching_output() {
    if cut.reaches_output(lookup) { continue }

    // One that only the first build made may also matter by what it kept from running.
    route = both.route(lookup)
    if route[0].ran_once() and both.has_loose_end(lookup) { continue }

    by = route.first_where(pair => tidy.has(pair.key.site)) else panic("its way was cut")
    found[lookup] = by.key.site
  }

  found
}

// The steps, as if what's looked for at these sites were a constant.
fn without_sought(steps: [Step], sites: Set<Site>) -> List<Step> {
  var all = copy steps
  for edit step in all {
    if sites.has(step.key.site) and step.operands[1] is :made_by(sought) {
      _ = step.inputs.remove(step.inputs.find(sought) else panic("an operand is an input"))
    }
  }

  all
}

fn rows(rounds: [Replace]) -> List<Row> { rounds.flat_map(each => each.rows()) }

// Whether every row that either build changes comes out the same in the other.
fn changed_rows_agree(ones: [Row], others: [Row]) -> Bool {
  if ones.size == others.size and every at, one in ones { agree(one, others[at]) } { return true }

  // Something else may have added or moved rows. A row that goes in the same is the same row.
  var spare = Map<Text, List<Row>>(), rest: List<List<Row>> = [[], []]
  for row in reverse others { spare.get_or_insert(row.given, []).push(row) }
  for one in ones {
    match spare.get_or_insert(one.given, []).pop() {
      some(other) => if not agree(one, other) { return false }
      none => rest[0].push(one)
    }
  }

  rest[1] = spare.values().flat_map(left => left)
  has_results(rest[0], of: rest[1]) and has_results(rest[1], of: rest[0])
}

fn agree(one: Row, other: Row) -> Bool {
  one.made == other.made or not (one.is_changed() or other.is_changed())
}

// Whether each changed row of `of` has a row of its own here that comes out the same.
fn has_results(own: [Row], of: [Row]) -> Bool {
  var counts = Map<Text, Int>()
  for row in own { counts.increment(row.made) }
  for row in of {
    if row.is_changed() { counts.get_or_insert(row.made, 0) -= 1 }
  }

  counts.all((_, count) => count >= 0)
}
