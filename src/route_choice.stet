// Chooses the route that's shown for a cause. In the real builds, many differences are mixed
// together, so this picks a pair of builds that differ in little else, and `routes` searches those.
import ./book { Book }
import ./divergence { Divergence, Pair }
import ./experiment { Bench }
import ./groups { by_place }
import ./inquiry { Inquiry }
import ./repair { without }
import ./routes
import ./sites { Lookup }
import ./spread { Erased }
import ./trace { Key }

// A route that isolates its cause takes two more traces. Above this many steps for all the causes
// that one experiment found, their routes come from that experiment.
const max_steps_traced_apart = 2000

const no_steps = Set<Key>()

pub fn are_traced_apart(place_count: Size, step_count: Size) -> Bool {
  place_count * step_count <= max_steps_traced_apart
}

// The route is empty if none could be checked.
pub fn for_cause(inquiry: Inquiry, cause: Lookup) -> List<Pair> {
  Inquiry { bench, actual, verdict, .. } = inquiry
  if verdict.further.first_where(each => each.lookup == cause)?.route is some(own) { return own }

  // A route in the repaired build may follow a copy that no real output has, and the second build's
  // is then shown. If the real builds' shortest way has such a copy, that saves working out both.
  second = verdict.scrubbed_as_second(bench)
  expected = lost_steps(actual, actual.route(cause))
  if not expected.is_empty() and around(second, actual, cause, expected) is some(found) {
    return found
  }

  route = near_repair(inquiry, cause)
  lost = lost_steps(actual, route)
  is_doubtful = is_split_by_unique(route) or (not lost.is_empty() and lost != expected)
  if is_doubtful and around(second, actual, cause, lost) is some(found) { found } else { route }
}

// Those of the causes that the report could show a trace for.
pub fn traceable(inquiry: Inquiry, causes: [Lookup]) -> List<Lookup> {
  claim every lookup in result { causes.has(lookup) }

  untraced = by_place(causes).filter(group => for_cause(inquiry, group[0]).is_empty())
  without(causes, untraced.flat_map(group => group))
}

// Changes just the cause in the second build. If it can, this avoids the lines that only the first
// build runs, since that erases them.
pub fn in_second_build(second: Bench, actual: Divergence, cause: Lookup) -> List<Pair>? {
  in_first = actual.nodes.filter(node => node.pair.second is none).map(node => node.pair.key)
  avoidances: List<Set<Key>> = [Set.of(in_first), Set()]
  for avoided in avoidances {
    erased = Erased { actual, steps: avoided }
    if routes.between(second, [cause], [], cause, erased) is some(found) { return found }
  }

  none
}

// Releases just the switch, from lookups that include its stamps and their scrubbers.
pub fn of_switch(second: Bench, actual: Divergence, held: [Lookup], switch: Lookup) -> List<Pair>? {
  routes.between(second, held, without(held, [switch]), switch, Erased { actual, steps: no_steps })
}

// Tries each base in turn, and last of all the real builds.
fn near_repair(inquiry: Inquiry, cause: Lookup) -> List<Pair> {
  Inquiry { bench, actual, verdict, .. } = inquiry
  var avoidances: List<Set<Key>> = [Set()]
  if verdict.erasures.get(cause.question.circumstance()) is some(erasures) {
    avoidances.insert(0, erasures.steps)
  }

  for avoided in avoidances {
    erased = Erased { actual, steps: avoided }
    for base in bases(inquiry, cause) {
      if from_base(inquiry, base, cause, erased) is some(found) { return found }
    }
  }

  routes.between(bench, bench.suspects, [], cause, Erased { actual, steps: no_steps }) else []
}

// A build in which to change a cause. Its book keeps its scrubbed rows scrubbed.
data Base { book: read Book, held: List<Lookup> }

// The best come first.
fn bases(inquiry: Inquiry, cause: Lookup) -> List<Base> {
  from inquiry

  Inquiry { bench, verdict, .. } = inquiry
  has_scrubs = verdict.scrubbing is not none
  first = Base { book: verdict.scrubbing?.first.book else bench.book, held: bench.suspects }
  repaired = Base { book: verdict.repaired else bench.book, held: verdict.base() }
  var all: List<Base> = if not inquiry.in_both.has(cause) {
    [first, repaired]
  } else if has_scrubs {
    // The repair may only have needed this cause for a scrubbed copy's sake.
    [repaired, first]
  } else {
    [repaired]
  }

  if not verdict.further_lookups(:switched).is_empty() {
    all.push(Base { book: bench.book, held: verdict.held })
  }

  second = verdict.scrubbing?.second.book else bench.book
  joint = verdict.further_lookups(:joint)
  if has_scrubs or joint.has(cause) { all.push(Base { book: second, held: [cause] }) }
  if joint.has(cause) { all.push(Base { book: second, held: joint }) }
  all
}

// Releases the cause along with those that cancel it, or else by itself.
fn from_base(inquiry: Inquiry, base: Base, cause: Lookup, erased: Erased) -> List<Pair>? {
  bench = inquiry.bench.with_book(base.book)
  for group in inquiry.verdict.canceling_groups.filter(each => each.has(cause)) + [[cause]] {
    rest = without(base.held, group)
    for held in [rest + bench.counterparts.of(rest), rest] {
      if routes.between(bench, base.held, held, cause, erased) is some(found) { return found }
    }
  }

  none
}

// The second build's route, unless that follows a lost copy too.
fn around(second: Bench, actual: Divergence, cause: Lookup, lost: [Key]) -> List<Pair>? {
  other = try in_second_build(second, actual, cause)
  if other.any(pair => lost.has(pair.key)) or is_split_by_unique(other) { none } else { other }
}

fn lost_steps(actual: Divergence, route: [Pair]) -> List<Key> {
  route.filter(pair => is_thrown_away(actual, pair)).map(pair => pair.key)
}

// Whether a route's step adds a row that the second build later overwrites.
fn is_thrown_away(actual: Divergence, pair: Pair) -> Bool {
  node = actual.nodes[actual.ids.get(pair.key) else return false]
  row_count(pair.first) == 0
    and node.pair.second is not none
    and node.overwriter is some(by)
    and actual.nodes[by].pair.second is not none
}

// Whether a stamp changes how many rows come out of `unique` and `overwrite`.
fn is_split_by_unique(route: [Pair]) -> Bool {
  by = routes.overwrite_after_unique(route) else return false
  not route.any(pair => pair.ran_once()) and row_count(by.first) != row_count(by.second)
}

fn row_count(value: Text?) -> Size { value?.count("\n") else 0 }
