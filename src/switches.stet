// A repair can match by accident. If only the second build scrubs a stamp, then holding the stamp
// but not its scrubber makes the scrub miss, and the row comes out as in the first build. The
// repair then does without the *switch* that turned the scrub on.
import ./divergence { Divergence, Pair }
import ./experiment { Bench }
import ./groups { by_place }
import ./mending
import ./repair { without }
import ./route_choice
import ./routes
import ./second_build { Second }
import ./sides { Sides }
import ./sites { Lookup }
import ./verdict { Further, Verdict }
import ./ways

// The switches, and the stamps that the repair only needs once it holds those.
pub fn find(bench: Bench, actual: Divergence, verdict: Verdict) -> List<Further> {
  unheld = without(bench.suspects, verdict.held)
    .filter(lookup => actual.reaches_output(lookup) and not verdict.scrubbers.has(lookup))
  if unheld.is_empty() { return [] }

  steering = actual.steering()
  candidates = unheld.filter(lookup => steering.has(lookup))
  if candidates.is_empty() { return [] }

  // Stamps and scrubbers are all held, even those that only the second build looks up.
  base = bench.suspects + actual.origins.keys()
    .filter(lookup => not steering.has(lookup) and not bench.pins.has(lookup))
  scrubbed = verdict.scrubbed_as_second(bench)
  book = if bench.book.rules.has_replace { Second(scrubbed).book } else { copy bench.book }
  second = bench.with_book(book)

  // A scrubber that steers is released, and its rows may also have stamps that are held.
  var eager = copy book
  mending.extend_to_any_row(edit eager.scrubs)
  var found = needed(bench.with_book(eager), without(base, candidates), candidates)
  if found.lookups.is_empty() { return [] }

  // One that would only leak after a repair isn't blamed.
  real = second.output([])
  places = by_place(without(found.lookups, routes.erased(bench, found.lookups)))
    .filter(group => second.output(group) != real)
    .filter(group => found.routes.get(group[0]) is not some(route) or picks_way(route))
  if places.is_empty() { return [] }

  if route_choice.are_traced_apart(places.size, actual.nodes.size) {
    for group in places {
      cause = group[0]
      found.routes[cause] = route_choice.of_switch(second, actual, base, cause) else continue
    }
  }

  switches = places.flat_map(group => group)
  first = verdict.scrubbed_as_first(bench)
  stamps = by_place(needed(first, verdict.held + switches, without(unheld, switches)).lookups)
    .filter(group => not first.matches_first(without(bench.suspects, group)))
    .flat_map(group => group)
  switches.map(lookup => Further { lookup, reason: :switched, route: found.routes.get(lookup) })
    + stamps.map(lookup => Further { lookup, reason: :switched })
}

// Some lookups, with a route for the first at each place.
data Needed { lookups: List<Lookup> = [], routes: Map<Lookup, List<Pair>> = Map() }

// Those of the lookups whose rows keep this mixture from matching the first build.
fn needed(bench: Bench, held: [Lookup], lookups: [Lookup]) -> Needed {
  if lookups.is_empty() or bench.matches_first(held) { return Needed {} }

  trial = bench.trial(bench.suspects, held) else return Needed {}
  sides = Sides(trial)
  left = ways.to(sides, lookups)
  met = lookups.filter(lookup => left.has(lookup))
  Needed {
    lookups: met,
    routes: Map.of(by_place(met), group => (group[0], left.quoted_route(group[0]))),
  }
}

// Whether a route goes through a condition, a loop or a name, or a step that those pick. A stamp's
// doesn't, even if some other copy of it steers.
fn picks_way(route: [Pair]) -> Bool {
  any at in 1..route.size {
    route[at].ran_once()
      or route[at].action is :branch | :loop_item | :lookup(_)
      or (route[at].action is :read_file and route[at - 1].action is not :finish)
  }
}
