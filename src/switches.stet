// A repair can match by accident. If only the second build scrubs a stamp, then holding the stamp
// but not its scrubber makes the scrub miss, and the row comes out as in the first build. The
// repair then does without the *switch* that turned the scrub on.
import ./divergence { Divergence }
import ./experiment { Bench }
import ./groups
import ./repair { without }
import ./routes
import ./scrubbing { Scrubbing }
import ./sites { Lookup }

// `base` gives the first build, and with a switch released, a scrub that still works. `stamps` are
// the further lookups that the repair needs once it goes the first build's way.
pub data Switches { lookups: List<Lookup> = [], base: List<Lookup> = [], stamps: List<Lookup> = [] }

// Looks among lookups that the repair doesn't hold.
pub fn find(
  bench: Bench,
  actual: Divergence,
  scrubbing: Scrubbing?,
  held: [Lookup],
  unheld: [Lookup],
) -> Switches {
  claim every lookup in result.lookups + result.stamps { unheld.has(lookup) }

  if unheld.is_empty() { return Switches {} }

  steering = actual.steering()
  candidates = unheld.filter(lookup => steering.has(lookup))
  if candidates.is_empty() { return Switches {} }

  // Stamps and scrubbers are all held, even those that only the second build looks up.
  others =
    actual.origins.keys().filter(lookup => not steering.has(lookup) and not bench.pins.has(lookup))
  base = bench.suspects + others
  second = bench.with_book(scrubbing?.second.book else bench.book)
  missing = needed(second, without(base, candidates), candidates)
  if missing.is_empty() { return Switches {} }

  // One that would only leak after a repair isn't blamed.
  real = second.output([], Map())
  lookups = groups.by_place(without(missing, routes.erased(bench, missing)))
    .filter(group => second.output(group, Map()) != real)
    .flat_map(group => group)
  if lookups.is_empty() { return Switches {} }

  first = bench.with_book(scrubbing?.first.book else bench.book)
  stamps = groups.by_place(needed(first, held + lookups, without(unheld, lookups)))
    .filter(group => not first.matches_first(without(bench.suspects, group)))
    .flat_map(group => group)
  Switches { lookups, base, stamps }
}

// Those of the lookups whose rows keep this mixture from matching the first build.
fn needed(bench: Bench, held: [Lookup], lookups: [Lookup]) -> List<Lookup> {
  claim every lookup in result { lookups.has(lookup) }

  if bench.matches_first(held) { return [] }
  without(lookups, routes.erased_in(bench, held, lookups) else return [])
}
