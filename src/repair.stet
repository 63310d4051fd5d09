// Finds lookups that, held at the first build's answers, make the second build match it.
import ./divergence { Divergence }
import ./experiment { Bench }
import ./groups
import ./routes
import ./sites { Lookup }

// A minimal repair, which does without the `spare` lookups if it can, and then without those whose
// difference doesn't reach the output. `actual` compares the two real builds. It also says whether
// the repair is still tangled.
pub fn find(bench: Bench, actual: Divergence, spare: [Lookup]) -> (List<Lookup>, Bool) {
  claim bench.matches_first(result.0) and needs_each(bench, result.0)
  claim every lookup in result.0 { bench.suspects.has(lookup) }

  erased = bench.suspects.filter(suspect => not actual.reaches_output(suspect))
  untangle(bench, minimal(bench, release(bench, release(bench, bench.suspects, spare), erased)))
}

pub spec fn needs_each(bench: Bench, held: [Lookup]) -> Bool {
  every at in 0..held.size { not bench.matches_first(all_but(held, at)) }
}

// A variable may hold another circumstance's text, as $HOME holds the user's name, so that lookups
// of different kinds cancel each other. This releases together those whose rows the real builds
// erase. The repair is tangled if any such are still held.
fn untangle(bench: Bench, take held: List<Lookup>) -> (List<Lookup>, Bool) {
  claim if bench.matches_first(old held) { bench.matches_first(result.0) }
  claim if needs_each(bench, old held) { needs_each(bench, result.0) }
  claim every lookup in result.0 { (old held).has(lookup) }

  kinds = groups.circumstances(held)
  if kinds.size < 2 or not kinds.any(kind => kind is :variable(_)) { return (held, false) }

  erased = routes.erased(bench, held)
  var fewer = copy held
  for group in groups.across_circumstances(erased) { fewer = release(bench, fewer, group) }
  if fewer.size < held.size { held = minimal(bench, fewer) }

  is_tangled = without(held, erased).size < held.size
  (held, is_tangled)
}

fn minimal(bench: Bench, suspects: [Lookup]) -> List<Lookup> {
  // Holding the result is enough.
  claim bench.matches_first(result)

  // Each lookup in it is needed.
  claim every at in 0..result.size { not bench.matches_first(all_but(result, at)) }
  claim every lookup in result { suspects.has(lookup) }

  // The rounds end, since each but the last releases a lookup.
  claim release_each.calls.size <= suspects.size + 1

  if not bench.matches_first(suspects) { panic("holding every suspect repeats the first build") }

  var held = copy suspects
  loop {
    invariant release_each.calls.size + held.size <= suspects.size

    count = held.size
    for group in groups.candidates(held) {
      invariant held.size <= count

      held = release(bench, held, group)
    }

    // Releasing a lookup can make another unnecessary, so go on until a round changes nothing.
    fewer = release_each(bench, held)
    if fewer.size == held.size and held.size == count { return held }
    held = fewer
  }
}

// Stops holding a group, if the outputs still match without it.
fn release(bench: Bench, take held: List<Lookup>, group: [Lookup]) -> List<Lookup> {
  claim if bench.matches_first(old held) { bench.matches_first(result) }
  claim result.size <= old held.size and every lookup in result { (old held).has(lookup) }

  fewer = without(held, group)
  if fewer.size < held.size and bench.matches_first(fewer) { fewer } else { held }
}

fn release_each(bench: Bench, lookups: [Lookup]) -> List<Lookup> {
  claim if bench.matches_first(lookups) { bench.matches_first(result) }
  claim result.size <= lookups.size and every lookup in result { lookups.has(lookup) }
  claim if result.size == lookups.size {
    every at in 0..lookups.size { not bench.matches_first(all_but(lookups, at)) }
  }

  var held = copy lookups, at = 0
  while at < held.size {
    invariant if held.size == lookups.size {
      held == lookups and every done in 0..at { not bench.matches_first(all_but(lookups, done)) }
    }

    fewer = all_but(held, at)
    if bench.matches_first(fewer) { held = fewer } else { at += 1 }
  }

  held
}

fn all_but(lookups: [Lookup], at: Size) -> List<Lookup> {
  claim result == lookups[..at] + lookups[at + 1..]

  var rest = copy lookups
  _ = rest.remove(at)
  rest
}

pub fn without(lookups: [Lookup], group: [Lookup]) -> List<Lookup> {
  excluded = Set.of(group)
  lookups.filter(lookup => not excluded.has(lookup))
}
