// A step only erases a difference in the build that runs it. A repair goes the first build's way,
// so it can't tell what the second one does. This asks what remains in the real outputs.
import ./divergence { Divergence, Pair }
import ./experiment { Bench }
import ./groups { by_place }
import ./repair { without }
import ./route_choice
import ./routes
import ./second_build { Second }
import ./sides { Sides }
import ./sites { Lookup }
import ./trial { Trial }
import ./verdict { Further, Verdict }
import ./ways

// The lookups of both builds that the first erases, though the second one's output keeps their
// stamp, or a row that they added. Their routes follow that copy.
pub fn kept_by_second(bench: Bench, actual: Divergence, verdict: Verdict) -> List<Further> {
  harmless = without(bench.suspects, verdict.causes + bench.counterparts.in_first.keys())
  candidates =
    harmless.filter(lookup => actual.reaches_output(lookup) and not verdict.scrubbers.has(lookup))
  if candidates.is_empty() { return [] }

  // Most often, they can all be changed with no effect.
  scrubbed = verdict.scrubbed_as_second(bench)
  if scrubbed.output(harmless) == scrubbed.output([]) { return [] }

  second = Second(scrubbed)
  steering = actual.steering()
  var search = Search {
    bench,
    actual,
    verdict,
    second,
    doubtful: Set.of(without(candidates, canceled(scrubbed, verdict, candidates))),
    partners: actual.only_in_second()
      .filter(lookup => not steering.has(lookup) and not bench.pins.has(lookup)),
  }

  // Those that cancel each other are changed together. But one that steers could hide the others.
  for _, batch in harmless.group_by(lookup => steering.has(lookup)) { search.add_kept(batch) }
  search.found
}

type Search {
  bench: read Bench,
  actual: read Divergence,
  verdict: read Verdict,
  second: read Second,
  doubtful: Set<Lookup>,
  // The lookups that only the second build made, and that may cancel a doubtful one.
  partners: List<Lookup>,
  found: List<Further> = [],
}

fn Search.add_kept(edit self, batch: [Lookup]) {
  if not batch.any(lookup => @doubtful.has(lookup)) { return }

  second = @second
  actual = @actual
  bench = second.bench()
  changed = bench.trace_with_operands(batch + @partners) else return
  trial = Trial(changed, second.trace)
  sides = Sides(trial)
  left = ways.from_rows(sides, second.in_diff, :remains_without_erasers(actual))
  kept = by_place(batch.filter(lookup => @doubtful.has(lookup) and left.has(lookup)))
  if kept.is_empty() { return }

  // The report gives the first one's reason for all the harmless lookups at a place.
  at_place = batch.group_by(lookup => lookup.site.place)
  reported: List<List<Lookup>> = kept.map(group => [group[0], at_place[group[0].site.place][0]])
  first = @verdict.scrubbed_as_first(@bench)
  rest = without(first.suspects, reported.flat_map(each => each))
  in_first = first.divergence(first.suspects, rest) else return
  for at, group in kept {
    cause = group[0]
    var route = left.quoted_route(cause)
    if not reported[at].any(lookup => @is_erased(lookup, in_first, route)) { continue }

    if route_choice.are_traced_apart(kept.size, second.trace.steps().size) {
      route = route_choice.in_second_build(bench, actual, cause) else continue
    } else if bench.output([cause]) == second.output {
      continue
    }

    @found.push(Further { lookup: cause, reason: :kept_by_second, route })
    @found.append(group[1..].map(lookup => Further { lookup, reason: :kept_by_second }))
  }
}

// Whether the first build erases a difference that's left in the second. It doesn't if its
// route there gets through that very step, as when a condition takes two lookups.
fn Search.is_erased(self, lookup: Lookup, in_first: Divergence, route: [Pair]) -> Bool {
  // It's no cause of the first build's rows, so another lookup cancels it.
  if in_first.reaches_output(lookup) { return true }

  end = in_first.ending(lookup)
  end.is_overwrite_or_scrub()
    or (end is :evened_out(by) and not route.any(pair => pair.key.site.place == by.key.site.place))
    or @verdict.scrubbing?.ending(lookup) is not none
}

// Those of the lookups that a cause cancels in the second build too, or swaps rows with in a sort.
fn canceled(second: Bench, verdict: Verdict, lookups: [Lookup]) -> List<Lookup> {
  held =
    without(lookups, without(lookups, verdict.held)).filter(each => not verdict.scrubbed.has(each))
  if held.is_empty() { return [] }

  routes.erased(second, held) + verdict.canceling_groups.flat_map(group => {
    members = held.filter(lookup => group.has(lookup))
    if members.is_empty() { return [] }

    both = second.divergence(group, []) else return members
    members.filter(lookup => not both.reaches_output(lookup))
  })
}
