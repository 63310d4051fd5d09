// Works out the reason that's given for a harmless lookup: the step at which its difference ends.
import ./build { Mix }
import ./divergence { Divergence, Ending }
import ./experiment { Bench }
import ./groups { by_place }
import ./inquiry { Inquiry }
import ./repair { without }
import ./routes
import ./sites { Lookup }
import ./verdict { Verdict }

pub type Endings = Map<Lookup, Ending>

// Unless the verdict has the reason, this uses the simplest pair of builds in which the lookup's
// difference doesn't reach the output.
pub fn of(inquiry: Inquiry, lookup: Lookup) -> Ending {
  Inquiry { bench, actual, verdict, .. } = inquiry
  if verdict.scrubbers.get(lookup) is some(found) { return found }
  if verdict.scrubbing?.ending(lookup) is some(found) { return found }
  if verdict.overwritten.get(lookup) is some(found) { return found }
  if not bench.suspects.has(lookup) { return of_pinned(bench, lookup) }
  if changed_alone(bench, lookup) is some(found) { return found }
  if not actual.reaches_output(lookup) { return actual.ending(lookup) }

  for group in verdict.canceling_groups.filter(each => each.has(lookup)) {
    released = without(verdict.held, group)
    if between(bench, verdict.held, released, lookup) is some(found) { return found }
  }

  if verdict.erasures.get(lookup.question.circumstance()) is some(erasures) {
    if erasures.sorts.get(lookup) is some(sort) { return :evened_out(sort) }
  }

  between(bench, bench.suspects, verdict.held, lookup)
    else panic("no difference reaches the output of a repaired build")
}

// Returns none if changing just this lookup in the first build gets to the output, or doesn't
// build.
pub fn changed_alone(bench: Bench, lookup: Lookup) -> Ending? {
  between(bench, bench.suspects, without(bench.suspects, [lookup]), lookup)
}

fn between(bench: Bench, one: [Lookup], other: [Lookup], lookup: Lookup) -> Ending? {
  both = try bench.divergence(one, other)
  if both.reaches_output(lookup) { none } else { both.ending(lookup) }
}

// Where the difference of a lookup ends, if pins have taken it off the list of suspects. This
// changes as little of the first build as it can.
fn of_pinned(bench: Bench, lookup: Lookup) -> Ending {
  first = build.traced(bench.book, :first, bench.goal) catch _ { panic("the first build was made") }
  all = bench.book.environments.circumstances()
  others = all.filter(each => each != lookup.question.circumstance())
  mixes: List<Mix> = [
    :experiment(all, Set.of([lookup])),
    :experiment(all, Set.of(bench.pins.lookups + [lookup])),
    :experiment(others, Set()),
  ]
  for mix in mixes {
    both = Divergence(first, build.traced(bench.book, mix, bench.goal) catch _ { continue })
    if not both.reaches_output(lookup) { return both.ending(lookup) }
  }

  :unused
}

// Gives those of the lookups that scrub or are scrubbed their `replace` as an ending, in place of
// any other.
pub fn add_scrubs(edit endings: Endings, verdict: Verdict, lookups: [Lookup]) {
  harmless = lookups.filter(lookup => endings.has(lookup) or verdict.scrubbed.has(lookup))
  for group in by_place(harmless) {
    end = verdict.scrubbing?.ending(group[0]) else continue
    for lookup in group { endings[lookup] = end }
  }

  for lookup in lookups {
    if verdict.scrubbers.get(lookup) is some(end) { endings[lookup] = end }
  }
}

// Where the second build overwrites these lookups. Returns none if it doesn't, as when it has no
// use for them.
pub fn overwritten_in_second(second: Bench, actual: Divergence, lookups: [Lookup]) -> Ending? {
  changed = try second.trace(lookups)
  both = Divergence(changed, try second.trace([]))
  route = both.route(lookups[0])
  if not route.is_empty() {
    // Changing a stamp can change how many rows `unique` leaves, though nothing is left of it.
    return :evened_out(try routes.overwrite_after_unique(route))
  }

  end = both.ending(lookups[0])
  :evened_out(by) = end else return if end is :unused { none } else { end }
  is_scrub = changed.any(step => step.key == by.key and not step.mended.is_empty())
  is_own = by.action is :filter(_)
    and actual.nodes[actual.ids.get(by.key) else return none].pair.ran_once()
  if by.action is :filter(:overwrite) or is_scrub or is_own { end } else { none }
}
