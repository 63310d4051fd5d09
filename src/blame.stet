// Decides which lookups are to blame for a mismatch.
//
// The traces alone would blame too much: sorted text that also holds the time still differs, though
// the order is gone. Experiments alone would too: changing just one of two lookups can break a step
// that evens them out in both real builds. So a cause has to pass both tests.
import ./divergence { Divergence }
import ./environment { Circumstance }
import ./experiment { Bench }
import ./groups
import ./repair { without }
import ./routes
import ./scrubbers
import ./scrubbing
import ./sites { Lookup }
import ./verdict { Verdict }
import ./ways { Erasures }

// `actual` compares the two real builds. The repair does without the `spare` lookups, if it can.
pub fn assign(bench: Bench, actual: Divergence, spare: [Lookup] = []) -> Verdict {
  // A lookup is only blamed if its difference gets to the output, or a counterpart's does.
  claim every cause in result.causes {
    actual.reaches_output(cause)
      or bench.counterparts.of([cause]).any(other => actual.reaches_output(other))
  }

  claim every cause in result.causes { bench.suspects.has(cause) }

  // If any suspect's difference is left, something is blamed.
  claim if bench.suspects.any(suspect => actual.reaches_output(suspect)) { result.causes.size > 0 }

  claim bench.matches_first(result.held) and needs_each(bench, result.held)

  erased = bench.suspects.filter(suspect => not actual.reaches_output(suspect))
  rest = repair.release(bench, repair.release(bench, bench.suspects, spare), erased)
  (held, is_tangled) = untangle(bench, repair.minimal(bench, rest))
  prove every lookup in held { bench.suspects.has(lookup) }

  var verdict = Verdict {
    causes: held.filter(lookup => actual.reaches_output(lookup)),
    held,
    scrubbers: scrubbers.find(bench.book, bench.goal, bench.ignored),
    scrubbing: scrubbing.find(bench.book, bench.goal, bench.ignored),
  }

  if not held.is_empty() { verdict.repaired = verdict.scrubbing?.book_for(bench, held) }
  clear_canceled(edit verdict, bench)
  note_scrubbed(edit verdict, held)
  verdict.causes.append(masked(verdict, bench, actual))
  verdict.causes = without_scrubbed(verdict, in_order(bench, verdict.causes))

  // A mixture can match by coincidence, with only erased lookups held. The traces decide then.
  if verdict.causes.is_empty() {
    reaching = bench.suspects.filter(suspect => actual.reaches_output(suspect))
    note_scrubbed(edit verdict, reaching)
    leaking = without_scrubbed(verdict, reaching)
    verdict.causes = if leaking.is_empty() { reaching } else { leaking }
  }

  kinds = groups.circumstances(held)
  for kind in kinds { clear_sorted(edit verdict, bench, [kind]) }
  if is_tangled { clear_sorted(edit verdict, bench, kinds) }
  clear_untried(edit verdict, bench)

  // Up to here, every cause's own difference gets to the output. The rest rely on a counterpart's.
  prove every cause in verdict.causes { actual.reaches_output(cause) }
  prove every cause in verdict.causes { bench.suspects.has(cause) }
  omitting = held.filter(lookup => only_leaves_out_lines(bench, actual, held, lookup))
  verdict.causes.append(without_scrubbed(verdict, omitting))
  verdict
}

spec fn needs_each(bench: Bench, held: [Lookup]) -> Bool {
  every at in 0..held.size { not bench.matches_first(repair.all_but(held, at)) }
}

// A variable may hold another circumstance's text, as $HOME holds the user's name, so that lookups
// of different kinds cancel each other. This releases together those whose rows the real builds
// erase, and says whether any such are still held.
fn untangle(bench: Bench, take held: List<Lookup>) -> (List<Lookup>, Bool) {
  claim if bench.matches_first(old held) { bench.matches_first(result.0) }
  claim if needs_each(bench, old held) { needs_each(bench, result.0) }
  claim every lookup in result.0 { (old held).has(lookup) }

  kinds = groups.circumstances(held)
  if kinds.size < 2 or not kinds.any(kind => kind is :variable(_)) { return (held, false) }

  erased = routes.erased(bench, held)
  var fewer = copy held
  for group in groups.across_circumstances(erased) { fewer = repair.release(bench, fewer, group) }
  if fewer.size < held.size { held = repair.minimal(bench, fewer) }

  is_tangled = without(held, erased).size < held.size
  (held, is_tangled)
}

fn note_scrubbed(edit verdict: Verdict, lookups: [Lookup]) {
  claim verdict.held == old verdict.held and verdict.causes == old verdict.causes

  if verdict.scrubbing is some(known) { verdict.scrubbed.extend(known.cleared(lookups)) }
}

fn without_scrubbed(verdict: Verdict, lookups: [Lookup]) -> List<Lookup> {
  claim every lookup in result {
    lookups.has(lookup) and not verdict.scrubbers.has(lookup) and not verdict.scrubbed.has(lookup)
  }

  lookups.filter(lookup => not verdict.scrubbed.has(lookup) and not verdict.scrubbers.has(lookup))
}

// These suspects, in the order in which the first build came to them.
pub fn in_order(bench: Bench, lookups: [Lookup]) -> List<Lookup> {
  claim every lookup in result { lookups.has(lookup) and bench.suspects.has(lookup) }

  members = Set.of(lookups)
  bench.suspects.filter(suspect => members.has(suspect))
}

// A harmless scrubber can repair a build, by doing to the second what an earlier `replace` does to
// the first. This finds the lookups that the repair only does without for that reason.
fn masked(verdict: Verdict, bench: Bench, actual: Divergence) -> List<Lookup> {
  claim every lookup in result { bench.suspects.has(lookup) and actual.reaches_output(lookup) }

  repaired = bench.with_book(verdict.repaired else bench.book)
  first = verdict.scrubbed_as_first(bench)
  harmless =
    bench.suspects.filter(lookup => verdict.scrubbers.has(lookup) or verdict.scrubbed.has(lookup))
  masks = harmless.group_by(lookup => lookup.question.circumstance()).values().filter(group => {
    not repaired.matches_first(without(verdict.held, group))
      and first.matches_first(without(bench.suspects, group))
  })

  if masks.is_empty() { return [] }

  without(bench.suspects, verdict.held).filter(lookup => {
    rest = without(bench.suspects, [lookup])
    actual.reaches_output(lookup)
      and bench.matches_first(rest)
      and masks.any(group => not first.matches_first(without(rest, group)))
  })
}

// A lookup that only the first build made may matter by what it kept from running. No step of that
// build carries such a difference, which only shows as what the second did in its place.
fn only_leaves_out_lines(bench: Bench, actual: Divergence, held: [Lookup], lookup: Lookup) -> Bool {
  not actual.reaches_output(lookup)
    and bench.counterparts.of([lookup]).any(other => actual.reaches_output(other))
    and actual.has_loose_end(lookup)
    // It isn't enough that the repair fails to build without it.
    and bench.output(without(held, [lookup]), Map()) is not none
}

// A repair has to hold a lookup if it doesn't build without it, as when two together name a file.
// That says nothing of where its difference goes, so the rows decide.
fn clear_untried(edit verdict: Verdict, bench: Bench) {
  claim every cause in verdict.causes { (old verdict.causes).has(cause) }
  claim if (old verdict.causes).size > 0 { verdict.causes.size > 0 }
  claim verdict.held == old verdict.held

  untried =
    verdict.causes.filter(cause => bench.output(without(verdict.held, [cause]), Map()) is none)
  if untried.is_empty() { return }

  kept = without(verdict.causes, routes.erased(bench, untried))
  if not kept.is_empty() { verdict.causes = kept }
}

// Sorting may swap one lookup's row with another's. If the other also leaks in another way, then
// both have to be held, though the first never gets to the output.
fn clear_sorted(edit verdict: Verdict, bench: Bench, kinds: [Circumstance]) {
  claim every cause in verdict.causes { (old verdict.causes).has(cause) }
  claim if (old verdict.causes).size > 0 { verdict.causes.size > 0 }
  claim verdict.held == old verdict.held

  group = verdict.held.filter(lookup => kinds.has(lookup.question.circumstance()))
  if group.size < 2 { return }

  rest = without(verdict.held, group)
  found =
    routes.erasures(bench, verdict.held, rest + bench.counterparts.of(rest), group) else return
  unsorted = verdict.causes.filter(cause => not found.sorts.has(cause))
  if not unsorted.is_empty() { verdict.causes = unsorted }
  for kind in kinds {
    edit known = verdict.erasures.get_or_insert(kind, Erasures {})
    known.steps.add_all(found.steps)
    for lookup, sort in found.sorts { known.sorts[lookup] = sort }
  }
}

// A recipe may use one variable both to scrub a name from a file and to sign the result. Holding
// that variable means holding the scrubbed name too, but when both are released, only the signature
// gets to the output.
fn clear_canceled(edit verdict: Verdict, bench: Bench) {
  claim every cause in verdict.causes { (old verdict.causes).has(cause) }
  claim verdict.held == old verdict.held

  repaired = bench.trace(verdict.held) else panic("a repair builds")
  for group in groups.candidates(verdict.held) {
    if group.size < 2 { continue }
    released = bench.trace(without(verdict.held, group)) else continue
    trial = Divergence(repaired, released)

    // Some are only cleared if another one of the group stays to take the blame.
    members = Set.of(group)
    suspected = verdict.causes.filter(cause => members.has(cause))
    stopped = suspected.filter(cause => not trial.reaches_output(cause))
    if 0 < stopped.size < suspected.size {
      verdict.causes = without(verdict.causes, stopped)
      verdict.canceling_groups.push(group)
    }
  }
}
