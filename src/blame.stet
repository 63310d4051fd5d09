// Decides which lookups are to blame for a mismatch.
//
// The traces alone would blame too much: sorted text that also holds the time still differs, though
// the order is gone. Experiments alone would too: changing just one of two lookups can break a step
// that evens them out in both real builds. So a cause has to pass both tests.
import ./book { Book }
import ./divergence { Divergence, Ending }
import ./environment { Circumstance }
import ./experiment { Bench }
import ./groups
import ./repair { without }
import ./routes
import ./scrubbers { Scrubbers }
import ./scrubbing { Scrubbing }
import ./sites { Lookup }
import ./ways { Erasures }

pub data Blame {
  causes: List<Lookup>,
  // A minimal repair. It may have more than the causes, to keep erased differences erased.
  held: List<Lookup>,
  // Parts of the repair whose release showed that some of their members are erased.
  canceling_groups: List<List<Lookup>>,
  // What's erased when all the held lookups of a circumstance change at once, as they really do.
  erasures: Map<Circumstance, Erasures> = Map(),
  scrubbers: Scrubbers,
  scrubbing: Scrubbing?,
  // The lookups that only seem to matter since changing them would undo a scrub.
  scrubbed: Set<Lookup> = Set(),
  // The causes that the repair only does without because it makes a scrub miss.
  switched: List<Lookup> = [],
  // The book that keeps the repaired build's scrubbed rows scrubbed.
  repaired: Book? = none,
  // The causes that the repair only does without because some rows are ignored.
  joint: List<Lookup> = [],
  // The held lookups that would only leak once a cause is fixed.
  overwritten: Map<Lookup, Ending> = Map(),
}

// What's held in the repaired build, which scrubs no more than the first.
pub fn Blame.base(self) -> List<Lookup> { @held + @switched }

// The same experiments, with the rows that one real build scrubs kept scrubbed.
pub fn Blame.scrubbed_as_first(self, bench: Bench) -> Bench {
  from self, bench

  bench.with_book(@scrubbing?.first.book else bench.book)
}

pub fn Blame.scrubbed_as_second(self, bench: Bench) -> Bench {
  from self, bench

  bench.with_book(@scrubbing?.second.book else bench.book)
}

// `actual` compares the two real builds. The repair does without the `spare` lookups, if it can.
pub fn assign(bench: Bench, actual: Divergence, spare: [Lookup] = []) -> Blame {
  // A lookup is only blamed if its difference gets to the output, or a counterpart's does.
  claim every cause in result.causes {
    actual.reaches_output(cause)
      or bench.counterparts.of([cause]).any(other => actual.reaches_output(other))
  }

  claim every cause in result.causes { bench.suspects.has(cause) }

  // If any suspect's difference is left, something is blamed.
  claim if bench.suspects.any(suspect => actual.reaches_output(suspect)) { result.causes.size > 0 }

  claim bench.matches_first(result.held) and needs_each(bench, result.held)

  erased = bench.suspects.filter(suspect => not actual.reaches_output(suspect))
  rest = repair.release(bench, repair.release(bench, bench.suspects, spare), erased)
  (held, is_tangled) = untangle(bench, repair.minimal(bench, rest))
  prove every lookup in held { bench.suspects.has(lookup) }

  var blame = Blame {
    causes: held.filter(lookup => actual.reaches_output(lookup)),
    held,
    canceling_groups: [],
    scrubbers: scrubbers.find(bench.book, bench.goal, bench.ignored),
    scrubbing: scrubbing.find(bench.book, bench.goal, bench.ignored),
  }

  if not held.is_empty() { blame.repaired = blame.scrubbing?.book_for(bench, held) }
  blame.clear_canceled(bench)
  blame.note_scrubbed(held)
  blame.causes.append(blame.masked(bench, actual))
  blame.causes = blame.without_scrubbed(in_order(bench, blame.causes))

  // A mixture can match by coincidence, with only erased lookups held. The traces decide then.
  if blame.causes.is_empty() {
    reaching = bench.suspects.filter(suspect => actual.reaches_output(suspect))
    blame.note_scrubbed(reaching)
    leaking = blame.without_scrubbed(reaching)
    blame.causes = if leaking.is_empty() { reaching } else { leaking }
  }

  kinds = groups.circumstances(held)
  for kind in kinds { blame.clear_sorted(bench, [kind]) }
  if is_tangled { blame.clear_sorted(bench, kinds) }
  blame.clear_untried(bench)

  // Up to here, every cause's own difference gets to the output. The rest rely on a counterpart's.
  prove every cause in blame.causes { actual.reaches_output(cause) }
  prove every cause in blame.causes { bench.suspects.has(cause) }
  omitting = held.filter(lookup => only_leaves_out_lines(bench, actual, held, lookup))
  blame.causes.append(blame.without_scrubbed(omitting))
  blame
}

spec fn needs_each(bench: Bench, held: [Lookup]) -> Bool {
  every at in 0..held.size { not bench.matches_first(repair.all_but(held, at)) }
}

// A variable may hold another circumstance's text, as $HOME holds the user's name, so that lookups
// of different kinds cancel each other. This releases together those whose rows the real builds
// erase, and says whether any such are still held.
fn untangle(bench: Bench, take held: List<Lookup>) -> (List<Lookup>, Bool) {
  claim if bench.matches_first(old held) { bench.matches_first(result.0) }
  claim if needs_each(bench, old held) { needs_each(bench, result.0) }
  claim every lookup in result.0 { (old held).has(lookup) }

  kinds = groups.circumstances(held)
  if kinds.size < 2 or not kinds.any(kind => kind is :variable(_)) { return (held, false) }

  erased = routes.erased(bench, held)
  var fewer = copy held
  for group in groups.across_circumstances(erased) { fewer = repair.release(bench, fewer, group) }
  if fewer.size < held.size { held = repair.minimal(bench, fewer) }

  is_tangled = without(held, erased).size < held.size
  (held, is_tangled)
}

fn Blame.note_scrubbed(edit self, lookups: [Lookup]) {
  claim @held == old @held and @causes == old @causes

  if @scrubbing is some(known) { @scrubbed.extend(known.cleared(lookups)) }
}

fn Blame.without_scrubbed(self, lookups: [Lookup]) -> List<Lookup> {
  claim every lookup in result {
    lookups.has(lookup) and not @scrubbers.has(lookup) and not @scrubbed.has(lookup)
  }

  lookups.filter(lookup => not @scrubbed.has(lookup) and not @scrubbers.has(lookup))
}

// These suspects, in the order in which the first build came to them.
pub fn in_order(bench: Bench, lookups: [Lookup]) -> List<Lookup> {
  claim every lookup in result { lookups.has(lookup) and bench.suspects.has(lookup) }

  members = Set.of(lookups)
  bench.suspects.filter(suspect => members.has(suspect))
}

// A harmless scrubber can repair a build, by doing to the second what an earlier `replace` does to
// the first. This finds the lookups that the repair only does without for that reason.
fn Blame.masked(self, bench: Bench, actual: Divergence) -> List<Lookup> {
  claim every lookup in result { bench.suspects.has(lookup) and actual.reaches_output(lookup) }

  repaired = bench.with_book(@repaired else bench.book)
  first = @scrubbed_as_first(bench)
  harmless = bench.suspects.filter(lookup => @scrubbers.has(lookup) or @scrubbed.has(lookup))
  masks = harmless.group_by(lookup => lookup.question.circumstance()).values().filter(group => {
    not repaired.matches_first(without(@held, group))
      and first.matches_first(without(bench.suspects, group))
  })

  if masks.is_empty() { return [] }

  without(bench.suspects, @held).filter(lookup => {
    rest = without(bench.suspects, [lookup])
    actual.reaches_output(lookup)
      and bench.matches_first(rest)
      and masks.any(group => not first.matches_first(without(rest, group)))
  })
}

// A lookup that only the first build made may matter by what it kept from running. No step of that
// build carries such a difference, which only shows as what the second did in its place.
fn only_leaves_out_lines(bench: Bench, actual: Divergence, held: [Lookup], lookup: Lookup) -> Bool {
  not actual.reaches_output(lookup)
    and bench.counterparts.of([lookup]).any(other => actual.reaches_output(other))
    and actual.has_loose_end(lookup)
    // It isn't enough that the repair fails to build without it.
    and bench.output(without(held, [lookup]), Map()) is not none
}

// A repair has to hold a lookup if it doesn't build without it, as when two together name a file.
// That says nothing of where its difference goes, so the rows decide.
fn Blame.clear_untried(edit self, bench: Bench) {
  claim every cause in @causes { (old @causes).has(cause) }
  claim if (old @causes).size > 0 { @causes.size > 0 }
  claim @held == old @held

  untried = @causes.filter(cause => bench.output(without(@held, [cause]), Map()) is none)
  if untried.is_empty() { return }

  kept = without(@causes, routes.erased(bench, untried))
  if not kept.is_empty() { @causes = kept }
}

// Sorting may swap one lookup's row with another's. If the other also leaks in another way, then
// both have to be held, though the first never gets to the output.
fn Blame.clear_sorted(edit self, bench: Bench, kinds: [Circumstance]) {
  claim every cause in @causes { (old @causes).has(cause) }
  claim if (old @causes).size > 0 { @causes.size > 0 }
  claim @held == old @held

  group = @held.filter(lookup => kinds.has(lookup.question.circumstance()))
  if group.size < 2 { return }

  rest = without(@held, group)
  found = routes.erasures(bench, @held, rest + bench.counterparts.of(rest), group) else return
  unsorted = @causes.filter(cause => not found.sorts.has(cause))
  if not unsorted.is_empty() { @causes = unsorted }
  for kind in kinds {
    edit known = @erasures.get_or_insert(kind, Erasures {})
    known.steps.add_all(found.steps)
    for lookup, sort in found.sorts { known.sorts[lookup] = sort }
  }
}

// A recipe may use one variable both to scrub a name from a file and to sign the result. Holding
// that variable means holding the scrubbed name too, but when both are released, only the signature
// gets to the output.
fn Blame.clear_canceled(edit self, bench: Bench) {
  claim every cause in @causes { (old @causes).has(cause) }
  claim @held == old @held

  repaired = bench.trace(@held) else panic("a repair builds")
  for group in groups.candidates(@held) {
    if group.size < 2 { continue }
    released = bench.trace(without(@held, group)) else continue
    trial = Divergence(repaired, released)

    // Some are only cleared if another one of the group stays to take the blame.
    members = Set.of(group)
    suspected = @causes.filter(cause => members.has(cause))
    stopped = suspected.filter(cause => not trial.reaches_output(cause))
    if 0 < stopped.size < suspected.size {
      @causes = without(@causes, stopped)
      @canceling_groups.push(group)
    }
  }
}
