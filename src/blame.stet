// Decides which lookups are to blame for a mismatch. A verdict is only made or changed here, in the
// numbered stages of four functions:
//
// - `assign` starts from the lookups that a repair needs, and corrects for how it can mislead.
// - `settle` repeats that for as long as a cause is idle.
// - `consult_real_outputs` gives the outputs the last word, so a cause needn't be in the repair.
// - `for_other_rows` does it all again if rows are ignored.
//
// Outputs that differ get a cause, so no stage leaves the verdict without one.
import ./book { Book }
import ./build
import ./divergence { Divergence }
import ./environment { Circumstance }
import ./experiment { Bench, Pins }
import ./groups
import ./idle
import ./ignoring { Ignored }
import ./inquiry { Inquiry, Real }
import ./joint
import ./masks
import ./overwritten
import ./remains
import ./repair { without }
import ./route_choice
import ./routes
import ./scrubbers
import ./scrubbed_lookups
import ./sites { Lookup }
import ./switches
import ./verdict { Further, Verdict }
import ./ways { Erasures }

// `actual` compares the two real builds. The repair does without the `spare` lookups, if it can.
pub fn assign(bench: Bench, actual: Divergence, spare: [Lookup] = []) -> Verdict {
  // A lookup is only blamed if its difference gets to the output, or a counterpart's does.
  claim every cause in result.causes {
    actual.reaches_output(cause)
      or bench.counterparts.of([cause]).any(other => actual.reaches_output(other))
  }

  claim every cause in result.causes { bench.suspects.has(cause) }

  // If any suspect's difference is left, something is blamed.
  claim if bench.suspects.any(suspect => actual.reaches_output(suspect)) { result.causes.size > 0 }

  claim bench.matches_first(result.held) and repair.needs_each(bench, result.held)

  // 1. Blame what a repair needs, if its difference also reaches the output. The traces alone would
  // blame too much: sorted text that also holds the time still differs, though the order is gone.
  // So would the repair alone, which has to hold both of two lookups that even each other out.
  (held, is_tangled) = repair.find(bench, actual, spare)
  var verdict = from_repair(bench, actual, held)

  // 2. Clear a lookup that another cancels. One variable may both scrub a name and sign the result.
  // The repair then holds the scrubbed name too, though only the signature gets to the output.
  clear_canceled(edit verdict, bench)

  // 3. Clear scrubbers and scrubbed lookups, which a repair holds if their `replace` also scrubs
  // one that leaks. They may have done a real cause's part of the repair, so blame what they mask.
  note_scrubbed(edit verdict, held)
  verdict.causes.append(masks.masked(bench, actual, verdict))
  verdict.causes = without_scrubs(verdict, bench.in_order(verdict.causes))

  // 4. If nothing is left, the repair matched by coincidence, so the traces decide.
  if verdict.causes.is_empty() { blame_all_reaching(edit verdict, bench, actual) }

  // 5. Clear a lookup whose row a sort swaps with another's. If the other also leaks in another
  // way, then both have to be held, though the first never gets to the output.
  kinds = groups.circumstances(held)
  for kind in kinds { clear_sorted(edit verdict, bench, [kind]) }
  if is_tangled { clear_sorted(edit verdict, bench, kinds) }

  // 6. Clear a lookup that's only held because the repair doesn't build without it, as when two
  // together name a file. That says nothing of where its difference goes, so its rows decide.
  clear_untried(edit verdict, bench)

  // Up to here, every cause's own difference gets to the output. The rest rely on a counterpart's.
  prove every cause in verdict.causes { actual.reaches_output(cause) }
  prove every cause in verdict.causes { bench.suspects.has(cause) }

  // 7. Blame a lookup that only the first build made, if it matters by what it kept from running.
  // No step of that build carries such a difference, so stage 1 missed it.
  omitting = held.filter(lookup => only_leaves_out_lines(bench, actual, held, lookup))
  verdict.causes.append(without_scrubs(verdict, omitting))
  verdict
}

pub fn settle(
  book: Book,
  goal: Str,
  ignored: Ignored = Ignored {},
  spare: [Lookup] = [],
) -> Inquiry {
  from book
  claim if succeeds {
    every lookup in result.verdict.causes {
      build.run(book, :first, [goal]) returns run
        and run.lookups.has(lookup)
        and book.answers(lookup.question).0 != book.answers(lookup.question).1
        and idle.can_change_output(book, goal, lookup.question.circumstance(), ignored)
    }
  }

  claim if succeeds {
    every lookup in result.suspects {
      book.answers(lookup.question).0 != book.answers(lookup.question).1
    }
  }

  claim if succeeds {
    identical(result.bench.book, book)
      and result.bench.goal == goal
      and result.bench.ignored == ignored
  }

  // The rounds of blame end, since each but the last pins another of the first build's lookups.
  claim before assign(_, _, _) {
    build.run(book, :first, [goal]) returns run and assign.calls.size <= run.lookups.size
  }

  var bench = Bench(book, goal, ignored: ignored), unpinned: Real? = none
  suspects = copy bench.suspects
  in_both = Set.of(without(suspects, bench.counterparts.in_first.keys()))

  spec lookups = build.run(book, :first, [goal]).lookups.keys()
  loop {
    invariant every suspect in bench.suspects { lookups.has(suspect) }
    invariant assign.calls.size <= lookups.count(lookup => bench.pins.has(lookup))

    actual = bench.actual()
    verdict = assign(bench, actual, spare)

    // 8. Start again if a cause is idle, as a name is if it makes no difference what it picks. It's
    // pinned, so that the second build goes the first one's way and what it picked is blamed.
    pins = idle.more_pins(bench, actual, verdict) else {
      var inquiry = Inquiry { bench, actual, verdict, unpinned, suspects, in_both }
      consult_real_outputs(edit inquiry)
      return inquiry
    }

    proof more_are_pinned(lookups, bench.pins, pins)
    last = replace(edit bench, Bench(book, goal, pins, ignored))
    if unpinned is none { unpinned = Real { bench: last, actual } }
  }
}

// A repair goes the first build's way, but a step only erases a difference in the build that runs
// it.
fn consult_real_outputs(edit inquiry: Inquiry) {
  claim identical(inquiry.bench, old inquiry.bench) and inquiry.suspects == old inquiry.suspects
  claim every cause in inquiry.verdict.causes {
    (old inquiry.verdict.causes).has(cause) or may_blame(inquiry, cause)
  }

  // 9. Blame a switch that makes just one build scrub. The repair can do without it by accident,
  // by making the scrub miss.
  add_further(edit inquiry, switches.find(inquiry.bench, inquiry.actual, inquiry.verdict))
  if not inquiry.verdict.further.is_empty() {
    base = inquiry.verdict.base()
    inquiry.verdict.repaired = inquiry.verdict.scrubbing?.book_for(inquiry.bench, base)
  }

  // 10. Blame a lookup that the first build erases, if the second one's output keeps it. That may
  // be on the way that it's pinned to, or on its own.
  add_further(edit inquiry, remains.kept_by_second(inquiry.bench, inquiry.actual, inquiry.verdict))
  if inquiry.unpinned is some(real) {
    add_further(edit inquiry, remains.kept_by_second(real.bench, real.actual, inquiry.verdict))
  }

  // 11. Clear a lookup that the real builds overwrite wherever they make it. The repair holds it
  // because it would leak once another cause is fixed.
  clear_overwritten(edit inquiry)
}

// Assigns blame for the rows that aren't ignored. `whole` is about all of them, and has these
// `harmless` lookups.
pub fn for_other_rows(
  book: Book,
  goal: Str,
  ignored: Ignored,
  whole: Inquiry,
  harmless: [Lookup],
) -> Inquiry {
  from book
  proved require every lookup in whole.verdict.causes {
    build.run(book, :first, [goal]) returns run
      and run.lookups.has(lookup)
      and book.answers(lookup.question).0 != book.answers(lookup.question).1
  }

  claim if succeeds {
    every lookup in result.verdict.causes {
      build.run(book, :first, [goal]) returns run
        and run.lookups.has(lookup)
        and book.answers(lookup.question).0 != book.answers(lookup.question).1
        and idle.can_change_output(book, goal, lookup.question.circumstance(), ignored)
    }
  }

  // 12. Run the stages above for these rows, with a repair that's close to the whole output's, so
  // that the same causes are picked where there's a choice.
  var inquiry = settle(book, goal, ignored, without(whole.bench.suspects, whole.verdict.held))

  // 13. Keep a cause of the whole output that has a trace to one of these rows, even if another
  // would repair that row alone.
  found = joint.causes(inquiry.bench, inquiry.verdict, whole.verdict)
  inquiry.verdict.further.append(found.map(lookup => Further { lookup, reason: :joint }))
  traced = route_choice.traceable(inquiry, found)

  // 14. Clear what's harmless for the whole output, since the report lists it as that.
  var causes = without(inquiry.verdict.causes, harmless)
  if not traced.is_empty() { causes = inquiry.bench.in_order(causes + traced) }
  if not causes.is_empty() { inquiry.verdict.causes = causes }
  inquiry
}

fn from_repair(bench: Bench, actual: Divergence, held: [Lookup]) -> Verdict {
  claim result.held == held
  claim every cause in result.causes { held.has(cause) and actual.reaches_output(cause) }

  scrubbing = scrubbed_lookups.find(bench.book, bench.goal, bench.ignored)
  Verdict {
    causes: held.filter(lookup => actual.reaches_output(lookup)),
    held,
    scrubbers: scrubbers.find(bench.book, bench.goal, bench.ignored),
    repaired: if held.is_empty() { none } else { scrubbing?.book_for(bench, held) },
    scrubbing,
  }
}

fn clear_canceled(edit verdict: Verdict, bench: Bench) {
  claim every cause in verdict.causes { (old verdict.causes).has(cause) }
  claim verdict.held == old verdict.held

  repaired = bench.trace(verdict.held) else panic("a repair builds")
  for group in groups.candidates(verdict.held) {
    if group.size < 2 { continue }
    released = bench.trace(without(verdict.held, group)) else continue
    both = Divergence(repaired, released)

    // Some are only cleared if another one of the group stays to take the blame.
    members = Set.of(group)
    suspected = verdict.causes.filter(cause => members.has(cause))
    stopped = suspected.filter(cause => not both.reaches_output(cause))
    if 0 < stopped.size < suspected.size {
      verdict.causes = without(verdict.causes, stopped)
      verdict.canceling_groups.push(group)
    }
  }
}

fn note_scrubbed(edit verdict: Verdict, lookups: [Lookup]) {
  claim verdict.held == old verdict.held and verdict.causes == old verdict.causes

  if verdict.scrubbing is some(known) { verdict.scrubbed.extend(known.cleared(lookups)) }
}

fn without_scrubs(verdict: Verdict, lookups: [Lookup]) -> List<Lookup> {
  claim every lookup in result {
    lookups.has(lookup) and not verdict.scrubbers.has(lookup) and not verdict.scrubbed.has(lookup)
  }

  lookups.filter(lookup => not verdict.is_scrub(lookup))
}

fn blame_all_reaching(edit verdict: Verdict, bench: Bench, actual: Divergence) {
  claim verdict.held == old verdict.held
  claim every cause in verdict.causes { bench.suspects.has(cause) and actual.reaches_output(cause) }
  claim if bench.suspects.any(suspect => actual.reaches_output(suspect)) { verdict.causes.size > 0 }

  reaching = bench.suspects.filter(suspect => actual.reaches_output(suspect))
  note_scrubbed(edit verdict, reaching)
  leaking = without_scrubs(verdict, reaching)
  verdict.causes = if leaking.is_empty() { reaching } else { leaking }
}

fn clear_sorted(edit verdict: Verdict, bench: Bench, kinds: [Circumstance]) {
  claim every cause in verdict.causes { (old verdict.causes).has(cause) }
  claim if (old verdict.causes).size > 0 { verdict.causes.size > 0 }
  claim verdict.held == old verdict.held

  group = verdict.held.filter(lookup => kinds.has(lookup.question.circumstance()))
  if group.size < 2 { return }

  rest = without(verdict.held, group)
  found =
    routes.erasures(bench, verdict.held, rest + bench.counterparts.of(rest), group) else return
  unsorted = verdict.causes.filter(cause => not found.sorts.has(cause))
  if not unsorted.is_empty() { verdict.causes = unsorted }
  for kind in kinds {
    edit known = verdict.erasures.get_or_insert(kind, Erasures {})
    known.steps.add_all(found.steps)
    for lookup, sort in found.sorts { known.sorts[lookup] = sort }
  }
}

fn clear_untried(edit verdict: Verdict, bench: Bench) {
  claim every cause in verdict.causes { (old verdict.causes).has(cause) }
  claim if (old verdict.causes).size > 0 { verdict.causes.size > 0 }
  claim verdict.held == old verdict.held

  untried = verdict.causes.filter(cause => bench.output(without(verdict.held, [cause])) is none)
  if untried.is_empty() { return }

  kept = without(verdict.causes, routes.erased(bench, untried))
  if not kept.is_empty() { verdict.causes = kept }
}

// Such a difference only shows as what the second build did in place of the missing lines.
fn only_leaves_out_lines(bench: Bench, actual: Divergence, held: [Lookup], lookup: Lookup) -> Bool {
  not actual.reaches_output(lookup)
    and bench.counterparts.of([lookup]).any(other => actual.reaches_output(other))
    and actual.has_loose_end(lookup)
    // It isn't enough that the repair fails to build without it.
    and bench.output(without(held, [lookup])) is not none
}

proof fn more_are_pinned(lookups: [Lookup], before: Pins, after: Pins) {
  require every lookup in lookups {
    if before.has(lookup) { after.has(lookup) }
  }

  require any lookup in lookups { after.has(lookup) and not before.has(lookup) }
  claim lookups.count(lookup => before.has(lookup)) < lookups.count(lookup => after.has(lookup))
}

spec fn may_blame(inquiry: Inquiry, lookup: Lookup) -> Bool {
  (inquiry.suspects.has(lookup) or inquiry.bench.suspects.has(lookup))
    and idle.can_change_output(
      inquiry.bench.book,
      inquiry.bench.goal,
      lookup.question.circumstance(),
      inquiry.bench.ignored,
    )
}

fn add_further(edit inquiry: Inquiry, found: [Further]) {
  claim identical(inquiry.bench, old inquiry.bench) and inquiry.suspects == old inquiry.suspects
  claim every cause in inquiry.verdict.causes {
    (old inquiry.verdict.causes).has(cause) or may_blame(inquiry, cause)
  }

  suspected = Set.of(inquiry.suspects + inquiry.bench.suspects)
  proposed = found.map(each => each.lookup).filter(lookup => suspected.has(lookup))
  lookups = idle.blamable(inquiry.bench, proposed)
  if lookups.is_empty() { return }

  blamed = Set.of(lookups)
  inquiry.verdict.further.append(found.filter(each => blamed.has(each.lookup)))

  // They're listed in the order in which the first build came to them.
  causes = Set.of(inquiry.verdict.causes + lookups)
  inquiry.verdict.causes = inquiry.actual.origins.keys().filter(lookup => causes.has(lookup))
}

fn clear_overwritten(edit inquiry: Inquiry) {
  claim identical(inquiry.bench, old inquiry.bench) and inquiry.suspects == old inquiry.suspects
  claim every cause in inquiry.verdict.causes { (old inquiry.verdict.causes).has(cause) }
  claim if (old inquiry.verdict.causes).size > 0 { inquiry.verdict.causes.size > 0 }

  if inquiry.verdict.causes.size < 2 { return }

  bench = inquiry.unpinned?.bench else inquiry.bench
  cleared = overwritten.find(bench, inquiry.unpinned?.actual else inquiry.actual, inquiry.verdict)
  left = without(inquiry.verdict.causes, cleared.keys())
  if left.is_empty() { return }

  inquiry.verdict.causes = left
  inquiry.verdict.overwritten = cleared
}
