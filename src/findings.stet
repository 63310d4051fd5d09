// Gathers the evidence for one goal: the way that each cause took to the output, and where each
// harmless difference ended.
import ./blame
import ./book { Book }
import ./build
import ./divergence { Ending, Pair }
import ./experiment { Bench, Pins }
import ./further
import ./groups { by_place }
import ./harmless { Listing }
import ./idle
import ./ignoring { Ignored }
import ./inquiry { Inquiry, Real }
import ./joint
import ./overwritten
import ./remains
import ./repair { without }
import ./route_choice
import ./sites { Lookup }
import ./switches
import ./verdict { Further }

// An operation in a pattern rule may be run for many targets. The evidence is for the first of
// them, and `others` has the rest that got the same verdict. A route is empty if none could be
// checked.
pub data Cause { lookup: Lookup, others: List<Lookup>, route: List<Pair> }
pub data Harmless { lookup: Lookup, others: List<Lookup>, ending: Ending }

pub data Findings { causes: List<Cause>, harmless: List<Harmless>, are_all_groups_tried: Bool }

// If rows are ignored, the causes are for the other rows. What's harmless is for the whole output.
pub fn investigate(book: Book, goal: Str, ignored: Ignored = Ignored {}) -> Findings {
  // A cause is a lookup of the first build whose answers differ, and whose circumstance can change
  // a row that isn't ignored.
  claim if succeeds {
    every cause in result.causes {
      every lookup in [cause.lookup] + cause.others {
        build.run(book, :first, [goal]) returns run
          and run.lookups.has(lookup)
          and book.answers(lookup.question).0 != book.answers(lookup.question).1
          and idle.can_change_output(book, goal, lookup.question.circumstance(), ignored)
      }
    }
  }

  // Nor is a lookup called harmless if both builds get the same answer.
  claim if succeeds {
    every each in result.harmless {
      every lookup in [each.lookup] + each.others {
        book.answers(lookup.question).0 != book.answers(lookup.question).1
      }
    }
  }

  whole = settle(book, goal)
  listing = harmless.list(whole)
  if ignored.prefixes.is_empty() { return gather(whole, whole, listing) }

  gather(whole, narrow(book, goal, ignored, whole, listing.lookups), listing)
}

// Assigns blame again, for the rows that aren't ignored. That stays as close as it can to the
// findings for the whole output, which list these lookups.
fn narrow(book: Book, goal: Str, ignored: Ignored, whole: Inquiry, listed: [Lookup]) -> Inquiry {
  from book
  proved require every lookup in whole.verdict.causes {
    build.run(book, :first, [goal]) returns run
      and run.lookups.has(lookup)
      and book.answers(lookup.question).0 != book.answers(lookup.question).1
  }

  claim if succeeds {
    every lookup in result.verdict.causes {
      build.run(book, :first, [goal]) returns run
        and run.lookups.has(lookup)
        and book.answers(lookup.question).0 != book.answers(lookup.question).1
        and idle.can_change_output(book, goal, lookup.question.circumstance(), ignored)
    }
  }

  var inquiry = settle(book, goal, ignored, without(whole.bench.suspects, whole.verdict.held))
  found = joint.causes(inquiry.bench, inquiry.verdict, whole.verdict)
  inquiry.verdict.further.append(found.map(lookup => Further { lookup, reason: :joint }))
  more = route_choice.traceable(inquiry, found)
  var causes = without(inquiry.verdict.causes, listed)
  if not more.is_empty() { causes = blame.in_order(inquiry.bench, causes + more) }

  // Outputs that differ get a cause, even if it takes a harmless lookup.
  if not causes.is_empty() { inquiry.verdict.causes = causes }
  inquiry
}

pub fn settle(
  book: Book,
  goal: Str,
  ignored: Ignored = Ignored {},
  spare: [Lookup] = [],
) -> Inquiry {
  from book
  claim if succeeds {
    every lookup in result.verdict.causes {
      build.run(book, :first, [goal]) returns run
        and run.lookups.has(lookup)
        and book.answers(lookup.question).0 != book.answers(lookup.question).1
        and idle.can_change_output(book, goal, lookup.question.circumstance(), ignored)
    }
  }

  claim if succeeds {
    every lookup in result.suspects {
      book.answers(lookup.question).0 != book.answers(lookup.question).1
    }
  }

  claim if succeeds {
    identical(result.bench.book, book)
      and result.bench.goal == goal
      and result.bench.ignored == ignored
  }

  // The rounds of blame end, since each but the last pins another of the first build's lookups.
  claim before blame.assign(_, _, _) {
    build.run(book, :first, [goal]) returns run and blame.assign.calls.size <= run.lookups.size
  }

  var bench = Bench(book, goal, ignored: ignored), unpinned: Real? = none
  suspects = copy bench.suspects
  in_both = Set.of(without(suspects, bench.counterparts.in_first.keys()))

  spec lookups = build.run(book, :first, [goal]).lookups.keys()
  loop {
    invariant every suspect in bench.suspects { lookups.has(suspect) }
    invariant blame.assign.calls.size <= lookups.count(lookup => bench.pins.has(lookup))

    actual = bench.actual()
    verdict = blame.assign(bench, actual, spare)
    pins = idle.more_pins(bench, actual, verdict) else {
      var inquiry = Inquiry { bench, actual, verdict, unpinned, suspects, in_both }
      add_further(edit inquiry)
      clear_overwritten(edit inquiry)
      return inquiry
    }

    proof more_are_pinned(lookups, bench.pins, pins)
    last = replace(edit bench, Bench(book, goal, pins, ignored))
    if unpinned is none { unpinned = Real { bench: last, actual } }
  }
}

// Blames what the repair only does without by accident, or by going the first build's way.
fn add_further(edit inquiry: Inquiry) {
  claim identical(inquiry.bench, old inquiry.bench) and inquiry.suspects == old inquiry.suspects
  claim every cause in inquiry.verdict.causes {
    (old inquiry.verdict.causes).has(cause) or may_blame(inquiry, cause)
  }

  add_causes(edit inquiry, switches.find(inquiry.bench, inquiry.actual, inquiry.verdict))
  if not inquiry.verdict.further.is_empty() {
    inquiry.verdict.repaired =
      inquiry.verdict.scrubbing?.book_for(inquiry.bench, inquiry.verdict.base())
  }

  // The second build may keep a stamp on the way that it's pinned to, or on its own.
  add_causes(edit inquiry, remains.kept_by_second(inquiry.bench, inquiry.actual, inquiry.verdict))
  if inquiry.unpinned is some(real) {
    add_causes(edit inquiry, remains.kept_by_second(real.bench, real.actual, inquiry.verdict))
  }
}

spec fn may_blame(inquiry: Inquiry, lookup: Lookup) -> Bool {
  (inquiry.suspects.has(lookup) or inquiry.bench.suspects.has(lookup))
    and idle.can_change_output(
      inquiry.bench.book,
      inquiry.bench.goal,
      lookup.question.circumstance(),
      inquiry.bench.ignored,
    )
}

fn add_causes(edit inquiry: Inquiry, found: [Further]) {
  claim identical(inquiry.bench, old inquiry.bench) and inquiry.suspects == old inquiry.suspects
  claim every cause in inquiry.verdict.causes {
    (old inquiry.verdict.causes).has(cause) or may_blame(inquiry, cause)
  }

  suspected = Set.of(inquiry.suspects + inquiry.bench.suspects)
  proposed = found.map(each => each.lookup).filter(lookup => suspected.has(lookup))
  lookups = further.blamable(inquiry.bench, proposed)
  if lookups.is_empty() { return }

  blamed = Set.of(lookups)
  inquiry.verdict.further.append(found.filter(each => blamed.has(each.lookup)))

  // They're listed in the order in which the first build came to them.
  causes = Set.of(inquiry.verdict.causes + lookups)
  inquiry.verdict.causes = inquiry.actual.origins.keys().filter(lookup => causes.has(lookup))
}

// Outputs that differ get a cause, even if it takes an overwritten one.
fn clear_overwritten(edit inquiry: Inquiry) {
  claim identical(inquiry.bench, old inquiry.bench) and inquiry.suspects == old inquiry.suspects
  claim every cause in inquiry.verdict.causes { (old inquiry.verdict.causes).has(cause) }
  claim if (old inquiry.verdict.causes).size > 0 { inquiry.verdict.causes.size > 0 }

  if inquiry.verdict.causes.size < 2 { return }

  cleared = overwritten.find(
    inquiry.unpinned?.bench else inquiry.bench,
    inquiry.unpinned?.actual else inquiry.actual,
    inquiry.verdict,
  )
  left = without(inquiry.verdict.causes, cleared.keys())
  if left.is_empty() { return }

  inquiry.verdict.causes = left
  inquiry.verdict.overwritten = cleared
}

proof fn more_are_pinned(lookups: [Lookup], before: Pins, after: Pins) {
  require every lookup in lookups {
    if before.has(lookup) { after.has(lookup) }
  }

  require any lookup in lookups { after.has(lookup) and not before.has(lookup) }
  claim lookups.count(lookup => before.has(lookup)) < lookups.count(lookup => after.has(lookup))
}

// `inquiry` is about the rows that are reported, and `whole` about all of them.
fn gather(whole: Inquiry, inquiry: Inquiry, listing: Listing) -> Findings {
  proved require every lookup in listing.lookups {
    whole.suspects.has(lookup) and not whole.verdict.causes.has(lookup)
  }

  // The findings blame what the verdict does, and call none of that harmless.
  claim every cause in result.causes {
    every lookup in [cause.lookup] + cause.others { inquiry.verdict.causes.has(lookup) }
  }

  claim result.causes.is_empty() == inquiry.verdict.causes.is_empty()
  claim every each in result.harmless {
    every lookup in [each.lookup] + each.others {
      whole.suspects.has(lookup)
        and not whole.verdict.causes.has(lookup)
        and not inquiry.verdict.causes.has(lookup)
    }
  }

  verdict = inquiry.verdict
  causes = by_place(verdict.causes).map(lookups => Cause {
    lookup: lookups[0],
    others: copy lookups[1..],
    route: route_choice.for_cause(inquiry, lookups[0]),
  })

  harmless = by_place(without(listing.lookups, verdict.causes)).map(lookups => Harmless {
    lookup: lookups[0],
    others: copy lookups[1..],
    ending: listing.ending(whole, lookups[0]),
  })

  Findings { causes, harmless, are_all_groups_tried: groups.are_all_tried(verdict.counted()) }
}
