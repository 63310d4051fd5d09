// Decides which lookups are listed as harmless. One that both builds made always is, unless it's a
// cause. One that only the first made is if it would be harmless had both builds gone that way.
import ./blame
import ./detours
import ./divergence { Ending }
import ./endings { Endings }
import ./experiment { Bench }
import ./groups { by_place }
import ./inquiry { Inquiry }
import ./repair { without }
import ./second_build { Second }
import ./sites { Lookup }
import ./verdict { Verdict }

pub type Listed {
  pub readonly lookups: List<Lookup>,
  // The endings of those that only the first build made.
  detoured: Endings,
}

// The inquiry has to be about the whole output.
pub fn list(whole: Inquiry) -> Listed {
  claim if succeeds {
    every lookup in result.lookups {
      whole.suspects.has(lookup) and not whole.verdict.causes.has(lookup)
    }
  }

  real = whole.unpinned?.bench else whole.bench
  unblamed = without(whole.suspects, whole.verdict.causes)
  in_first = real.counterparts.answered_otherwise(real.book, unblamed)
  var detoured = on_detours(real, in_first)
  endings.add_scrubs(edit detoured, whole.verdict, in_first)

  erased = in_first.filter(lookup => detoured.get(lookup)?.is_overwrite_or_scrub() else false)
  for lookup in kept_elsewhere(real, whole.verdict, erased) { _ = detoured.swap_remove(lookup) }

  lookups = unblamed.filter(lookup => whole.in_both.has(lookup) or detoured.has(lookup))
  Listed { lookups, detoured }
}

pub fn Listed.ending(self, whole: Inquiry, lookup: Lookup) -> Ending {
  @detoured.get(lookup) else endings.of(whole, lookup)
}

// Those of these lookups, which only the first build made, that would be harmless if both builds
// had gone its way. Each has the ending of the first of them at its place.
fn on_detours(bench: Bench, lookups: [Lookup]) -> Endings {
  var found = Endings(), doubtful = List<Lookup>()

  // Most can be changed in the first build with no effect, which is much quicker to find out.
  for group in by_place(lookups) {
    if bench.matches_first(without(bench.suspects, group))
        and endings.changed_alone(bench, group[0]) is some(end) {
      for lookup in group { found[lookup] = end }
    } else {
      doubtful.append(group)
    }
  }

  if doubtful.is_empty() { return found }

  // The rest may leak, or be canceled by other lookups. If the second build would fail on that way,
  // nothing would be harmless.
  straight = detours.removed(bench.book, bench.goal, doubtful.map(lookup => lookup.site))
  supposed = blame.settle(straight, bench.goal) catch _ { return found }
  for group in by_place(without(doubtful, supposed.verdict.causes)) {
    end = endings.of(supposed, group[0])
    for lookup in group { found[lookup] = end }
  }

  found
}

// Those of these lookups, which only the first build made, whose operation is left in the second
// one's output, where it ran for other targets.
fn kept_elsewhere(bench: Bench, verdict: Verdict, lookups: [Lookup]) -> List<Lookup> {
  blamed = Set.of(verdict.causes.map(cause => cause.site.place))
  others = bench.counterparts.in_second.keys().group_by(lookup => lookup.site.place)
  doubtful = by_place(lookups)
    .filter(group => others.has(group[0].site.place) and not blamed.has(group[0].site.place))
  scrubbed = verdict.scrubbed_as_second(bench)
  all = doubtful.flat_map(group => others[group[0].site.place])
  if all.is_empty() or scrubbed.output(all) == scrubbed.output([]) { return [] }

  second = Second(scrubbed)
  doubtful.filter(group => second.loses_row(others[group[0].site.place])).flat_map(group => group)
}
