// A repair has to hold a lookup that picks a target or a branch, if the other one leaks something
// too. That lookup is idle if it makes no difference which is picked. It's then pinned, so that the
// second build goes the first one's way, and blame is assigned again.
import ./book { Book }
import ./build
import ./divergence { Divergence }
import ./environment { Circumstance, Setting }
import ./experiment { Bench, Pins }
import ./groups
import ./ignoring { Ignored }
import ./repair { without }
import ./sites { Lookup }
import ./verdict { Verdict }

// Returns none if no cause is idle.
pub fn more_pins(bench: Bench, actual: Divergence, verdict: Verdict) -> Pins? {
  // A verdict only stands if each circumstance that it blames can change the output.
  claim if result is none {
    every cause in verdict.causes {
      can_change_output(bench.book, bench.goal, cause.question.circumstance(), bench.ignored)
    }
  }

  // Otherwise a cause is pinned, and nothing is unpinned.
  claim if result is some(pins) {
    (any cause in verdict.causes { pins.has(cause) }) and every lookup: Lookup {
      if bench.pins.has(lookup) { pins.has(lookup) }
    }
  }

  Bench { book, goal, ignored, .. } = bench
  blamed = groups.circumstances(verdict.causes)
  if blamed.first_where(each => not can_change_output(book, goal, each, ignored)) is some(inert) {
    known = bench.pins.circumstances + [inert]
    others = book.environments.circumstances().filter(each => {
      not known.has(each) and not can_change_output(book, goal, each, ignored)
    })

    return Pins { ..bench.pins, circumstances: known + others }
  }

  // An idle lookup is only in a repair to hide another one's difference. That may be on a way that
  // just one build took, where it needn't get to the output: it may be why a line is missing.
  if actual.ran_same_steps() and without(actual.reaching_output(), verdict.held).is_empty() {
    return none
  }

  // With variables there are up to 512 settings, which is too many to try for each of many lookups.
  // So those are picked out in a few settings, and then checked together in the rest.
  all = book.environments.settings()
  is_costly = not book.environments.varied().is_empty() and not groups.are_all_tried(verdict.held)
  var tried = copy all[..if is_costly { 1 } else { all.size }]
  loop {
    pinned = try with_idle_causes(bench, verdict, tried)
    objection = all.first_where(same => not tried.has(same) and not is_idle_in(bench, same, pinned))
      else return Pins { ..bench.pins, lookups: pinned }
    tried.push(objection)
  }
}

// The pinned lookups, along with more that are idle in these settings, if there are any.
fn with_idle_causes(bench: Bench, verdict: Verdict, settings: [Setting]) -> List<Lookup>? {
  claim if result is some(lookups) {
    (any cause in verdict.causes { lookups.has(cause) })
      and every lookup in bench.pins.lookups { lookups.has(lookup) }
  }

  var pinned = copy bench.pins.lookups, causes = Set.of(verdict.causes)
  for group in candidates(bench, verdict) {
    if not group.any(lookup => causes.has(lookup)) { continue }

    // Changing a name skips the lookups in what it picked, so along with it they'd all seem idle.
    fresh = without(group, pinned)
    if not are_idle(bench, settings, fresh) { continue }

    more = fresh + pinned
    if not are_idle(bench, settings, more) { continue }
    pinned = more
    for lookup in group { _ = causes.swap_remove(lookup) }
  }

  if pinned.size == bench.pins.lookups.size { none } else { pinned }
}

// Small groups come first, and then early ones, so that an idle name is pinned before any lookup in
// what it picked. With too many to combine, each place is still tried. Trying each target too costs
// a build apiece, which is only spent if the builds went different ways.
fn candidates(bench: Bench, verdict: Verdict) -> List<List<Lookup>> {
  lookups = verdict.held + without(verdict.causes, verdict.held)
  singles: List<List<Lookup>> = lookups.map(lookup => [lookup])
  combined = groups.candidates(lookups).reversed()
  if groups.are_all_tried(lookups) { return singles + combined }

  places = groups.by_place(lookups) + combined
  if bench.counterparts.in_first.is_empty() { places } else { places + singles }
}

// Whether changing this circumstance changes a row that isn't ignored, for some setting of the
// others.
pub fn can_change_output(
  book: Book,
  goal: Str,
  circumstance: Circumstance,
  ignored: Ignored,
) -> Bool {
  // A cause that only the second build keeps shows there, and maybe in few other settings.
  settings: List<Setting> = [[circumstance]] + book.environments.settings()
  settings.any(same => {
    same.has(circumstance)
      and output(book, goal, ignored, same, [])
        != output(book, goal, ignored, same.filter(each => each != circumstance), [])
  })
}

// Those of the lookups whose circumstance can change the output, as a cause's has to.
pub fn blamable(bench: Bench, lookups: [Lookup]) -> List<Lookup> {
  claim every lookup in result {
    lookups.has(lookup)
      and can_change_output(bench.book, bench.goal, lookup.question.circumstance(), bench.ignored)
  }

  kinds = groups.circumstances(lookups)
    .filter(kind => can_change_output(bench.book, bench.goal, kind, bench.ignored))
  lookups.filter(lookup => kinds.has(lookup.question.circumstance()))
}

// Whether changing just these lookups leaves the output alone, in each of the settings.
pub fn are_idle(bench: Bench, settings: [Setting], lookups: [Lookup]) -> Bool {
  Bench { book, goal, ignored, .. } = bench

  // Most causes fail the first test, which takes only one build.
  output(book, goal, ignored, book.environments.circumstances(), lookups) == bench.first_output
    and settings.all(same => is_idle_in(bench, same, lookups))
}

fn is_idle_in(bench: Bench, same: Setting, lookups: [Lookup]) -> Bool {
  Bench { book, goal, ignored, .. } = bench
  output(book, goal, ignored, same, lookups) == output(book, goal, ignored, same, [])
}

// Returns none if this mixture doesn't build.
pub fn output(
  book: Book,
  goal: Str,
  ignored: Ignored,
  same: [Circumstance],
  flipped: [Lookup],
) -> Text? {
  run = build.run(book, :experiment(copy same, Set.of(flipped)), [goal]) catch _ { return none }

  ignored.other_rows(run.outputs[0])
}
