// If either of two causes would repair a row alone, a repair needs just one of them. But the other
// reaches that row too, so if ignored rows have made it a cause, it stays one.
import ./experiment { Bench }
import ./idle
import ./repair { without }
import ./routes
import ./sites { Lookup }
import ./verdict { Verdict }

// Those of the whole output's causes that reach a row that isn't ignored, though the verdict on
// such rows does without them.
pub fn causes(bench: Bench, verdict: Verdict, whole: Verdict) -> List<Lookup> {
  claim every lookup in result {
    whole.causes.has(lookup)
      and idle.can_change_output(
        bench.book,
        bench.goal,
        lookup.question.circumstance(),
        bench.ignored,
      )
  }

  idle.blamable(bench, candidates(bench, verdict, whole))
}

fn candidates(bench: Bench, verdict: Verdict, whole: Verdict) -> List<Lookup> {
  claim every lookup in result { whole.causes.has(lookup) }

  unjudged =
    without(whole.causes, verdict.held + verdict.causes).filter(cause => not bench.pins.has(cause))
  if unjudged.is_empty() { return [] }

  second = verdict.scrubbed_as_second(bench)
  real = output(second, [])

  // Changing just one of two lookups that cancel each other would make a difference.
  if output(second, without(whole.held, verdict.held)) == real { return [] }

  reaching = without(unjudged, routes.erased(bench, unjudged))
  held = output(second, reaching)

  // One may be enough to change a row, or it may take all of them. A condition whose branches are
  // alike only seems to help with that.
  settings = bench.book.environments.settings()
  reaching.filter(cause => {
    if output(second, [cause]) != real { return true }
    output(second, without(reaching, [cause])) != held
      and not idle.are_idle(bench, settings, [cause])
  })
}

// The second build's output, if these lookups get the first one's answers.
fn output(bench: Bench, lookups: [Lookup]) -> Text? {
  idle.output(bench.book, bench.goal, bench.ignored, [], lookups)
}
