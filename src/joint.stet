// If either of two causes would repair a row alone, a repair needs just one of them. But the other
// reaches that row too, so if ignored rows have made it a cause, it stays one.
import ./blame { Blame }
import ./experiment { Bench }
import ./idle
import ./repair { without }
import ./routes
import ./sites { Lookup }

// Those of the whole output's causes that reach a row that isn't ignored, though the verdict on
// such rows does without them.
pub fn causes(bench: Bench, verdict: Blame, of_whole: [Lookup]) -> List<Lookup> {
  claim every lookup in result { of_whole.has(lookup) }

  unjudged =
    without(of_whole, verdict.held + verdict.causes).filter(cause => not bench.pins.has(cause))
  if unjudged.is_empty() { return [] }

  reaching = without(unjudged, routes.erased(bench, unjudged))
  second = bench.with_book(verdict.scrubbing?.second.book else bench.book)
  real = output(second, [])
  held = output(second, reaching)
  if held == real { return [] }

  // One may be enough to change a row, or it may take all of them. A condition whose branches are
  // alike only seems to help with that.
  settings = bench.book.environments.settings()
  reaching.filter(cause => {
    if output(second, [cause]) != real { return true }
    output(second, without(reaching, [cause])) != held
      and not idle.are_idle(bench, settings, [cause])
  })
}

// The second build's output, if these lookups get the first one's answers.
fn output(bench: Bench, lookups: [Lookup]) -> Text? {
  idle.output(bench.book, bench.goal, bench.ignored, [], lookups)
}
