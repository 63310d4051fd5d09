// A harmless scrubber can repair a build, by doing to the second what an earlier `replace` does to
// the first. It then *masks* the lookups that the earlier one depends on.
import ./divergence { Divergence }
import ./experiment { Bench }
import ./repair { without }
import ./sites { Lookup }
import ./verdict { Verdict }

// The lookups that the repair only does without for that reason.
pub fn masked(bench: Bench, actual: Divergence, verdict: Verdict) -> List<Lookup> {
  claim every lookup in result { bench.suspects.has(lookup) and actual.reaches_output(lookup) }

  repaired = bench.with_book(verdict.repaired else bench.book)
  first = verdict.scrubbed_as_first(bench)
  harmless = bench.suspects.filter(lookup => verdict.is_scrub(lookup))
  masks = harmless.group_by(lookup => lookup.question.circumstance()).values().filter(group => {
    not repaired.matches_first(without(verdict.held, group))
      and first.matches_first(without(bench.suspects, group))
  })

  if masks.is_empty() { return [] }

  without(bench.suspects, verdict.held).filter(lookup => {
    rest = without(bench.suspects, [lookup])
    actual.reaches_output(lookup)
      and bench.matches_first(rest)
      and masks.any(group => not first.matches_first(without(rest, group)))
  })
}
