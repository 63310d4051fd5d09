// The causes that a repair does without, and that are found once it's settled.
import ./experiment { Bench }
import ./groups
import ./idle
import ./sites { Lookup }

// Those of the lookups whose circumstance can change the output, as a cause's has to.
pub fn blamable(bench: Bench, lookups: [Lookup]) -> List<Lookup> {
  claim every lookup in result {
    lookups.has(lookup)
      and idle.can_change_output(
        bench.book,
        bench.goal,
        lookup.question.circumstance(),
        bench.ignored,
      )
  }

  kinds = groups.circumstances(lookups)
    .filter(kind => idle.can_change_output(bench.book, bench.goal, kind, bench.ignored))
  lookups.filter(lookup => kinds.has(lookup.question.circumstance()))
}
