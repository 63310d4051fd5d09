// A repair has to hold a lookup that would leak once another cause is fixed. But if the real builds
// overwrite it wherever they make it, it's no cause of their mismatch.
import ./divergence { Divergence, Ending }
import ./endings
import ./experiment { Bench }
import ./groups
import ./repair { without }
import ./rows
import ./second_build { Second }
import ./sides { Sides }
import ./sites { Lookup }
import ./trial { Trial }
import ./verdict { Verdict }
import ./ways

// Those of the causes that neither output keeps, each with the step that overwrote it. The bench
// has no pins.
pub fn find(bench: Bench, actual: Divergence, verdict: Verdict) -> Map<Lookup, Ending> {
  var found = Map<Lookup, Ending>()
  has_unique = actual.nodes.any(node => node.pair.action is :filter(:unique))
  if actual.ran_same_steps() and not has_unique { return found }

  // Among more, a cause may be canceled by a combination that wasn't tried.
  kinds =
    Set.of(verdict.held + verdict.causes).keys().group_by(lookup => lookup.question.circumstance())
  crowded = kinds.values().filter(kind => kind.size > groups.max_combined).flat_map(kind => kind)
  tried = bench.in_order(without(verdict.causes, crowded))
    .filter(cause => not in_second(bench, [cause]).is_empty())
  if tried.is_empty() { return found }

  real = Second(verdict.scrubbed_as_second(bench))
  second = real.bench()
  first = verdict.scrubbed_as_first(bench)
  for cause in tried {
    lookups = in_second(bench, [cause])
    if real.changes_diff(lookups) { continue }

    if is_kept(first, bench.suspects, without(bench.suspects, [cause]), [cause]) { continue }
    if is_kept(second, [], lookups, lookups) { continue }
    found[cause] = endings.overwritten_in_second(second, actual, lookups) else continue
  }

  // Two stamps that `unique` merges in just one build only make their difference together.
  if found.size > 1 and real.changes_diff(in_second(bench, found.keys())) { found.clear() }
  found
}

// The lookups themselves, or if only the first build made one, its operation in the second.
fn in_second(bench: Bench, lookups: [Lookup]) -> List<Lookup> {
  lookups.flat_map(lookup => {
    if not bench.counterparts.in_first.has(lookup) { return [lookup] }
    bench.counterparts.in_second.keys().filter(other => other.site.place == lookup.site.place)
  })
}

// Whether a build's output has the stamp of one of the lookups, or a row that it added. `held`
// gives that build, and `changed` gives it with their other answers.
fn is_kept(bench: Bench, held: [Lookup], changed: [Lookup], lookups: [Lookup]) -> Bool {
  own = bench.trace_with_operands(held) else return true
  other = bench.trace_with_operands(changed) else return true
  lost = rows.own_texts(own.output(), other.output())
  if lost.is_empty() { return false }

  trial = Trial(other, own)
  sides = Sides(trial)
  left = ways.from_rows(sides, Set.of(lost), :remains)
  lookups.any(lookup => left.has(lookup))
}
