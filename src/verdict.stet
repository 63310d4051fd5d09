// The lookups that are to blame for a mismatch, and what was learned in finding them.
import ./book { Book }
import ./divergence { Ending, Pair }
import ./environment { Circumstance }
import ./experiment { Bench }
import ./scrubbers { Scrubbers }
import ./scrubbed_lookups { Scrubbing }
import ./sites { Lookup }
import ./ways { Erasures }

pub data Verdict {
  causes: List<Lookup>,
  // A minimal repair. It may have more than the causes, to keep erased differences erased.
  held: List<Lookup>,
  // The lookups that were blamed though the repair does without them.
  further: List<Further> = [],
  // Parts of the repair whose release showed that some of their members are erased.
  canceling_groups: List<List<Lookup>> = [],
  // What's erased when all the held lookups of a circumstance change at once, as they really do.
  erasures: Map<Circumstance, Erasures> = Map(),
  scrubbers: Scrubbers,
  scrubbing: Scrubbing?,
  // The lookups that only seem to matter since changing them would undo a scrub.
  scrubbed: Set<Lookup> = Set(),
  // The book that keeps the repaired build's scrubbed rows scrubbed.
  repaired: Book? = none,
  // The held lookups that would only leak once a cause is fixed.
  overwritten: Map<Lookup, Ending> = Map(),
}

// The first at each place may bring its own route, which the repaired build couldn't give.
pub data Further { lookup: Lookup, reason: Reason, route: List<Pair>? = none }

// Why a repair does without a cause.
pub type Reason =
  | switched        // the repair makes a scrub miss
  | kept_by_second  // the repair goes the first build's way, which erases it
  | joint           // another cause repairs its rows, apart from those that are ignored

// Whether a lookup only scrubs, or is known to be scrubbed.
pub fn Verdict.is_scrub(self, lookup: Lookup) -> Bool {
  @scrubbers.has(lookup) or @scrubbed.has(lookup)
}

pub fn Verdict.further_lookups(self, reason: Reason) -> List<Lookup> {
  @further.filter_map(each => if each.reason == reason { each.lookup } else { none })
}

// What's held in the repaired build, which scrubs no more than the first.
pub fn Verdict.base(self) -> List<Lookup> { @held + @further_lookups(:switched) }

// The lookups that count toward the limit on combinations.
pub fn Verdict.counted(self) -> List<Lookup> {
  Set.of(@base() + @further_lookups(:kept_by_second)).keys()
}

// The same experiments, with the rows that one real build scrubs kept scrubbed.
pub fn Verdict.scrubbed_as_first(self, bench: Bench) -> Bench {
  from self, bench

  bench.with_book(@scrubbing?.first.book else bench.book)
}

pub fn Verdict.scrubbed_as_second(self, bench: Bench) -> Bench {
  from self, bench

  bench.with_book(@scrubbing?.second.book else bench.book)
}
