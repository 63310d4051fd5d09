// A settled verdict, with the experiments that it rests on.
import ./divergence { Divergence }
import ./experiment { Bench }
import ./sites { Lookup }
import ./verdict { Verdict }

// The last round of blame, after which nothing more was pinned.
pub data Inquiry {
  bench: Bench,
  actual: Divergence,
  verdict: Verdict,
  // The real builds, if `bench` has pins.
  unpinned: Real?,
  // The suspects of the real builds, and those of them that the second made too.
  suspects: List<Lookup>,
  in_both: Set<Lookup>,
}

pub data Real { bench: Bench, actual: Divergence }
