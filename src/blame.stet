// Decides which lookups are to blame for a mismatch.
//
// The traces alone would blame too much: sorted text that also holds the time still differs, though
// the order is gone. Experiments alone would too: changing just one of two lookups can break a step
// that evens them out in both real builds. So a cause has to pass both tests.
import ./divergence { Divergence }
import ./experiment { Bench }
import ./groups
import ./repair { without }
import ./sites { Lookup }

pub data Blame {
  causes: List<Lookup>,
  // A minimal repair. It may have more than the causes, to keep erased differences erased.
  held: List<Lookup>,
  // Parts of the repair whose release showed that some of their members are erased.
  canceling_groups: List<List<Lookup>>,
}

// `actual` compares the two real builds.
pub fn assign(bench: Bench, actual: Divergence) -> Blame {
  // A difference that was gone before the output is never blamed.
  claim every cause in result.causes { actual.reaches_output(cause) }

  // If any suspect's difference is left, something is blamed.
  claim if bench.suspects.any(suspect => actual.reaches_output(suspect)) { result.causes.size > 0 }

  claim bench.matches_first(result.held)

  erased = bench.suspects.filter(suspect => not actual.reaches_output(suspect))
  held = repair.minimal(bench, repair.release(bench, bench.suspects, erased))
  var blame = Blame {
    causes: held.filter(lookup => actual.reaches_output(lookup)),
    held,
    canceling_groups: [],
  }

  blame.clear_canceled(bench)

  // A mixture can match by coincidence, with only erased lookups held. The traces decide then.
  if blame.causes.is_empty() {
    blame.causes = bench.suspects.filter(suspect => actual.reaches_output(suspect))
  }

  blame
}

// A recipe may use one variable both to scrub a name from a file and to sign the result. Holding
// that variable means holding the scrubbed name too, but when both are released, only the signature
// gets to the output.
fn Blame.clear_canceled(edit self, bench: Bench) {
  claim every cause in @causes { (old @causes).has(cause) }
  claim @held == old @held

  repaired = bench.trace(@held) else panic("a repair builds")
  for group in groups.candidates(@held) {
    if group.size < 2 { continue }
    released = bench.trace(without(@held, group)) else continue
    trial = Divergence(repaired, released)

    // Some are only cleared if another one of the group stays to take the blame.
    members = Set.of(group)
    suspected = @causes.filter(cause => members.has(cause))
    stopped = suspected.filter(cause => not trial.reaches_output(cause))
    if 0 < stopped.size < suspected.size {
      @causes = without(@causes, stopped)
      @canceling_groups.push(group)
    }
  }
}
