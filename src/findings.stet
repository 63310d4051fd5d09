// Gathers what the report says about one goal: each cause with its route, and each harmless lookup
// with its ending. `blame` and `harmless` decide which those are.
import ./blame
import ./book { Book }
import ./build
import ./divergence { Ending, Pair }
import ./groups { by_place }
import ./harmless { Listed }
import ./idle
import ./ignoring { Ignored }
import ./inquiry { Inquiry }
import ./repair { without }
import ./route_choice
import ./sites { Lookup }

// An operation in a pattern rule may be run for many targets. The evidence is for the first of
// them, and `others` has the rest that got the same verdict. A route is empty if none could be
// checked.
pub data Cause { lookup: Lookup, others: List<Lookup>, route: List<Pair> }
pub data Harmless { lookup: Lookup, others: List<Lookup>, ending: Ending }

pub data Findings { causes: List<Cause>, harmless: List<Harmless>, are_all_groups_tried: Bool }

// If rows are ignored, the causes are for the other rows. What's harmless is for the whole output.
pub fn investigate(book: Book, goal: Str, ignored: Ignored = Ignored {}) -> Findings {
  // A cause is a lookup of the first build whose answers differ, and whose circumstance can change
  // a row that isn't ignored.
  claim if succeeds {
    every cause in result.causes {
      every lookup in [cause.lookup] + cause.others {
        build.run(book, :first, [goal]) returns run
          and run.lookups.has(lookup)
          and book.answers(lookup.question).0 != book.answers(lookup.question).1
          and idle.can_change_output(book, goal, lookup.question.circumstance(), ignored)
      }
    }
  }

  // Nor is a lookup called harmless if both builds get the same answer.
  claim if succeeds {
    every each in result.harmless {
      every lookup in [each.lookup] + each.others {
        book.answers(lookup.question).0 != book.answers(lookup.question).1
      }
    }
  }

  whole = blame.settle(book, goal)
  listed = harmless.list(whole)
  if ignored.prefixes.is_empty() { return gather(whole, whole, listed) }

  gather(whole, blame.for_other_rows(book, goal, ignored, whole, listed.lookups), listed)
}

// `inquiry` is about the rows that are reported, and `whole` about all of them.
fn gather(whole: Inquiry, inquiry: Inquiry, listed: Listed) -> Findings {
  proved require every lookup in listed.lookups {
    whole.suspects.has(lookup) and not whole.verdict.causes.has(lookup)
  }

  // The findings blame what the verdict does, and call none of that harmless.
  claim every cause in result.causes {
    every lookup in [cause.lookup] + cause.others { inquiry.verdict.causes.has(lookup) }
  }

  claim result.causes.is_empty() == inquiry.verdict.causes.is_empty()
  claim every each in result.harmless {
    every lookup in [each.lookup] + each.others {
      whole.suspects.has(lookup)
        and not whole.verdict.causes.has(lookup)
        and not inquiry.verdict.causes.has(lookup)
    }
  }

  verdict = inquiry.verdict
  causes = by_place(verdict.causes).map(lookups => Cause {
    lookup: lookups[0],
    others: copy lookups[1..],
    route: route_choice.for_cause(inquiry, lookups[0]),
  })

  harmless = by_place(without(listed.lookups, verdict.causes)).map(lookups => Harmless {
    lookup: lookups[0],
    others: copy lookups[1..],
    ending: listed.ending(whole, lookups[0]),
  })

  Findings { causes, harmless, are_all_groups_tried: groups.are_all_tried(verdict.counted()) }
}
