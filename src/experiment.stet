// Builds one goal again with a mixture of the two environments, to see which lookups matter.
import ./book { Book }
import ./build { Mix }
import ./compare
import ./counterparts
import ./divergence { Divergence }
import ./environment { Circumstance }
import ./ignoring { Ignored }
import ./sites { Lookup }
import ./trace { Step, Trace }
import ./trial { Trial }

// What the second build takes from the first, because that makes no difference to its output.
pub data Pins { circumstances: List<Circumstance> = [], lookups: List<Lookup> = [] }

pub fn Pins.has(self, lookup: Lookup) -> Bool {
  @lookups.has(lookup) or @circumstances.has(lookup.question.circumstance())
}

pub type Bench {
  pub readonly book: read Book,
  pub readonly goal: Text,
  pub readonly pins: Pins,
  // The rows that are taken out of every output and trace.
  pub readonly ignored: Ignored,
  pub readonly first_output: Text,
  // The first build's lookups that got another answer in the second, or have a counterpart there.
  pub readonly suspects: List<Lookup>,
  // The suspects that the second build didn't make, with the lookups that it made in their place.
  pub readonly counterparts: counterparts.Counterparts,
  // The rest of the first build's lookups that the second didn't make, and the pinned ones. Those
  // that only the second made are never held. So holding every suspect repeats the first build, and
  // holding none repeats the second.
  always_held: Set<Lookup>,
}
  claim every suspect in @suspects { not @pins.has(suspect) }

pub fn Bench.new(
  book: Book,
  goal: Str,
  take pins: Pins = Pins {},
  ignored: Ignored = Ignored {},
) -> Bench {
  from book
  claim if succeeds {
    identical(result.book, book)
      and result.goal == goal
      and result.pins == old pins
      and result.ignored == ignored
  }

  // A suspect is a lookup of the first build, to which the two environments give different answers.
  claim if succeeds {
    build.run(book, :first, [goal]) returns run and every suspect in result.suspects {
      run.lookups.has(suspect)
        and book.answers(suspect.question).0 != book.answers(suspect.question).1
    }
  }

  var always_held = Set.of(pins.lookups)
  first = build.run(book, :first, [goal])
  second = build.run(book, :experiment(pins.circumstances, always_held), [goal])
  paired = counterparts.find(book, goal, first.lookups, second.lookups)

  var suspects = List<Lookup>()
  for lookup in first.lookups {
    invariant every pinned in pins.lookups { always_held.has(pinned) }

    if always_held.has(lookup) or pins.circumstances.has(lookup.question.circumstance()) {
      continue
    }

    (first_answer, second_answer) = book.answers(lookup.question)
    if not second.lookups.has(lookup) and not paired.in_first.has(lookup) {
      _ = always_held.add(lookup)
    } else if first_answer != second_answer {
      suspects.push(lookup)
    }
  }

  first_output = ignored.other_rows(first.outputs[0])
  Bench { book, goal, pins, ignored, first_output, suspects, counterparts: paired, always_held }
}

// The same experiments, on a book that differs only in its scrubs or its forced values.
pub fn Bench.with_book(self, book: Book) -> Bench {
  from book

  Bench { ..self, book }
}

// These suspects, in the order in which the first build came to them.
pub fn Bench.in_order(self, lookups: [Lookup]) -> List<Lookup> {
  claim every lookup in result { lookups.has(lookup) and @suspects.has(lookup) }

  members = Set.of(lookups)
  @suspects.filter(suspect => members.has(suspect))
}

pub fn Bench.mix(self, held: [Lookup]) -> Mix {
  var all = copy @always_held
  all.extend(held)
  :experiment(@pins.circumstances, all)
}

// Whether the second build gives the first one's output when these suspects get the first one's
// answers. A mixture may not build at all, as when it puts together a name that no file has.
pub fn Bench.matches_first(self, held: [Lookup]) -> Bool {
  run = build.run(@book, @mix(held), [@goal]) catch _ { return false }
  compare.outputs(@first_output, @ignored.other_rows(run.outputs[0])) is :identical
}

// Returns none if this mixture doesn't build.
pub fn Bench.output(self, held: [Lookup]) -> Text? {
  run = build.run(@book, @mix(held), [@goal]) catch _ { return none }
  @ignored.other_rows(run.outputs[0])
}

pub fn Bench.trace(self, held: [Lookup]) -> List<Step>? {
  @ignored.trace(build.traced(@book, @mix(held), @goal) catch _ { return none })
}

pub fn Bench.trace_with_operands(self, held: [Lookup]) -> Trace? {
  steps = build.traced_with_operands(@book, @mix(held), @goal) catch _ { return none }
  Trace(@ignored.trace(steps))
}

// Compares two mixtures. Returns none if either doesn't build.
pub fn Bench.trial(self, one: [Lookup], other: [Lookup]) -> Trial? {
  Trial(try @trace_with_operands(one), try @trace_with_operands(other))
}

// The same but quicker, if it's enough to follow whole steps.
pub fn Bench.divergence(self, one: [Lookup], other: [Lookup]) -> Divergence? {
  Divergence(try @trace(one), try @trace(other))
}

// Compares the two real builds, apart from the pins.
pub fn Bench.actual(self) -> Divergence {
  @divergence(@suspects, []) else panic("both were built when the bench was made")
}

test "holding every suspect repeats the first build, even if it took another branch" {
  recipes = book.parse("""
    file "only"
    rule "out"
      append list "."
      if user | equals "alice"
        append clock
    """)
  bench = Bench(recipes, "out")
  expect bench.suspects.map(suspect => suspect.question) == [:user]
  expect bench.matches_first(bench.suspects) and not bench.matches_first([])
}
