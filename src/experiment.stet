// Builds one goal again with a mixture of the two environments, to see which lookups matter.
import ./book { Book }
import ./build { Mix }
import ./compare
import ./divergence { Divergence }
import ./sites { Lookup }
import ./trace { Step }

pub type Bench {
  book: read Book,
  goal: Text,
  first_output: Text,
  // The lookups that both builds made, and that got different answers.
  pub readonly suspects: List<Lookup>,
  // These are always held, and those that only the second build made never are. So holding every
  // suspect repeats the first build, and holding none repeats the second.
  only_in_first: Set<Lookup>,
}

pub fn Bench.new(book: Book, goal: Str) -> Bench {
  from book

  first = build.run(book, :first, [goal])
  second = build.run(book, :second, [goal])
  suspects = first.lookups.keys().filter(lookup => {
    (first_answer, second_answer) = book.answers(lookup.question)
    second.lookups.has(lookup) and first_answer != second_answer
  })

  only_in_first = first.lookups.difference(second.lookups)
  Bench { book, goal, first_output: first.outputs[0], suspects, only_in_first }
}

fn Bench.mix(self, held: [Lookup]) -> Mix {
  var all = copy @only_in_first
  all.extend(held)
  :experiment(all)
}

// Whether the second build gives the first one's output when these suspects get the first one's
// answers. A mixture may not build at all, as when it puts together a name that no file has.
pub fn Bench.matches_first(self, held: [Lookup]) -> Bool {
  run = build.run(@book, @mix(held), [@goal]) catch _ { return false }
  compare.verdict(@first_output, run.outputs[0]) is :identical
}

// Returns none if this mixture doesn't build.
pub fn Bench.trace(self, held: [Lookup]) -> List<Step>? {
  build.traced(@book, @mix(held), @goal) catch _ { return none }
}

// Compares two mixtures. Returns none if either doesn't build.
pub fn Bench.divergence(self, one: [Lookup], other: [Lookup]) -> Divergence? {
  Divergence(try @trace(one), try @trace(other))
}

// Compares the two real builds.
pub fn Bench.actual(self) -> Divergence {
  @divergence(@suspects, []) else panic("both were built when the bench was made")
}

test "holding every suspect repeats the first build, even if it took another branch" {
  recipes = book.parse("""
    file "only"
    rule "out"
      append list "."
      if user | equals "alice"
        append clock
    """)
  bench = Bench(recipes, "out")
  expect bench.suspects.map(suspect => suspect.question) == [:user]
  expect bench.matches_first(bench.suspects) and not bench.matches_first([])
}
