// Keeps every build on the way that the first one took to some of its lookups.
import ./book { Book }
import ./build
import ./sites { Lookup, Site }
import ./trace { Key, Step, StepId }

// The recipes as they'd be if the first build's conditions, names and items were written in, where
// they lead to these lookups. Anything else that those values are used for can still differ.
pub fn removed(take book: Book, goal: Str, lookups: [Lookup]) -> Book {
  steps = build.traced_with_operands(book, :first, goal)
  sites = sites_before(steps, Set.of(lookups))
  for step in steps {
    if not sites.has(step.key.site) { continue }
    if step.choice() is some(choice) { book.choices[step.key] = choice.text(steps) }
    if step.action is :loop_item {
      var whole_loop = copy step.key
      _ = whole_loop.iterations.pop()
      book.choices.get_or_insert(whole_loop, "").add(step.value)
    }
  }

  book
}

// The sites of the lookups, of the blocks around them and of the reads that asked for their
// targets.
fn sites_before(steps: [Step], lookups: Set<Lookup>) -> Set<Site> {
  var readers = Map<Text, List<StepId>>(), pending = List<StepId>()
  for at, step in steps {
    if step.action is :lookup(question) and lookups.has(Lookup { site: step.key.site, question }) {
      pending.push(at)
    }

    for input in step.inputs {
      if steps[input].action is :finish {
        readers.get_or_insert(steps[input].key.site.target, []).push(at)
      }
    }
  }

  var sites = Set<Site>()
  while pending.pop() is some(at) {
    step = steps[at]
    if not sites.add(step.key.site) { continue }
    if step.guard is some(guard) { pending.push(guard) }
    if readers.swap_remove(step.key.site.target) is some(reads) { pending.append(reads) }
  }

  sites
}
