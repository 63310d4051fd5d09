// Keeps every build on the way that the first one took to some of its operations.
import ./book { Book }
import ./build
import ./sites { Site }
import ./trace { Key, Step, StepId }

// The recipes as they'd be if the first build's conditions, names and items were written in, where
// they lead to these sites. Anything else that those values are used for can still differ.
pub fn removed(take book: Book, goal: Str, ends: [Site]) -> Book {
  steps = build.traced_with_operands(book, :first, goal)
  sites = sites_before(steps, Set.of(ends))
  with_way(book, steps, site => sites.has(site))
}

// The recipes with the conditions, names and items of any build written in, at some sites.
pub fn with_way(take book: Book, steps: [Step], includes: fn(Site) -> Bool) -> Book {
  for step in steps {
    if not includes(step.key.site) { continue }
    if step.choice() is some(choice) { book.forced[step.key] = choice.text(steps) }
    if step.action is :loop_item {
      var whole_loop = copy step.key
      _ = whole_loop.iterations.pop()
      book.forced.get_or_insert(whole_loop, "").add(step.value)
    }
  }

  book
}

// These sites, and those of the blocks around them and of the reads that asked for their targets.
fn sites_before(steps: [Step], ends: Set<Site>) -> Set<Site> {
  var readers = Map<Text, List<StepId>>(), pending = List<StepId>()
  for at, step in steps {
    if ends.has(step.key.site) { pending.push(at) }
    for input in step.inputs {
      if steps[input].action is :finish {
        readers.get_or_insert(steps[input].key.site.target, []).push(at)
      }
    }
  }

  var sites = Set<Site>()
  while pending.pop() is some(at) {
    step = steps[at]
    if not sites.add(step.key.site) { continue }
    if step.guard is some(guard) { pending.push(guard) }
    if readers.swap_remove(step.key.site.target) is some(reads) { pending.append(reads) }
  }

  sites
}
