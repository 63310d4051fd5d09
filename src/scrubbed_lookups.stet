// Clears the lookups whose copies are all scrubbed or otherwise erased, and those that only scrub
// them. A repair has to hold these if their `replace` also scrubs a lookup that leaks. But in
// builds that keep scrubbed rows scrubbed, changing them has no effect.
import ./book { Book }
import ./build { Mix }
import ./detours
import ./divergence { Ending, Pair }
import ./environment { Setting }
import ./experiment { Bench }
import ./groups
import ./ignoring { Ignored }
import ./repair { without }
import ./replaces
import ./scrubbed_rows
import ./sites { Lookup }
import ./trace { Key }

pub type Scrubbing {
  pub readonly first: Footing,
  pub readonly second: Footing,
  // The recipes in which every build runs the first one's `replace` steps, if some wouldn't.
  straight: Book?,
}

// A real build, with a book that keeps its scrubbed rows scrubbed whichever lookups are changed.
pub type Footing {
  pub readonly book: Book,
  goal: Text,
  ignored: Ignored,
  same: Setting,
  real: Record,
}

// What's kept of a real build's trace.
type Record { output: Text, replaces: Map<Key, Outcome> }
data Outcome { sought: Text, made: Text }

fn Record.new(book: Book, mix: Mix, goal: Text, ignored: Ignored) -> Record {
  steps = build.traced_with_operands(book, mix, goal) catch _ { panic("both builds were made") }
  var outcomes = Map<Key, Outcome>()
  for each in replaces.all(steps) {
    outcomes[each.step.key] = Outcome { sought: each.sought, made: each.step.value }
  }

  // A source file has no steps.
  Record { output: ignored.other_rows(steps.last()?.value else ""), replaces: outcomes }
}

// Returns none if no `replace` needs a lookup's help to scrub a row.
pub fn find(book: Book, goal: Text, ignored: Ignored = Ignored {}) -> Scrubbing? {
  if not book.rules.has_replace { return none }

  (one, other) = (Record(book, :first, goal, ignored), Record(book, :second, goal, ignored))
  if one.replaces.all((key, each) => other.replaces.get(key)?.sought == each.sought)
      and one.replaces.size == other.replaces.size {
    return none
  }

  other_places = Set.of(other.replaces.keys().map(key => key.site.place))
  detoured =
    one.replaces.keys().map(key => key.site).filter(site => not other_places.has(site.place))
  var straight: Book? = none
  if not detoured.is_empty() {
    straight = detours.removed(book, goal, detoured) catch _ { panic("the first build was made") }
  }

  all = book.environments.circumstances()
  var first = Footing { book, goal, ignored, same: all, real: one }
  var second = Footing { book, goal, ignored, same: [], real: other }
  first.book.scrubs = scrubbed_rows.find(book, straight, goal, kinds => {
    :experiment(all.filter(each => not kinds.has(each)), Set())
  })

  second.book.scrubs = scrubbed_rows.in_second(book, goal)
  if first.book.scrubs.is_empty() and second.book.scrubs.is_empty() { return none }

  Scrubbing { first, second, straight }
}

// The book that keeps the scrubbed rows of a repaired build scrubbed.
pub fn Scrubbing.book_for(self, bench: Bench, held: [Lookup]) -> Book {
  var book = copy bench.book
  book.scrubs = scrubbed_rows.find(bench.book, @straight, bench.goal, kinds => {
    rest = held.filter(lookup => not kinds.has(lookup.question.circumstance()))
    bench.mix(if kinds.is_empty() { rest } else { rest + bench.counterparts.of(rest) })
  })

  book
}

// What changing some lookups does to the real builds. With no effect on either output, it's
// `scrubbed` if that's thanks to a row that was kept scrubbed.
type Effect = leaks | scrubbed | nothing

fn Scrubbing.effect(self, lookups: [Lookup]) -> Effect {
  on_first = @first.effect(lookups)
  if on_first is :leaks { return :leaks }

  on_second = @second.effect(lookups)
  if on_second is :nothing { on_first } else { on_second }
}

fn Footing.effect(self, lookups: [Lookup]) -> Effect {
  run = build.run(@book, @changing(lookups), [@goal]) catch _ { return :leaks }
  if @ignored.other_rows(run.outputs[0]) != @real.output { return :leaks }
  if run.has_mended { :scrubbed } else { :nothing }
}

fn Footing.changing(self, lookups: [Lookup]) -> Mix { :experiment(@same, Set.of(lookups)) }

// Those of the lookups that only seem to matter since changing them would undo a scrub.
pub fn Scrubbing.cleared(self, lookups: [Lookup]) -> List<Lookup> {
  lookups.group_by(lookup => lookup.question.circumstance()).values().flat_map(members => {
    found = @scrubbed_groups(members)
    all = found.flat_map(group => group)
    if found.size < 2 or @effect(all) is not :leaks { return all }

    // Some only leak together.
    var some_of_them = List<Lookup>()
    for group in found {
      count = some_of_them.size
      some_of_them.extend(group)
      if @effect(some_of_them) is :leaks { some_of_them.truncate(count) }
    }

    some_of_them
  })
}

// The lookups have to be of one circumstance.
fn Scrubbing.scrubbed_groups(self, lookups: [Lookup]) -> List<List<Lookup>> {
  var found = List<List<Lookup>>(), rest = List<Lookup>()
  for lookup in lookups {
    match @effect([lookup]) {
      :scrubbed => found.push([lookup])
      :leaks => rest.push(lookup)
      // This may be a name. Changing it skips the lookups in what it picked, so they'd seem idle.
      :nothing => {}
    }
  }

  // Another of a stamp's copies may be canceled by a lookup that's no scrubber.
  for group in reverse groups.candidates(rest) {
    if group.size > 1 and without(group, rest).is_empty() and @effect(group) is :scrubbed {
      found.push(group)
      rest = without(rest, group)
    }
  }

  found
}

// The last `replace` that scrubs a copy of this lookup, or for which it does nothing but scrub.
pub fn Scrubbing.ending(self, lookup: Lookup) -> Ending? {
  @first.ending(lookup) else @second.ending(lookup)
}

fn Footing.ending(self, lookup: Lookup) -> Ending? {
  steps = build.traced_with_operands(@book, @changing([lookup]), @goal) catch _ { return none }
  all = replaces.all(steps)
  by = try all.last_where(changed => {
    if changed.step.mended.is_empty() { return false }

    real = @real.replaces.get(changed.step.key) else return false
    changed.step.value == real.made or changed.sought == real.sought
  })

  :evened_out(Pair { key: by.step.key, action: by.step.action })
}
