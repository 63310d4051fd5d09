// Two builds may run the same operation for differently named targets, or ask the same thing in
// different branches. Each of those lookups is then in just one build, though both builds looked.
import ./book { Book }
import ./build
import ./environment { Circumstance }
import ./expressions { Place }
import ./sites { Lookup }

// The lookups that only one build made, and that have a counterpart in the other.
pub data Counterparts { in_first: Set<Lookup> = Set(), in_second: Set<Lookup> = Set() }

// Lookups are counterparts if they're written at one place. Among the rest, those of one
// circumstance are if they're alternatives: no setting of the circumstances makes both.
pub fn find(book: Book, goal: Str, first: Set<Lookup>, second: Set<Lookup>) -> Counterparts {
  (ones, others) = (first.difference(second).keys(), second.difference(first).keys())
  if ones.is_empty() or others.is_empty() { return Counterparts {} }

  var made = List<Set<Lookup>>()
  for same in book.environments.settings() {
    run = build.run(book, :experiment(same, Set()), [goal]) catch _ { continue }
    made.push(run.lookups)
  }

  Counterparts { in_first: matched(ones, others, made), in_second: matched(others, ones, made) }
}

// `made` has the lookups of each setting that builds.
fn matched(own: [Lookup], others: [Lookup], made: [Set<Lookup>]) -> Set<Lookup> {
  own_places = Set.of(own.map(lookup => lookup.site.place))
  other_places = Set.of(others.map(lookup => lookup.site.place))
  unmatched = others.filter(other => not own_places.has(other.site.place))
  alternatives = Set.of(unmatched.map(other => Use(other, made)))
  Set.of(own.filter(lookup => {
    use = Use(lookup, made)
    other_places.has(lookup.site.place) or alternatives.any(other => use.is_alternative_to(other))
  }))
}

// What a lookup asks about, and in which settings.
data Use { circumstance: Circumstance, is_made: List<Bool> }

fn Use.new(lookup: Lookup, made: [Set<Lookup>]) -> Use {
  Use { circumstance: lookup.question.circumstance(), is_made: made.map(each => each.has(lookup)) }
}

fn Use.is_alternative_to(self, other: Use) -> Bool {
  @circumstance == other.circumstance
    and not any at in 0..@is_made.size { @is_made[at] and other.is_made[at] }
}

// The second build's counterparts, for each circumstance of which `held` has one of the first's.
pub fn Counterparts.of(self, held: [Lookup]) -> List<Lookup> {
  paired = held.filter(lookup => @in_first.has(lookup))
  circumstances = Set.of(paired.map(lookup => lookup.question.circumstance()))
  @in_second.keys().filter(lookup => circumstances.has(lookup.question.circumstance()))
}

// Those of the first build's lookups that have a counterpart with another answer. Two folders may
// get the same listing, though the second build reverses one of them.
pub fn Counterparts.answered_otherwise(self, book: Book, lookups: [Lookup]) -> List<Lookup> {
  places = Set.of(@in_first.keys().map(lookup => lookup.site.place))

  // Alternatives have no place in common, so they're filed under none.
  var answers = Map<(Circumstance, Place?), Set<Text>>()
  for other in @in_second {
    place: Place? = if places.has(other.site.place) { other.site.place } else { none }
    answer = book.answers(other.question).1
    _ = answers.get_or_insert((other.question.circumstance(), place), Set()).add(answer)
  }

  lookups.filter(lookup => {
    if not @in_first.has(lookup) { return false }
    circumstance = lookup.question.circumstance()
    others = answers.get((circumstance, lookup.site.place)) else answers[(circumstance, none)]
    others.size > 1 or not others.has(book.answers(lookup.question).0)
  })
}
