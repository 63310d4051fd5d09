// Finds the rows of one build that are scrubbed: they go into a `replace` differing from another
// build's, and come out the same. That other build differs in as few circumstances as it takes, so
// a row that also holds the time is found too.
import ./book { Book }
import ./build { Mix }
import ./detours
import ./environment { Circumstance }
import ./expressions { Place }
import ./groups
import ./mending { Scrub, Scrubs, Tally }
import ./replaces { Replace, Row }
import ./rows { Label }
import ./trace { Key, Step, StepId }

type Kinds = List<Circumstance>

// `mix` changes some circumstances of a build, and with none it gives that build itself. `straight`
// has the recipes without their detours, if some `replace` would otherwise run in just one build.
pub fn find(book: Book, straight: Book?, goal: Str, mix: fn([Circumstance]) -> Mix) -> Scrubs {
  var found = Found {}
  if straight is some(supposed) { _ = found.search(supposed, goal, mix) }
  own = found.search(book, goal, mix)
  found.with_lookalikes(own)
}

// The same for the second build, where any row that a scrubbing `replace` changes is kept as it is.
// If that row is spoiled, the first build shows it. If it's missing there, what added it is blamed.
pub fn in_second(book: Book, goal: Str) -> Scrubs {
  var found = Found {}
  own = found.search(book, goal, kinds => :experiment(copy kinds, Set()))
  for place, ones in own.entries {
    edit scrub = found.scrubs.get(place) else continue
    for entry in ones {
      if entry.row.is_changed() and found.spots.add(entry.spot) { scrub.add_result(entry.row.made) }
    }
  }

  found.with_lookalikes(own)
}

// `in_second` misses a scrub if changing its stamp's circumstance takes the build another way. This
// adds those, by keeping every build to the way of the second one's steps. It's only worth that
// search once a lookup's verdict depends on it.
pub fn complete_second(take book: Book, goal: Str, steps: [Step]) -> Book {
  has_unknown_scrub = replaces.all(steps).any(each => {
    not book.scrubs.has(each.step.key.site.place)
      and each.step.operands[1] is :made_by(_)
      and each.step.value != each.input
  })

  if not has_unknown_scrub { return book }

  var straight = detours.with_way(book, steps, _ => true)
  straight.scrubs.clear()
  for place, scrub in in_second(straight, goal) { _ = book.scrubs.get_or_insert(place, scrub) }
  book
}

// A row of the input of one `replace` step.
data Spot { key: Key, row: Size }

// A row, with where it came from and what its `replace` was told.
data Entry { spot: Spot, origin: Label?, sought: Text, new: Text, row: Row }

fn Entry.match_count(self) -> Size {
  if @sought.is_empty() { 0 } else { @row.given.count(@sought) }
}

fn Entry.has_either(self, other: Entry) -> Bool {
  @row.given.contains(@sought) or @row.given.contains(other.sought)
}

// One build, with the rows that went into each `replace`.
type Survey { steps: List<Step>, lineage: List<List<rows.Row>>, entries: Map<Place, List<Entry>> }

// Returns none if this mixture doesn't build. `ids` numbers the steps of all the surveys.
fn survey(book: Book, goal: Str, mix: Mix, edit ids: Map<Key, Size>) -> Survey? {
  steps = build.traced_with_operands(book, mix, goal) catch _ { return none }
  labeled = rows.rows_of(steps, steps.map(step => copy ids.get_or_insert(step.key, ids.size)))
  var by_place = Map<Place, List<Entry>>()
  for each in replaces.all(steps) {
    Replace { step, sought, new, .. } = each
    edit known = by_place.get_or_insert(step.key.site.place, [])
    for at, row in take each.rows() {
      origin: Label? = if step.operands[0] is :made_by(id) { labeled[id][at].origin } else { none }
      known.push(Entry { spot: Spot { key: step.key, row: at }, origin, sought, new, row })
    }
  }

  Survey { steps, lineage: labeled, entries: by_place }
}

type Found { scrubs: Scrubs = Map(), spots: Set<Spot> = Set() }

fn Found.search(edit self, book: Book, goal: Str, mix: fn([Circumstance]) -> Mix) -> Survey {
  var ids = Map<Key, Size>()
  own = survey(book, goal, mix([]), edit ids)
    else return Survey { steps: [], lineage: [], entries: Map() }

  asked = groups.circumstances(own.steps.filter_map(step => step.lookup()))
  var tried = Set<Kinds>(), involved = Map<Place, Kinds>()
  for kind in asked {
    _ = tried.add([kind])
    other = survey(book, goal, mix([kind]), edit ids) else continue
    for place in @compare(own, other) { involved.get_or_insert(place, []).push(kind) }
  }

  // A stamp may ask about another circumstance than its scrubber, as $HOME holds the user's name.
  widest: List<Kinds> = [
    asked.filter(kind => involved.any((_, kinds) => kinds.has(kind))),
    book.environments.circumstances(),
  ]
  for place, ones in own.entries {
    parts: List<Kinds> = (copy involved.get(place) else []).map(kind => [kind])
    for kinds in groups.unions(parts) + copy widest {
      if kinds.is_empty() or not tried.add(kinds) { continue }

      _ = @compare(own, survey(book, goal, mix(kinds), edit ids) else continue)
      if ones.all(entry => not entry.row.is_changed() or @spots.has(entry.spot)) { break }
    }
  }

  own
}

// Notes the rows that are scrubbed between two builds. Returns each `replace` that looks for
// another text in them, or finds it more or less often.
fn Found.compare(edit self, own: Survey, other: Survey) -> Set<Place> {
  var involved = Set<Place>(), scrubbed = Set<Spot>(), unfinished = List<(read Entry, read Entry)>()
  for place, ones in own.entries {
    others = other.entries.get(place) else continue
    for (at, other_at) in pairs(ones, others) {
      one = ones[at]
      partner = others[other_at]
      if one.sought != partner.sought or one.match_count() != partner.match_count() {
        _ = involved.add(place)
      }

      if one.row.given == partner.row.given { continue }
      if one.row.made == partner.row.made {
        _ = scrubbed.add(one.spot)
        @add(one, partner)
      } else {
        unfinished.push((one, partner))
      }
    }
  }

  // A later `replace` may finish the job.
  if own.entries.size > 1 and not unfinished.is_empty() and not scrubbed.is_empty() {
    earlier = own.spots_behind(scrubbed)
    for (one, partner) in unfinished {
      if earlier.has(one.spot) { @add(one, partner) }
    }
  }

  involved
}

fn Found.add(edit self, one: Entry, other: Entry) {
  // A `replace` needs no help if it looks for a constant, or could find nothing either way.
  if one.sought == other.sought { return }
  if not (one.has_either(other) or other.has_either(one)) { return }

  _ = @spots.add(one.spot)
  edit scrub = @scrubs.get_or_insert(one.spot.key.site.place, Scrub())
  scrub.add_result(one.row.made)
  scrub.add_result(other.row.made)
  scrub.add_alternatives(one.sought, other.sought)
}

fn Found.with_lookalikes(self, own: Survey) -> Scrubs {
  var all = copy @scrubs
  for place, ones in own.entries {
    edit scrub = all.get(place) else continue
    var tally = Tally()
    for entry in ones {
      turn = scrub.next_turn(edit tally, entry.row.given, scrub.search(entry.sought, entry.new))
        else continue
      if not @spots.has(entry.spot) { scrub.add_lookalike(turn) }
    }
  }

  all
}

// The rows that went through an earlier `replace` on their way into these.
fn Survey.spots_behind(self, spots: Set<Spot>) -> Set<Spot> {
  var behind = Set<Spot>(), reached = Set<(StepId, Size)>()
  for id, step in reverse @steps {
    for at, row in @lineage[id] {
      for part in row.parts {
        var leads_on = reached.has((id, at))
        if step.action is :filter(:replace) {
          spot = Spot { key: copy step.key, row: part.row }
          if leads_on { _ = behind.add(spot) } else { leads_on = spots.has(spot) }
        }

        if leads_on { _ = reached.add((part.input, part.row)) }
      }
    }
  }

  behind
}

// The positions of the rows that stand for each other. Something else may have added or moved rows,
// or picked another target for them, so those with the most in common are paired first.
fn pairs(ones: [Entry], others: [Entry]) -> List<(Size, Size)> {
  shared = targets(ones).intersection(targets(others))
  var pairing = Pairing {
    ones,
    others,
    own_left: List.filled_by(ones.size, at => at),
    other_left: List.filled_by(others.size, at => at),
  }

  pairing.by(entry => (entry.origin, scope(entry, shared), entry.row.given))
  pairing.by(entry => (entry.origin, scope(entry, shared), entry.row.made))
  pairing.by(entry => (none, scope(entry, shared), entry.row.given))
  pairing.by(entry => (none, scope(entry, shared), entry.row.made))
  pairing.by(entry => (entry.origin, scope(entry, shared), ""))
  pairing.pairs
}

fn targets(all: [Entry]) -> Set<Text> { Set.of(all.map(entry => entry.spot.key.site.target)) }

// The targets that just one build made are taken together.
fn scope(entry: Entry, shared: Set<Text>) -> Text {
  if shared.has(entry.spot.key.site.target) { entry.spot.key.site.target } else { "" }
}

type Likeness = (Label?, Text, Text)

type Pairing {
  ones: [Entry],
  others: [Entry],
  own_left: List<Size>,
  other_left: List<Size>,
  pairs: List<(Size, Size)> = [],
}

// Pairs the remaining rows that are alike, in order.
fn Pairing.by(edit self, likeness: fn(Entry) -> Likeness) {
  var spare = Map<Likeness, List<Size>>(), left = List<Size>()
  for at in reverse @other_left { spare.get_or_insert(likeness(@others[at]), []).push(at) }
  for at in @own_left {
    match spare.get_or_insert(likeness(@ones[at]), []).pop() {
      some(other) => @pairs.push((at, other))
      none => left.push(at)
    }
  }

  @own_left = left
  @other_left = spare.values().flat_map(each => each).sorted()
}
