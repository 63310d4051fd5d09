// Finds the rows of one build that are scrubbed: they go into a `replace` differing from another
// build's, and come out the same. That other build differs in as few circumstances as it takes, so
// a row that also holds the time is found too.
import ./book { Book }
import ./build { Mix }
import ./environment { Circumstance }
import ./expressions { Place }
import ./groups
import ./lineage
import ./lines
import ./rows { Label }
import ./scrubs { Scrub, Scrubs, Tally }
import ./trace { Key, Step, StepId }

type Kinds = List<Circumstance>

// `mix` changes some circumstances of a build, and with none it gives that build itself. `straight`
// has the recipes without their detours, if some `replace` would otherwise run in just one build.
pub fn find(book: Book, straight: Book?, goal: Str, mix: fn([Circumstance]) -> Mix) -> Scrubs {
  var found = Found {}
  if straight is some(supposed) { _ = found.search(supposed, goal, mix) }
  own = found.search(book, goal, mix)
  found.with_lookalikes(own)
}

// The same for the second build, where any row that a scrubbing `replace` changes is kept as it is.
// If that row is spoiled, the first build shows it. If it's missing there, what added it is blamed.
pub fn in_second(book: Book, goal: Str) -> Scrubs {
  var found = Found {}
  own = found.search(book, goal, kinds => :experiment(copy kinds, Set()))
  for place, ones in own.rows {
    edit scrub = found.scrubs.get(place) else continue
    for row in ones {
      if row.is_changed() and found.spots.add(row.spot) { _ = scrub.results.add(row.made) }
    }
  }

  found.with_lookalikes(own)
}

// A row of the input of one `replace` step.
data Spot { key: Key, row: Size }

data Row { spot: Spot, origin: Label?, sought: Text, new: Text, given: Text, made: Text }

fn Row.is_changed(self) -> Bool { @given != @made }

fn Row.match_count(self) -> Size {
  if @sought.is_empty() { 0 } else { @given.count(@sought) }
}

fn Row.has_either(self, other: Row) -> Bool {
  @given.contains(@sought) or @given.contains(other.sought)
}

// One build, with the rows that went into each `replace`.
type Survey { steps: List<Step>, lineage: List<List<rows.Row>>, rows: Map<Place, List<Row>> }

// Returns none if this mixture doesn't build. `ids` numbers the steps of all the surveys.
fn survey(book: Book, goal: Str, mix: Mix, edit ids: Map<Key, Size>) -> Survey? {
  steps = build.traced_with_operands(book, mix, goal) catch _ { return none }
  labeled = rows.rows_of(steps, steps.map(step => copy ids.get_or_insert(step.key, ids.size)))
  var by_place = Map<Place, List<Row>>()
  for step in steps {
    if step.action is not :filter(:replace) { continue }

    [sought, new] = lineage.arguments(steps, step) else panic("replace has two arguments")
    input = step.operands[0]
    edit known = by_place.get_or_insert(step.key.site.place, [])
    for row, given in lines.split(input.text(steps)) {
      origin: Label? = if input is :made_by(id) { labeled[id][row].origin } else { none }
      made = given.replace(sought, new)
      known.push(Row { spot: Spot { key: step.key, row }, origin, sought, new, given, made })
    }
  }

  Survey { steps, lineage: labeled, rows: by_place }
}

type Found { scrubs: Scrubs = Map(), spots: Set<Spot> = Set() }

fn Found.search(edit self, book: Book, goal: Str, mix: fn([Circumstance]) -> Mix) -> Survey {
  var ids = Map<Key, Size>()
  own = survey(book, goal, mix([]), edit ids)
    else return Survey { steps: [], lineage: [], rows: Map() }

  asked = groups.circumstances(own.steps.filter_map(step => step.lookup()))
  var tried = Set<Kinds>(), involved = Map<Place, Kinds>()
  for kind in asked {
    _ = tried.add([kind])
    other = survey(book, goal, mix([kind]), edit ids) else continue
    for place in @compare(own, other) { involved.get_or_insert(place, []).push(kind) }
  }

  // A stamp may ask about another circumstance than its scrubber, as $HOME holds the user's name.
  widest: List<Kinds> = [
    asked.filter(kind => involved.any((_, kinds) => kinds.has(kind))),
    book.environments.circumstances(),
  ]
  for place, ones in own.rows {
    parts: List<Kinds> = (copy involved.get(place) else []).map(kind => [kind])
    for kinds in groups.unions(parts) + copy widest {
      if kinds.is_empty() or not tried.add(kinds) { continue }

      _ = @compare(own, survey(book, goal, mix(kinds), edit ids) else continue)
      if ones.all(row => not row.is_changed() or @spots.has(row.spot)) { break }
    }
  }

  own
}

// Notes the rows that are scrubbed between two builds. Returns each `replace` that looks for
// another text in them, or finds it more or less often.
fn Found.compare(edit self, own: Survey, other: Survey) -> Set<Place> {
  var involved = Set<Place>(), scrubbed = Set<Spot>(), unfinished = List<(read Row, read Row)>()
  for place, ones in own.rows {
    others = other.rows.get(place) else continue
    for (at, other_at) in pairs(ones, others) {
      one = ones[at]
      partner = others[other_at]
      if one.sought != partner.sought or one.match_count() != partner.match_count() {
        _ = involved.add(place)
      }

      if one.given == partner.given { continue }
      if one.made == partner.made {
        _ = scrubbed.add(one.spot)
        @add(one, partner)
      } else {
        unfinished.push((one, partner))
      }
    }
  }

  // A later `replace` may finish the job.
  if own.rows.size > 1 and not unfinished.is_empty() and not scrubbed.is_empty() {
    earlier = own.spots_behind(scrubbed)
    for (one, partner) in unfinished {
      if earlier.has(one.spot) { @add(one, partner) }
    }
  }

  involved
}

fn Found.add(edit self, one: Row, other: Row) {
  // A `replace` needs no help if it looks for a constant, or could find nothing either way.
  if one.sought == other.sought { return }
  if not (one.has_either(other) or other.has_either(one)) { return }

  _ = @spots.add(one.spot)
  edit scrub = @scrubs.get_or_insert(one.spot.key.site.place, Scrub {})
  scrub.results.extend([one.made, other.made])
  _ = scrub.alternatives.get_or_insert(one.sought, Set()).add(other.sought)
  _ = scrub.alternatives.get_or_insert(other.sought, Set()).add(one.sought)
}

fn Found.with_lookalikes(self, own: Survey) -> Scrubs {
  var all = copy @scrubs
  for place, ones in own.rows {
    edit scrub = all.get(place) else continue
    var tally = Tally()
    for row in ones {
      turn = scrub.next_turn(edit tally, row.given, scrub.search(row.sought, row.new)) else continue
      if not @spots.has(row.spot) { _ = scrub.lookalikes.add(turn) }
    }
  }

  all
}

// The rows that went through an earlier `replace` on their way into these.
fn Survey.spots_behind(self, spots: Set<Spot>) -> Set<Spot> {
  var behind = Set<Spot>(), reached = Set<(StepId, Size)>()
  for id, step in reverse @steps {
    for at, row in @lineage[id] {
      for part in row.parts {
        var leads_on = reached.has((id, at))
        if step.action is :filter(:replace) {
          spot = Spot { key: copy step.key, row: part.row }
          if leads_on { _ = behind.add(spot) } else { leads_on = spots.has(spot) }
        }

        if leads_on { _ = reached.add((part.input, part.row)) }
      }
    }
  }

  behind
}

// The positions of the rows that stand for each other. Something else may have added or moved rows,
// or picked another target for them, so those with the most in common are paired first.
fn pairs(ones: [Row], others: [Row]) -> List<(Size, Size)> {
  shared = targets(ones).intersection(targets(others))
  var pairing = Pairing {
    ones,
    others,
    own_left: List.filled_by(ones.size, at => at),
    other_left: List.filled_by(others.size, at => at),
  }

  pairing.by(row => (row.origin, scope(row, shared), row.given))
  pairing.by(row => (row.origin, scope(row, shared), row.made))
  pairing.by(row => (none, scope(row, shared), row.given))
  pairing.by(row => (none, scope(row, shared), row.made))
  pairing.by(row => (row.origin, scope(row, shared), ""))
  pairing.pairs
}

fn targets(all: [Row]) -> Set<Text> { Set.of(all.map(row => row.spot.key.site.target)) }

// The targets that just one build made are taken together.
fn scope(row: Row, shared: Set<Text>) -> Text {
  if shared.has(row.spot.key.site.target) { row.spot.key.site.target } else { "" }
}

type Likeness = (Label?, Text, Text)

type Pairing {
  ones: [Row],
  others: [Row],
  own_left: List<Size>,
  other_left: List<Size>,
  pairs: List<(Size, Size)> = [],
}

// Pairs the remaining rows that are alike, in order.
fn Pairing.by(edit self, likeness: fn(Row) -> Likeness) {
  var spare = Map<Likeness, List<Size>>(), left = List<Size>()
  for at in reverse @other_left { spare.get_or_insert(likeness(@others[at]), []).push(at) }
  for at in @own_left {
    match spare.get_or_insert(likeness(@ones[at]), []).pop() {
      some(other) => @pairs.push((at, other))
      none => left.push(at)
    }
  }

  @own_left = left
  @other_left = spare.values().flat_map(each => each).sorted()
}
