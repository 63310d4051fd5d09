// Follows a cause forward, to the rows that it changed, added or reordered. A row stops being one
// of them at the step that evens it out.
import ./changes { Changes }
import ./divergence { Divergence, Id, Pair }
import ./lines
import ./rows { Row }
import ./sides { Sides }
import ./sites { Lookup }
import ./trace { Key }

// A row of a step's value, in one of the two builds.
pub data Spot { id: Id, side: Size, row: Size }

// Changing one lookup can make a difference that the real builds erase, as when another lookup
// supplies the text to overwrite. `actual` compares those, and `steps` are known to be erased.
pub data Erased { actual: read Divergence, steps: read Set<Key> }

// The rows of a filter's value that both real builds have, in the same order.
fn Erased.rows_of(self, key: Key) -> Set<Text> {
  id = @actual.ids.get(key) else return Set()
  Pair { first: some(first), second: some(second), .. } = @actual.nodes[id].pair else return Set()
  ones = lines.split(first)
  (differing, _) = rows.differing_texts(ones, lines.split(second))
  var texts = Set.of(ones.map(row => "{row}"))
  for at in differing { _ = texts.swap_remove(ones[at]) }
  texts
}

pub type Spread {
  pub readonly sides: read Sides,
  origins: Set<Id>,
  changes: Map<Id, Changes> = Map(),
  spots: Set<Spot> = Set(),
  // The steps that have such rows, or that the cause got to and just one build ran.
  steps: Set<Id> = Set(),
}

pub fn Spread.new(sides: Sides, lookups: [Lookup], erased: Erased?) -> Spread {
  from sides

  both = sides.both
  var spread = Spread {
    sides,
    origins: Set.of(lookups.flat_map(lookup => copy both.origins[lookup])),
  }

  var pending = copy spread.origins

  // The builds may run their steps in different orders, so one pass over each isn't always enough.
  while not pending.is_empty() {
    for build in sides.builds {
      for id in build.ids {
        if not pending.swap_remove(id) { continue }
        node = both.nodes[id]
        if not both.differs(id) or (erased?.steps.has(node.pair.key) else false) { continue }
        if spread.extend_to(id, erased) { pending.extend(node.readers) }
      }
    }
  }

  spread
}

pub fn Spread.has(self, spot: Spot) -> Bool { @spots.has(spot) }

pub fn Spread.has_step(self, id: Id) -> Bool { @steps.has(id) }

// The cause's rows in a step, with the first build's first.
pub fn Spread.spots_of(self, id: Id) -> List<Spot> {
  var spots = List<Spot>()
  for side, changed in (@changes.get(id) else return spots) {
    spots.append(changed.keys().sorted().map(row => Spot { id, side, row }))
  }

  spots.filter(spot => @has(spot))
}

// The row that the other build has in place of one of the cause's.
pub fn Spread.partner(self, spot: Spot) -> Spot? {
  Spot { ..spot, side: 1 - spot.side, row: try @changes[spot.id][spot.side][spot.row] }
}

pub fn Spread.row(self, spot: Spot) -> read Row { @sides.rows(spot.id, spot.side)[spot.row] }

// The rows that this one was made from.
pub fn Spread.sources(self, spot: Spot) -> List<Spot> {
  ids = @sides.builds[spot.side].ids
  @row(spot).parts.map(part => Spot { ..spot, id: ids[part.input], row: part.row })
}

// Adds the cause's rows in a step that it has got to. Returns whether there was anything new.
fn Spread.extend_to(edit self, id: Id, erased: Erased?) -> Bool {
  sides = @sides
  pair = sides.both.nodes[id].pair
  if not @changes.has(id) {
    @changes[id] = changes.between(sides.rows(id, 0), sides.rows(id, 1))
  }

  controls = sides.deciders(id) + sides.replacements(id)
  is_decided = @origins.has(id) or controls.any(control => @has_step(control))
  has_argument = pair.action is :filter(_) and sides.arguments(id).any(each => @has_step(each))
  var found = List<Spot>()
  for side, changed in @changes[id] {
    for row, _ in changed {
      spot = Spot { id, side, row }
      if @has(spot) { continue }

      // Sorted rows only move to make room for one that has changed.
      if pair.action is :filter(:sort) and @row(spot).status is not :unpaired { continue }
      if is_decided
          or @inherits(spot)
          or (has_argument and sides.depends_on_arguments(id, side, row)) {
        found.push(spot)
      }
    }
  }

  if pair.action is :filter(_) and erased is some(known) {
    evened = known.rows_of(pair.key)
    found.retain(spot => not @is_among(spot, evened))
  }

  @spots.extend(found)
  is_new = (not found.is_empty() or pair.ran_once()) and @steps.add(id)
  is_new or not found.is_empty()
}

// Whether a row has changed or been added, and is one of these in the first build.
fn Spread.is_among(self, spot: Spot, texts: Set<Text>) -> Bool {
  first = if spot.side == 0 { spot } else { @partner(spot) else return false }
  @row(spot).status is :unpaired and texts.has(@row(first).text)
}

// Whether a changed row has its difference from the step's inputs, which the cause has got to.
fn Spread.inherits(self, spot: Spot) -> Bool {
  row = @row(spot)
  sources = @sources(spot)
  if row.status is :unchanged {
    // It's only been passed, unless it came in with a listing's order. The middle round of a loop
    // does that, though its steps are the same in both builds.
    return sources.any(source => {
      @row(source).status is not :unpaired and (@has(source) or @is_in_loop(source))
    })
  }

  // A row that didn't differ before does now if it was picked in place of another, or if only the
  // other build threw it away.
  sources.any(source => @has(source))
    or (row.differs() and not sources.any(source => @row(source).differs()))
}

fn Spread.is_in_loop(self, spot: Spot) -> Bool {
  not @sides.both.nodes[spot.id].pair.key.iterations.is_empty()
}

// Those of the cause's rows in a step that make it longer than in the other build.
pub fn Spread.added_to(self, id: Id) -> List<Spot> {
  origins = [0, 1].map(side => Set.of(@sides.rows(id, side).map(row => row.origin)))
  @spots_of(id).filter(spot => {
    @partner(spot) is none and not origins[1 - spot.side].has(@row(spot).origin)
  })
}
