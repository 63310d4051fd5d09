// Picks what a trace quotes for each step: the rows that the cause changed, added or reordered, and
// whose difference reaches the output. Those are found by going back from the output, through just
// the rows that the cause has spread to.
import ./divergence { Divergence, Id, Pair }
import ./lineage { Share }
import ./lines
import ./rows
import ./sides { Sides }
import ./sites { Lookup }
import ./spread { Erased, Spot, Spread }
import ./trace { Action }

// Cuts the values on a cause's route down to those rows. The end of a rule is never quoted, and
// stays as it is.
pub fn cut_down(route: [Pair], sides: Sides, cause: Lookup, erased: Erased) -> List<Pair> {
  both = sides.both
  ids = route.map(pair => both.ids[pair.key])
  var spread = Spread(sides, [cause], erased)

  // A cause may only matter in these two builds, or its rows may be mixed up with other lookups'.
  attempts: List<List<Lookup>> = [[cause], both.origins.keys()]
  for lookups in attempts {
    if not ids.all(id => spread.has_step(id)) { spread = Spread(sides, lookups, none) }
  }

  var survivors = Survivors { spread }
  for id in reverse ids { survivors.search_from(id) }

  route.map(pair => {
    if pair.action is :finish or pair.ran_once() { return pair }
    (one, other) = survivors.values(both.ids[pair.key]) else return pair
    Pair { ..pair, first: one, second: other }
  })
}

// A quick way to the same quotes, if the builds differ in nothing but one row that's handed along
// this route. Otherwise it returns none.
pub fn cut_down_one_row(route: [Pair], both: Divergence) -> List<Pair>? {
  if both.nodes.count(node => node.pair.first != node.pair.second) != route.size { return none }

  var cut = List<Pair>(), row: (Text, Text) = ("", "")
  for at, pair in route {
    Pair { first: some(first), second: some(second), .. } = pair else return none
    match pair.action {
      :assign | :append | :write | :finish => {}
      :read_file => if route[at - 1].action is not :finish { return none }
      :filter(:sort | :reverse) => {}
      :filter(:unique | :first | :last | :count) | :branch | :loop_item => return none
      // If it's the changed row that's overwritten, just a part of that gets to the output.
      :filter(:overwrite) => if only_changed_row(first, second) != row { return none }
      // An unset variable has no row.
      :lookup(:variable(_)) if first.count("\n") + second.count("\n") == 1 => row = (first, second)
      :lookup(_) | :template | :filter(_) => row = try only_changed_row(first, second)
    }

    cut.push(
      if pair.action is :finish { pair } else { Pair { ..pair, first: row.0, second: row.1 } }
    )
  }

  cut
}

fn only_changed_row(first: Str, second: Str) -> (Text, Text)? {
  (ones, others) = (lines.split(first), lines.split(second))
  if ones.size != others.size { return none }

  var changed: (Text, Text)? = none
  for at, one in ones {
    if one == others[at] { continue }
    if changed is not none { return none }
    changed = ("{one}\n", "{others[at]}\n")
  }

  changed
}

// How much of a row gets to the output: how many of its leading bytes, and whether its position
// does.
data Reach { bytes: Int = Int.max_value(), has_order: Bool = true }

// The rows whose difference reaches the output, as far as the search has come.
type Survivors {
  spread: read Spread,
  reaches: Map<Spot, Reach> = Map(),
  // The steps that have such rows, or that matter by having run.
  steps: Set<Id> = Set(),
  pending: Set<Id> = Set(),
  // The steps whose added rows are among them.
  counted: Set<Id> = Set(),
}

// A route's step is known to matter. If the search hasn't come to it, as when one of two equal rows
// was taken for the other, it starts again from there.
fn Survivors.search_from(edit self, id: Id) {
  if @steps.has(id) { return }

  @add_whole(id)
  sides = @spread.sides
  while not @pending.is_empty() {
    for build in sides.builds {
      for each in reverse build.ids {
        if @pending.swap_remove(each) { @follow(each) }
      }
    }
  }
}

fn Survivors.add_step(edit self, id: Id) {
  if @spread.has_step(id) and @steps.add(id) { _ = @pending.add(id) }
}

fn Survivors.add_whole(edit self, id: Id) {
  @add_step(id)
  for spot in @spread.spots_of(id) { @add(spot, Reach {}) }
}

fn Survivors.add(edit self, spot: Spot, reach: Reach) {
  spread = @spread
  if not spread.has(spot) { return }
  if not reach.has_order and spread.row(spot).status is not :unpaired { return }

  known = copy @reaches.get(spot)
  wider = Reach {
    bytes: max(reach.bytes, known?.bytes else 0),
    has_order: reach.has_order or (known?.has_order else false),
  }

  if known == wider { return }

  @reaches[spot] = wider
  _ = @steps.add(spot.id)
  _ = @pending.add(spot.id)
}

fn Survivors.spots_of(self, id: Id) -> List<Spot> {
  @spread.spots_of(id).filter(spot => @reaches.has(spot))
}

fn Survivors.follow(edit self, id: Id) {
  sides = @spread.sides
  node = sides.both.nodes[id]
  spots = @spots_of(id)
  for decider in sides.deciders(id) { @add_whole(decider) }
  for replacement in sides.replacements(id) { @add_step(replacement) }
  if spots.any(spot => sides.depends_on_arguments(id, spot.side, spot.row)) {
    for argument in sides.arguments(id) { @add_whole(argument) }
  }

  // A count, or a round that only one build has, depends on how many rows there are.
  is_count = node.pair.action is :filter(:count)
  if is_count or (node.pair.action is :loop_item and node.pair.ran_once()) {
    for input in node.inputs {
      if not @counted.add(input) { continue }
      for spot in @spread.added_to(input) { @add(spot, Reach {}) }
    }
  }

  if not is_count { @follow_rows(id, spots) }
}

fn Survivors.follow_rows(edit self, id: Id, spots: [Spot]) {
  spread = @spread
  used = Used(spread, id)
  var dead_ends = Map<Text, Reach>()
  for spot in spots {
    row = spread.row(spot)
    reach = copy @reaches[spot]
    @add_sources(spot, reach, used)
    is_explained = spread.sources(spot).any(source => {
      spread.has(source) and spread.row(source).status is :unpaired
    })

    if row.status is :unpaired and not is_explained { dead_ends[row.text] = reach }
  }

  // Of several equal rows, the wrong one may have been taken for the one that was added.
  if dead_ends.is_empty() { return }
  for side in 0..2 {
    for row, each in spread.sides.rows(id, side) {
      if dead_ends.get(each.text) is some(reach) {
        @add_sources(Spot { id, side, row }, reach, used)
      }
    }
  }
}

fn Survivors.add_sources(edit self, spot: Spot, reach: Reach, used: Used) {
  spread = @spread
  action = spread.sides.both.nodes[spot.id].pair.action
  for at, source in spread.sources(spot) {
    if not spread.has(source) { continue }
    behind = reach.through(action, spread.row(spot).parts[at].share) else continue
    @add(source, behind)
    if spread.partner(source) is some(partner) and used.leaves_out(spread, partner) {
      @add(partner, behind)
    }
  }
}

// How much of a part is behind this much of a step's row.
fn Reach.through(self, action: Action, share: Share) -> Reach? {
  if share is :copied(column) and column > 0 and column >= @bytes { return none }

  has_order = match action {
    :filter(:sort) => false
    :filter(:first | :last | :join | :checksum) | :template | :loop_item => true
    else => @has_order
  }

  Reach { bytes: share.behind(@bytes), has_order }
}

// What a step takes from its inputs, in each build.
type Used { inputs: Set<(Id, Size)> = Set(), unpaired: Set<Spot> = Set() }

fn Used.new(spread: Spread, id: Id) -> Used {
  var used = Used {}
  for side, build in spread.sides.builds {
    step = build.step_at.get(id) else continue
    for input in build.steps[step].inputs { _ = used.inputs.add((build.ids[input], side)) }
    for row in build.rows[step] {
      for part in row.parts {
        if build.rows[part.input][part.row].status is :unpaired {
          _ = used.unpaired.add(Spot { id: build.ids[part.input], side, row: part.row })
        }
      }
    }
  }

  used
}

// Whether a row's partner has to be counted along with it, since the step doesn't pass it on. If it
// does, the partner has a fate of its own, unless it's all of a value.
fn Used.leaves_out(self, spread: Spread, partner: Spot) -> Bool {
  not @inputs.has((partner.id, partner.side))
    or (spread.row(partner).status is :unpaired and not @unpaired.has(partner))
    or [0, 1].all(side => spread.sides.rows(partner.id, side).size == 1)
}

// A step's two values, with just the rows to quote from.
fn Survivors.values(self, id: Id) -> (Text, Text)? {
  spread = @spread
  spots = @spots_of(id)
  ones = spots.filter(spot => spot.side == 0)
  others = spots.filter(spot => spot.side == 1)
  (kept, other_kept) =
    rows.differing_texts(ones.map(spot => @left_of(spot)), others.map(spot => @left_of(spot)))
  one = lines.join(kept.map(at => spread.row(ones[at]).text[..]))
  other = lines.join(other_kept.map(at => spread.row(others[at]).text[..]))
  if one != other { return (one, other) }

  // The cause only moved its rows past others. So one build has a row where the other has none yet.
  earliest = try spots.min_by(spot => (spread.row(spot).status is :unpaired, spot.row))
  row = "{spread.row(earliest).text}\n"
  if earliest.side == 0 { (row, "") } else { ("", row) }
}

// As much of a row's text as gets to the output.
fn Survivors.left_of(self, spot: Spot) -> Str {
  @spread.row(spot).text.first_bytes(@reaches[spot].bytes)
}
