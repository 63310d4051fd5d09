// Follows a difference row by row. A step's two values may differ in several rows, of which a later
// step erases some, so a chain of differing steps isn't always a way to the output.
import ./divergence { Divergence, Id, Pair }
import ./lineage { Part }
import ./rows { Row }
import ./sides { Sides }
import ./sites { Lookup }
import ./trace { Key }

// A row of one build's value, and how many of its leading bytes get to the output. `onward` says
// which of the next visit's leads it goes into.
data Lead { side: Size, row: Size, bytes: Int = Int.max_value(), onward: Size = 0 }

// A step, with the rows that one way takes from it. `onward` is the next visit on that way.
data Visit { id: Id, leads: List<Lead>, onward: Size? }

const no_steps = Set<Key>()

// What a search follows back from a row.
pub type Aim =
  // All that the row depends on.
  | dependencies
  // Only the lookups that have something left in it: their text, or the row itself.
  | remains
  // The same, apart from those that only say what to erase. That takes the real builds.
  | remains_without_erasers(actual: read Divergence)

fn Aim.is_remains(self) -> Bool { self is not :dependencies }

// A search backward, breadth first, so each row is first met on a shortest way.
pub type Ways {
  both: read Divergence,
  sides: read Sides,
  avoided: read Set<Key>,
  aim: Aim,
  // The order in which each step's inputs are tried.
  ranks: Map<(Id, Id), Size> = Map(),
  visits: List<Visit> = [],
  followed_count: Size = 0,
  // The visits whose rows differ, though none that they were made from does.
  dead_ends: List<Size> = [],
  widened: Set<Id> = Set(),
  first_visits: Map<Id, Size> = Map(),
  bytes_followed: Map<(Id, Size, Size), Int> = Map(),
  wholly_followed: Set<Id> = Set(),
}

fn Ways.new(sides: Sides, aim: Aim, avoided: Set<Key>) -> Ways {
  from sides, aim, avoided

  var ways = Ways { both: sides.both, sides, avoided, aim }
  for id, node in sides.both.nodes {
    for rank, input in node.inputs { _ = ways.ranks.get_or_insert((id, input), rank) }
  }

  ways
}

// A shortest way from a lookup to the output, on which its difference is never erased.
pub fn route(sides: Sides, lookup: Lookup, avoided: Set<Key>) -> List<Pair>? {
  var ways = Ways(sides, :dependencies, avoided)
  ways.search_for([lookup])
  ways.route(lookup)
}

// Those of the lookups that have no such way.
pub fn erased(sides: Sides, lookups: [Lookup]) -> List<Lookup> {
  ways = to(sides, lookups)
  lookups.filter(lookup => not ways.has(lookup))
}

// Finds such a way for each of the lookups that has one.
pub fn to(sides: Sides, lookups: [Lookup]) -> Ways {
  from sides

  var ways = Ways(sides, :dependencies, no_steps)
  ways.search_for(lookups)
  ways
}

// Searches back from just these rows of the second output, where they differ from the first.
pub fn from_rows(sides: Sides, texts: Set<Text>, aim: Aim) -> Ways {
  from sides, aim

  output = sides.builds[0].ids.last() else panic("a goal with lookups has steps")
  var ways = Ways(sides, aim, no_steps)
  leads =
    ways.all_leads(output).filter(lead => lead.side == 1 and texts.has(ways.row(output, lead).text))
  if not leads.is_empty() { ways.visit(output, leads, none) }
  ways.search()
  ways
}

pub data Erasures {
  // The steps that both builds ran, and from which no difference gets to the output.
  steps: Set<Key> = Set(),
  // The lookups with no way to the output, whose rows a `sort` evened out in a text that still
  // differs.
  sorts: Map<Lookup, Pair> = Map(),
}

pub fn erasures(sides: Sides) -> Erasures {
  both = sides.both
  var kept = Ways(sides, :dependencies, no_steps), sorted = Ways(sides, :dependencies, no_steps)
  kept.search_from_output()
  sorted.search_from_sorts()

  var found = Erasures {}
  for id, node in both.nodes {
    if not node.pair.ran_once() and not kept.first_visits.has(id) {
      _ = found.steps.add(node.pair.key)
    }
  }

  for lookup, _ in both.origins {
    if kept.origin(lookup) is none and sorted.route(lookup) is some([.., sort]) {
      found.sorts[lookup] = sort
    }
  }

  found
}

fn Ways.search_from_output(edit self) {
  output = @sides.builds[0].ids.last() else return
  @visit_whole(output, none)
  @search()
}

// Goes on past the dead ends, for as long as one of these lookups hasn't been met.
fn Ways.search_for(edit self, lookups: [Lookup]) {
  @search_from_output()
  while lookups.any(lookup => @origin(lookup) is none) and not @dead_ends.is_empty() {
    for at in replace(edit @dead_ends, []) { @widen(at) }
    @search()
  }
}

// Starts from the rows that each sort made equal.
fn Ways.search_from_sorts(edit self) {
  both = @both
  for id, node in both.nodes {
    if node.pair.action is not :filter(:sort) or node.pair.ran_once() or not both.differs(id) {
      continue
    }

    @queue(Visit {
      id,
      leads: @all_leads(id).filter(lead => not @row(id, lead).differs()),
      onward: none,
    })
  }

  @search()
}

fn Ways.search(edit self) {
  while @followed_count < @visits.size {
    @follow(@followed_count)
    @followed_count += 1
  }
}

// A row can differ because an equal one was taken for it, or because another is missing. Its own
// parts then lead nowhere, so this goes on to all of the step's inputs.
fn Ways.widen(edit self, at: Size) {
  both = @both
  for input in both.nodes[@visits[at].id].inputs {
    if @widened.add(input) { @visit_whole(input, at) }
  }
}

fn Ways.origin(self, lookup: Lookup) -> Id? {
  (try @both.origins.get(lookup)).first_where(id => @first_visits.has(id))
}

fn Ways.row(self, id: Id, lead: Lead) -> read Row { @sides.rows(id, lead.side)[lead.row] }

// The steps from a lookup to where the search began.
fn Ways.route(self, lookup: Lookup) -> List<Pair>? {
  var steps = List<Pair>(), next: Size? = @first_visits[try @origin(lookup)]
  while next is some(at) {
    steps.push(@both.nodes[@visits[at].id].pair)
    next = @visits[at].onward
  }

  steps
}

pub fn Ways.has(self, lookup: Lookup) -> Bool { @origin(lookup) is not none }

// The route of a lookup that was met, with just one of its rows as each step's value. That's far
// quicker than `quotes.cut_down`, which tells one lookup's rows from another's more carefully.
pub fn Ways.quoted_route(self, lookup: Lookup) -> List<Pair> {
  var steps = List<Pair>(), position: Size = 0
  var next: Size? = @first_visits[@origin(lookup) else panic("it was met")]
  while next is some(at) {
    visit = @visits[at]
    pair = @both.nodes[visit.id].pair
    lead = visit.leads.get(position)
    steps.push(
      if lead is some(row) and pair.action is not :finish and not pair.ran_once() {
        @quote(visit.id, row)
      } else {
        pair
      }
    )

    position = lead?.onward else 0
    next = visit.onward
  }

  steps
}

// A row, against the one that the other build made in its place.
fn Ways.quote(self, id: Id, lead: Lead) -> Pair {
  Pair { key, action, .. } = @both.nodes[id].pair
  row = @row(id, lead)
  others = @sides.rows(id, 1 - lead.side)
  partner = others.find_where(each => each.origin == row.origin and each.text != row.text)
    else if others.size == @sides.rows(id, lead.side).size and others[lead.row].text != row.text {
      lead.row
    } else {
      none
    }

  own = "{row.text}\n"
  other = partner.map(at => "{others[at].text}\n") else ""
  if lead.side == 0 {
    Pair { key, action, first: own, second: other }
  } else {
    Pair { key, action, first: other, second: own }
  }
}

// The leads of all of a step's rows, unless they've been given out already.
fn Ways.all_leads(edit self, id: Id) -> List<Lead> {
  var leads = List<Lead>()
  if not @wholly_followed.add(id) { return leads }

  for side, build in @sides.builds {
    step = build.step_at.get(id) else continue
    leads.append(List.filled_by(build.rows[step].size, row => Lead { side, row }))
  }

  leads
}

// Visits a step that differs, even if none of its rows seems to.
fn Ways.visit_whole(edit self, id: Id, onward: Size?) {
  @visit(id, @all_leads(id), onward)
  @visit(id, [], onward)
}

// Whether some of these rows differ. With no leads, it's enough that the step does.
fn Ways.carries(self, id: Id, leads: [Lead]) -> Bool {
  @both.differs(id) and (leads.is_empty() or leads.any(lead => @row(id, lead).differs()))
}

// Queues a visit, if some of these rows differ and haven't been followed. With no leads, it's for
// the fact that the step ran.
fn Ways.visit(edit self, id: Id, leads: [Lead], onward: Size?) {
  if not @both.differs(id) or @avoided.has(@both.nodes[id].pair.key) { return }

  var fresh = List<Lead>()
  for lead in leads {
    if not @row(id, lead).differs() { continue }
    edit followed = @bytes_followed.get_or_insert((id, lead.side, lead.row), -1)
    if lead.bytes <= followed { continue }
    followed = lead.bytes
    fresh.push(lead)
  }

  if fresh.is_empty() and (not leads.is_empty() or @first_visits.has(id)) { return }
  @queue(Visit { id, leads: fresh, onward })
}

fn Ways.queue(edit self, take visit: Visit) {
  _ = @first_visits.get_or_insert(visit.id, @visits.size)
  @visits.push(visit)
}

fn Ways.follow(edit self, at: Size) {
  visit = copy @visits[at]
  var next = Map<Id, List<Lead>>()

  // Every byte has a say in whether `unique` keeps a row, but that leaves no more of it.
  copies_rows = @aim.is_remains() and @both.nodes[visit.id].pair.action is :filter(:unique)
  for onward, lead in visit.leads {
    for (side, part) in @parts(visit.id, lead) {
      bytes = if copies_rows { lead.bytes } else { part.share.behind(lead.bytes) }
      if bytes <= 0 { continue }
      next.get_or_insert(@sides.builds[side].ids[part.input], [])
        .push(Lead { side, row: part.row, bytes, onward })
    }
  }

  var controls = @deciding_arguments(visit)
  if @first_visits[visit.id] == at {
    controls.append(@sides.deciders(visit.id))
    for id in @sides.replacements(visit.id) { _ = next.get_or_insert(id, []) }
  }

  for id in controls { next.get_or_insert(id, []).append(@all_leads(id)) }
  if not next.any((id, leads) => @carries(id, leads)) { @dead_ends.push(at) }
  for id in next.keys().sorted_by(input => @ranks[(visit.id, input)]) { @visit(id, next[id], at) }
}

// What a row was made from, and in which build. A string or a count is a stamp even if no row went
// into it, which only shows in the row that the other build has in its place.
fn Ways.parts(self, id: Id, lead: Lead) -> List<(Size, Part)> {
  var all = @row(id, lead).parts.map(part => (lead.side, part))
  if @aim.is_remains()
      and @both.nodes[id].pair.action is :template | :filter(:count | :checksum | :join)
      and @sides.rows(id, 1 - lead.side).get(lead.row) is some(other) {
    all.append(other.parts.map(part => (1 - lead.side, part)))
  }

  all
}

// A filter's arguments, unless it would make the same of the visit's rows with the other build's.
fn Ways.deciding_arguments(self, visit: Visit) -> List<Id> {
  leads = visit.leads.filter(lead => @sides.depends_on_arguments(visit.id, lead.side, lead.row))
  if leads.is_empty() { return [] }

  only_erases = @both.nodes[visit.id].pair.action is :filter(:replace | :overwrite | :drop)
    and leads.all(lead => @is_from_differing_text(visit.id, lead))
  @sides.arguments(visit.id, skipped: if only_erases { 1 } else { 0 })
}

// Nothing is left of what such a filter looks for, unless it spoils a text that the real builds
// share.
fn Ways.is_from_differing_text(self, id: Id, lead: Lead) -> Bool {
  :remains_without_erasers(actual) = @aim else return false
  steps = @sides.builds[lead.side].steps
  @row(id, lead).parts.any(part => actual.differs_at(steps[part.input].key))
}
