// Lays the traces of two builds side by side, and follows a difference from step to step. A step
// that has the same value in both builds stops it.
import ./sites { Lookup }
import ./trace { Action, Key, Step }

// One step of both builds. A value is none if that build didn't run the step.
pub data Pair { key: Key, action: Action, first: Text? = none, second: Text? = none }

pub fn Pair.ran_once(self) -> Bool { @first is none or @second is none }

pub type Id = Size

pub data Node { pair: Pair, inputs: List<Id> = [], readers: List<Id> = [], overwriter: Id? = none }

pub type Divergence {
  pub readonly nodes: List<Node> = [],
  pub readonly ids: Map<Key, Id> = Map(),
  pub readonly origins: Map<Lookup, List<Id>> = Map(),
  // The node of each step, in each build.
  pub readonly step_ids: (List<Id>, List<Id>) = ([], []),
  // For each step whose difference reaches the output, the next step on a shortest way there.
  onward: Map<Id, Id?> = Map(),
}

// Both traces have to end by finishing the same goal.
pub fn Divergence.new(first: [Step], second: [Step]) -> Divergence {
  var both = Divergence {}
  first_ids = both.add_nodes(first)
  second_ids = both.add_nodes(second)
  for at, step in first { both.nodes[first_ids[at]].pair.first = step.value }
  for at, step in second { both.nodes[second_ids[at]].pair.second = step.value }

  both.add_links(first, first_ids)
  both.add_links(second, second_ids)
  if first_ids.last() is some(output) { both.search_back_from(output) }
  both.step_ids = (first_ids, second_ids)
  both
}

// Returns the node of each step.
fn Divergence.add_nodes(edit self, steps: [Step]) -> List<Id> {
  var ids = List<Id>(), next: Id = 0
  @ids.reserve(max(steps.size - @nodes.size, 0))
  for step in steps {
    // The second build mostly runs the steps in the first one's order.
    is_next = next < @nodes.size and @nodes[next].pair.key == step.key
    id = if is_next { next } else { copy @ids.get_or_insert(step.key, @nodes.size) }
    next = id + 1
    if id == @nodes.size {
      @nodes.push(Node { pair: Pair { key: step.key, action: step.action } })
    }

    if step.action is :lookup(question) {
      @origins.get_or_insert(Lookup { site: step.key.site, question }, []).push(id)
    }

    ids.push(id)
  }

  ids
}

fn Divergence.add_links(edit self, steps: [Step], ids: [Id]) {
  for at, step in steps {
    id = ids[at]
    for input in step.inputs { @link(ids[input], id) }
    for lost in step.overwrites { @nodes[ids[lost]].overwriter = id }

    // A guard only explains why a step ran in one build and not in the other.
    if @nodes[id].pair.ran_once() and step.guard is some(guard) { @link(ids[guard], id) }
  }
}

fn Divergence.link(edit self, input: Id, reader: Id) {
  @nodes[reader].inputs.push(input)
  @nodes[input].readers.push(reader)
}

pub fn Divergence.differs(self, id: Id) -> Bool { @nodes[id].pair.first != @nodes[id].pair.second }

pub fn Divergence.differs_at(self, key: Key) -> Bool { @ids.get(key) is some(id) and @differs(id) }

pub fn Divergence.ran_same_steps(self) -> Bool { not @nodes.any(node => node.pair.ran_once()) }

fn Divergence.search_back_from(edit self, output: Id) {
  if not @differs(output) { return }

  var onward = Map<Id, Id?>(), queue = Deque<Id>()
  onward[output] = none
  queue.push_back(output)
  while queue.pop_front() is some(id) {
    for input in @nodes[id].inputs {
      if onward.has(input) or not @differs(input) { continue }
      onward[input] = id
      queue.push_back(input)
    }
  }

  @onward = onward
}

fn Divergence.origin_of_route(self, lookup: Lookup) -> Id? {
  (try @origins.get(lookup)).first_where(id => @onward.has(id))
}

pub fn Divergence.reaches_output(self, lookup: Lookup) -> Bool {
  @origin_of_route(lookup) is not none
}

// The lookups of either build whose difference reaches the output.
pub fn Divergence.reaching_output(self) -> List<Lookup> {
  @origins.keys().filter(lookup => @reaches_output(lookup))
}

pub fn Divergence.only_in_second(self) -> List<Lookup> {
  @origins.keys().filter(lookup => @origins[lookup].all(id => @nodes[id].pair.first is none))
}

// The lookups of either build that have a say in a condition, a name or a loop's items.
pub fn Divergence.steering(self) -> Set<Lookup> {
  var reached = Set<Id>(), pending = List<Id>()
  for node in @nodes {
    if node.pair.action is not (:branch | :loop_item | :read_file | :lookup(_)) { continue }
    pending.append(node.inputs.filter(input => @nodes[input].pair.action is not :finish))
  }

  while pending.pop() is some(id) {
    if reached.add(id) { pending.extend(@nodes[id].inputs) }
  }

  Set.of(@origins.keys().filter(lookup => @origins[lookup].any(id => reached.has(id))))
}

// The steps that carry a lookup's difference, from the lookup to the output. It's empty if the
// difference doesn't get there.
pub fn Divergence.route(self, lookup: Lookup) -> List<Pair> {
  var route = List<Pair>(), next = @origin_of_route(lookup)
  while next is some(id) {
    route.push(@nodes[id].pair)
    next = @onward[id]
  }

  route
}

// Whether a lookup's difference has more than one way to the output.
pub fn Divergence.forks(self, lookup: Lookup) -> Bool {
  var next = (@origins.get(lookup) else return false).filter(id => @onward.has(id))
  while next is [id] {
    next = Set.of(@nodes[id].readers.filter(each => @onward.has(each))).keys()
  }

  next.size > 1
}

// Whether the differences of several steps meet in this one.
pub fn Divergence.merges_at(self, key: Key) -> Bool { @several_differ(@nodes[@ids[key]].inputs) }

// Whether this step's difference goes on to several others.
pub fn Divergence.splits_at(self, key: Key) -> Bool { @several_differ(@nodes[@ids[key]].readers) }

fn Divergence.several_differ(self, ids: [Id]) -> Bool {
  one = ids.first_where(id => @differs(id)) else return false
  ids.any(id => id != one and @differs(id))
}

pub type Ending = evened_out(by: Pair) | overwritten(by: Pair) | unused

// Whether the report says that the difference was overwritten or scrubbed.
pub fn Ending.is_overwrite_or_scrub(self) -> Bool {
  self is :overwritten(_) | :evened_out(Pair { action: :filter(:overwrite | :replace), .. })
}

// What became of a difference that doesn't reach the output. If it ends in several places, this is
// the farthest one.
pub fn Divergence.ending(self, lookup: Lookup) -> Ending {
  for id in reverse @spread_from(lookup) {
    node = @nodes[id]
    if node.readers.any(reader => @differs(reader)) { continue }
    if node.readers.first() is some(reader) { return :evened_out(@nodes[reader].pair) }
    if node.overwriter is some(overwriter) { return :overwritten(@nodes[overwriter].pair) }
  }

  :unused
}

// Whether a lookup's difference gets to a step that nothing reads or overwrites, such as a
// condition that doesn't hold.
pub fn Divergence.has_loose_end(self, lookup: Lookup) -> Bool {
  @spread_from(lookup).any(id => @nodes[id].readers.is_empty() and @nodes[id].overwriter is none)
}

// The steps that a lookup's difference gets to, nearest first.
fn Divergence.spread_from(self, lookup: Lookup) -> List<Id> {
  var reached = Set<Id>(), queue = Deque<Id>()
  if @origins.get(lookup) is some(origins) {
    for id in origins { queue.push_back(id) }
  }

  while queue.pop_front() is some(id) {
    if not @differs(id) or not reached.add(id) { continue }
    for reader in @nodes[id].readers { queue.push_back(reader) }
  }

  reached.keys()
}
