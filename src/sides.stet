// Two builds' steps with their rows, and what decides a step apart from the rows that go into it.
import ./divergence { Divergence, Id }
import ./lineage
import ./rows { Row }
import ./trace { Step, StepId }
import ./trial { Trial }

// One of the two builds.
pub data Side { steps: [Step], rows: List<List<Row>>, ids: List<Id>, step_at: Map<Id, StepId> }

fn Side.new(steps: [Step], take rows: List<List<Row>>, ids: [Id]) -> Side {
  var step_at = Map<Id, StepId>()
  step_at.reserve(ids.size)
  for at, id in ids { step_at[id] = at }
  Side { steps, rows, ids, step_at }
}

pub data Sides { both: read Divergence, builds: List<Side> }

pub fn Sides.new(trial: Trial) -> Sides {
  from trial

  both = trial.both
  first = trial.first.steps()
  second = trial.second.steps()
  (ones, others) = rows.compare(both, first, second)
  Sides {
    both,
    builds: [Side(first, ones, both.step_ids.0), Side(second, others, both.step_ids.1)],
  }
}

// A step has no rows in a build that didn't run it.
pub fn Sides.rows(self, id: Id, side: Size) -> [Row] {
  step = @builds[side].step_at.get(id) else return []
  @builds[side].rows[step]
}

// A step's condition or name, and what decided that only one build would run it.
pub fn Sides.deciders(self, id: Id) -> List<Id> {
  var deciders = List<Id>()
  for build in @builds {
    step = build.steps[build.step_at.get(id) else continue]
    if step.choice() is some(:made_by(choice)) { deciders.push(build.ids[choice]) }
    if @both.nodes[id].pair.ran_once() and step.guard is some(guard) {
      deciders.push(build.ids[guard])
    }
  }

  deciders
}

// The inputs that replaced a value in just one build. They can make a difference with no row of
// their own.
pub fn Sides.replacements(self, id: Id) -> List<Id> {
  @both.nodes[id].inputs.filter(input => {
    pair = @both.nodes[input].pair
    pair.ran_once() and pair.action is :assign | :write
  })
}

// The steps that made a filter's arguments, after the first few.
pub fn Sides.arguments(self, id: Id, skipped: Size = 0) -> List<Id> {
  var arguments = List<Id>()
  for build in @builds {
    for operand in build.steps[build.step_at.get(id) else continue].operands[1 + skipped..] {
      if operand is :made_by(argument) { arguments.push(build.ids[argument]) }
    }
  }

  arguments
}

// Whether this is a filter that would make something else of a row with the other build's
// arguments.
pub fn Sides.depends_on_arguments(self, id: Id, side: Size, row: Size) -> Bool {
  :filter(filter) = @both.nodes[id].pair.action else return false
  own = @builds[side]
  other = @builds[1 - side]
  other_step = other.step_at.get(id) else return true
  given = lineage.arguments(own.steps, own.steps[own.step_at[id]])
  swapped = lineage.arguments(other.steps, other.steps[other_step])
  if given == swapped { return false }

  [part] = @rows(id, side)[row].parts else return true
  source = "{own.rows[part.input][part.row].text}\n"
  filter is :join or filter.apply(source, given) != filter.apply(source, swapped)
}
