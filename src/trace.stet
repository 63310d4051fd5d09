// A record of each operation that a build ran, and of where its inputs came from.
import ./environment { Question }
import ./filters { Filter }
import ./sites { Lookup, Site }

pub type StepId = Size  // a position in the trace

pub type Action =
  | lookup(Question)
  | template
  | filter(Filter)
  | read_file
  | assign
  | append
  | write
  | branch
  | loop_item
  | finish  // the end of a recipe, whose value is the target's contents

// Whether a step holds the value of a whole line of the recipe.
pub fn Action.stores_value(self) -> Bool { self is :assign | :append | :write | :loop_item }

// Steps of two builds correspond if their keys are equal. `iterations` has the round that each
// enclosing loop was in.
pub data Key { site: Site, iterations: List<Size> }

pub type Operand = constant(Text) | made_by(StepId)

pub data Step {
  key: Key,
  action: Action,
  value: Text,
  inputs: List<StepId>,
  // The branch or the loop item that decided that this step would run.
  guard: StepId?,
  // The steps whose values this one threw away.
  overwrites: List<StepId> = [],
  // A string's pieces, a filter's input and then its arguments, or a condition or a name. Only
  // `build.traced_with_operands` records these.
  operands: List<Operand> = [],
  // What a `replace` made of the input's rows that only `Book.scrubs` kept scrubbed.
  mended: Map<Size, Text> = Map(),
  // The input's rows that an `append` or a `write` is left with, if others may be ignored.
  kept_rows: List<Size>? = none,
}

pub fn Step.lookup(self) -> Lookup? {
  if @action is :lookup(question) { Lookup { site: @key.site, question } } else { none }
}

// The condition of a branch, or the name that a `read` or a `list` was given.
pub fn Step.choice(self) -> read Operand? {
  if @action is :branch | :read_file | :lookup(:listing(_)) { @operands[0] } else { none }
}

pub fn Operand.text(self, steps: [Step]) -> Str {
  match self {
    :constant(text) => text
    :made_by(step) => steps[step].value
  }
}

// A build's steps, with their operands. It's cheap to copy, so one can be in several trials.
pub type Trace { shared_steps: Frozen<List<Step>> }

pub fn Trace.new(take steps: List<Step>) -> Trace { Trace { shared_steps: Frozen.of(steps) } }

pub fn Trace.steps(self) -> [Step] { @shared_steps.value }

// What the goal came out as. It can't be a source file, which has no steps.
pub fn Trace.output(self) -> Str {
  @steps().last()?.value else panic("a goal with lookups has steps")
}
