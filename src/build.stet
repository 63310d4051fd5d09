// Runs recipes. A recipe finds its dependencies as it goes: `read` pauses it, and builds the
// target that it names.
import ./book { Book, Match }
import ./environment { Circumstance, Question }
import ./expressions { Expression, Place, Stage }
import ./folder { is_valid_name }
import ./ledger { Ledger }
import ./lines
import ./mending { Scrubbed, Tally }
import ./sites { Lookup, Site }
import ./statements { Statement }
import ./trace { Action, Key, Step, StepId }

// A pattern rule can ask for new names forever, which isn't a cycle. This ends such a chain before
// the stack does.
pub const max_chain = 200

// A target's name is all that it's given by its reader. If names double along a chain, they fill
// the memory long before it has `max_chain` targets. This is the limit on a real path in Linux.
pub const max_name_bytes = 4096

pub type Problem =
  | bad_name(Text)
  | long_name
  | no_such_file(Text)
  | no_such_folder(Text)
  | cycle(List<Text>)
  | endless_chain

// There's no site if the problem is with a target that the user asked for.
pub data BuildError { site: Site?, problem: Problem }

// Which environment answers. In an experiment, the first answers for the circumstances in `same`,
// and the second for the rest. A lookup that's flipped gets the other one's answer.
pub type Mix = first | second | experiment(same: List<Circumstance>, flipped: Set<Lookup>)

pub data Run {
  outputs: List<Text>,  // the contents of each goal
  built: List<Text>,    // the targets, in the order in which they were finished
  lookups: Set<Lookup>,
  has_mended: Bool = false,  // whether it took `Book.scrubs` to keep some row scrubbed
}

// Most experiments only need the output, and are much quicker without a trace. Only a search for a
// route needs the steps' operands.
type Detail = output | steps | operands

type Builder {
  book: read Book,
  mix: read Mix,
  detail: Detail,
  ledger: Ledger = Ledger(),
  lookups: Set<Lookup> = Set(),
  steps: List<Step> = [],
  finish_steps: Map<Text, StepId> = Map(),
  tallies: Map<Place, Tally> = Map(),
  has_mended: Bool = false,
  // Each target whose recipe has begun to run, once for each time.
  followed: ProofOnly<List<Text>> = proof_only([]),
}
  // No recipe runs twice for one target.
  claim every target in @followed {
    @followed.count(each => each == target) == 1 and @ledger.started.has(target)
  }
  // A run has one ledger, which never forgets a target or a read.
  claim every method {
    if succeeds { @ledger.continues(old @ledger) }
  }
  claim every method { identical(@book, old @book) }

// A constant has no step, and nor does any value when there's no trace.
type Value { text: Text, step: StepId? = none }

// The state of one recipe as it runs.
type Frame {
  target: Text,
  variables: List<Value>,
  output: Text = "",
  output_steps: List<StepId?> = [],
  iterations: List<Size> = [],
  guard: StepId? = none,
}

fn Frame.site(self, place: Place) -> Site { Site { target: @target, place } }

fn Frame.key(self, place: Place) -> Key { Key { site: @site(place), iterations: @iterations } }

pub fn run(book: Book, mix: Mix, goals: [Text]) -> Run {
  claim if succeeds { result.outputs.size == goals.size }

  var builder = Builder { book, mix, detail: :output }, outputs = List<Text>()
  for goal in goals { outputs.push(builder.contents(goal, none)) }
  Run {
    outputs,
    built: builder.ledger.products.keys(),
    lookups: builder.lookups,
    has_mended: builder.has_mended,
  }
}

// The last step finishes the goal. A goal that's a source file has no steps.
pub fn traced(book: Book, mix: Mix, goal: Text) -> List<Step> {
  var builder = Builder { book, mix, detail: :steps }
  _ = builder.contents(goal, none)
  builder.steps
}

pub fn traced_with_operands(book: Book, mix: Mix, goal: Text) -> List<Step> {
  var builder = Builder { book, mix, detail: :operands }
  _ = builder.contents(goal, none)
  builder.steps
}

fn Builder.record(
  edit self,
  frame: Frame,
  place: Place,
  action: Action,
  take text: Text,
  inputs: [StepId?],
) -> Value {
  if @detail is :output { return Value { text } }

  key = frame.key(place)
  known = inputs.filter_map(input => input)
  @steps.push(Step { key, action, value: text, inputs: known, guard: frame.guard })
  Value { text, step: @steps.size - 1 }
}

fn Builder.record_overwrite(edit self, by: Value, lost: [StepId?]) {
  if by.step is some(step) { @steps[step].overwrites = lost.filter_map(each => each) }
}

fn Builder.record_operand(edit self, of: Value, operand: Value) {
  if @detail is :operands and of.step is some(step) {
    @steps[step].operands.push(
      if operand.step is some(id) { :made_by(id) } else { :constant(operand.text) }
    )
  }
}

fn Builder.contents(edit self, name: Text, reader: Site?) -> Text {
  proved require if reader is some(site) { @ledger.is_running(site.target) }
  claim if succeeds and reader is not none { @has_read(name, result) }

  if @book.folder.file(name) is some(source) { return source }

  @make(name, reader)
  if reader is none { @ledger.products[name].contents } else { @ledger.read_product(name) }
}

fn Builder.make(edit self, target: Text, reader: Site?) {
  // A recipe only runs when the ledger has just started its target, which it does at most once.
  claim before Builder.follow_recipe(_, chosen) {
    last Ledger.start(_, started) returned :started and started == chosen.target
  }

  // The names along a chain can't grow without bound.
  claim before Builder.follow_recipe(_, chosen) { chosen.target.size <= max_name_bytes }

  claim if succeeds { @ledger.products.has(target) }

  if target.size > max_name_bytes { fail BuildError { site: reader, problem: :long_name } }
  if not is_valid_name(target) { fail BuildError { site: reader, problem: :bad_name(target) } }
  book = @book
  matched = book.rule_for(target)
    else fail BuildError { site: reader, problem: :no_such_file(target) }

  match @ledger.start(target) {
    :already_built => {}
    :in_progress => fail BuildError { site: reader, problem: :cycle(@cycle_through(target)) }
    :started => {
      if @ledger.jobs.size > max_chain { fail BuildError { site: reader, problem: :endless_chain } }
      contents = @follow_recipe(matched)
      @ledger.finish(contents)
    }
  }
}

fn Builder.cycle_through(self, target: Text) -> List<Text> {
  start = @ledger.jobs.find_where(job => job.target == target) else panic("it's in progress")
  @ledger.jobs[start..].map(job => job.target) + [target]
}

fn Builder.follow_recipe(edit self, matched: Match) -> Text {
  proved require @ledger.is_running(matched.target)
  proved require @ledger.started.has(matched.target) and not @followed.has(matched.target)

  @followed = proof_only(@followed + [matched.target])
  variables = matched.variables().map(text => Value { text: "{text}\n" })
  var frame = Frame { target: matched.target, variables }
  @run_block(edit frame, matched.rule.body, none)

  finished = @record(frame, matched.rule.place, :finish, frame.output, frame.output_steps)
  if finished.step is some(step) { @finish_steps[matched.target] = step }
  finished.text
}

fn Builder.run_block(edit self, edit frame: Frame, block: [Statement], guard: StepId?) {
  proved require @ledger.is_running(frame.target)
  claim frame.target == old frame.target

  outer_count = frame.variables.size
  outer_guard = replace(edit frame.guard, guard)
  for statement in block { @run_statement(edit frame, statement) }
  frame.guard = outer_guard
  frame.variables.truncate(outer_count)
}

fn Builder.run_statement(edit self, edit frame: Frame, statement: Statement) {
  proved require @ledger.is_running(frame.target)
  claim frame.target == old frame.target

  match statement {
    :assign(place, variable, expression) => {
      value = @pass_on(frame, place, :assign, expression)
      if variable == frame.variables.size {
        frame.variables.push(value)
      } else {
        @record_overwrite(value, [frame.variables[variable].step])
        frame.variables[variable] = value
      }
    }
    :append(place, expression) => {
      value = @pass_on(frame, place, :append, expression)
      frame.output.add(value.text)
      frame.output_steps.push(value.step)
    }
    :write(place, expression) => {
      value = @pass_on(frame, place, :write, expression)
      @record_overwrite(value, frame.output_steps)
      frame.output_steps = [value.step]
      frame.output = value.text
    }
    :branch(place, condition, then, otherwise) => {
      value = @evaluate_or_force(frame, place, condition)
      holds = not value.text.is_empty()
      decision = @record(frame, place, :branch, if holds { "yes\n" } else { "no\n" }, [value.step])
      @record_operand(decision, value)
      @run_block(edit frame, if holds { then } else { otherwise }, decision.step)
    }
    :repeat(place, items, body) => @run_loop(edit frame, place, items, body)
  }
}

// Evaluates what a statement stores, and records the statement.
fn Builder.pass_on(
  edit self,
  frame: Frame,
  place: Place,
  action: Action,
  expression: Expression,
) -> Value {
  proved require @ledger.is_running(frame.target)

  Value { text, step } = @evaluate_or_force(frame, place, expression)
  @record(frame, place, action, text, [step])
}

fn Builder.run_loop(
  edit self,
  edit frame: Frame,
  place: Place,
  over: Expression,
  body: [Statement],
) {
  proved require @ledger.is_running(frame.target)
  claim frame.target == old frame.target

  items = @evaluate_or_force(frame, place, over)
  for round, line in lines.split(items.text) {
    frame.iterations.push(round)
    text = @forced(frame, place) else "{line}\n"
    item = @record(frame, place, :loop_item, text, [items.step])
    guard = item.step
    frame.variables.push(item)
    @run_block(edit frame, body, guard)
    _ = frame.variables.pop()
    _ = frame.iterations.pop()
  }
}

fn Builder.evaluate(edit self, frame: Frame, expression: Expression) -> Value {
  proved require @ledger.is_running(frame.target)

  // A `read` has no other way to get its value.
  claim if succeeds and expression is :contents(_, _) {
    any name: Text { @has_read(name, result.text) }
  }

  match expression {
    :literal(text) => Value { text }
    :variable(variable) => frame.variables[variable]
    :template(place, pieces) => @fill_in(frame, place, pieces)
    :clock(place) => @ask(frame, place, :clock, none)
    :user(place) => @ask(frame, place, :user, none)
    :environment_variable(place, name) => @ask(frame, place, :variable(name), none)
    :listing(place, name) => @list_folder(frame, place, name)
    :contents(place, name) => {
      operand = @evaluate_or_force(frame, place, name)
      @read_file(frame, place, operand)
    }
    :pipeline(source, stages) => {
      var value = @evaluate(frame, source)
      for stage in stages { value = @filter(frame, stage, value) }
      value
    }
  }
}

// Evaluates what an experiment may force.
fn Builder.evaluate_or_force(
  edit self,
  frame: Frame,
  place: Place,
  expression: Expression,
) -> Value {
  proved require @ledger.is_running(frame.target)

  value = @evaluate(frame, expression)
  Value { text: @forced(frame, place) else return value }
}

fn Builder.forced(self, frame: Frame, place: Place) -> Text? {
  if @book.forced.is_empty() { none } else { @book.forced.get(frame.key(place)) }
}

fn Builder.fill_in(edit self, frame: Frame, place: Place, pieces: [Expression]) -> Value {
  proved require @ledger.is_running(frame.target)

  var text = "", inputs = List<StepId?>(), operands = List<Value>()
  for piece in pieces {
    value = @evaluate(frame, piece)
    text.add(lines.inline_text(value.text))
    inputs.push(value.step)
    if @detail is :operands { operands.push(value) }
  }

  filled = @record(frame, place, :template, text + "\n", inputs)
  for operand in operands { @record_operand(filled, operand) }
  filled
}

fn Builder.list_folder(edit self, frame: Frame, place: Place, expression: Expression) -> Value {
  proved require @ledger.is_running(frame.target)

  operand = @evaluate_or_force(frame, place, expression)
  name: Text = lines.inline_text(operand.text)
  if not @book.folder.has_folder(name) {
    fail BuildError { site: frame.site(place), problem: :no_such_folder(name) }
  }

  listing = @ask(frame, place, :listing(name), operand.step)
  @record_operand(listing, operand)
  listing
}

fn Builder.ask(edit self, frame: Frame, place: Place, question: Question, input: StepId?) -> Value {
  lookup = Lookup { site: frame.site(place), question }
  sees_first = match @mix {
    :first => true
    :second => false
    :experiment(same, flipped) => same.has(question.circumstance()) != flipped.has(lookup)
  }

  _ = @lookups.add(lookup)
  both = @book.environments
  answer = (if sees_first { both.first } else { both.second }).answer(question, @book.folder)
  @record(frame, place, :lookup(question), answer, [input])
}

// Whether these are a source file's contents, or else what the ledger gave the running target.
spec fn Builder.has_read(self, name: Str, contents: Str) -> Bool {
  match @book.folder.file(name) {
    some(source) => source == contents
    none => @ledger.has_read(name, contents)
  }
}

fn Builder.read_file(edit self, frame: Frame, place: Place, operand: Value) -> Value {
  proved require @ledger.is_running(frame.target)
  claim if succeeds { @has_read(lines.inline_text(operand.text), result.text) }

  name: Text = lines.inline_text(operand.text)
  text = @contents(name, frame.site(place))
  contents = @record(frame, place, :read_file, text, [operand.step, @finish_steps.get(name)])
  @record_operand(contents, operand)
  contents
}

fn Builder.filter(edit self, frame: Frame, stage: Stage, input: Value) -> Value {
  proved require @ledger.is_running(frame.target)

  var arguments = List<Value>()
  for argument in stage.arguments { arguments.push(@evaluate(frame, argument)) }

  given = arguments.map(each => lines.inline_text(each.text))
  Scrubbed { text, mended } = @apply(stage, input.text, given)
  inputs = [input.step] + arguments.map(each => each.step)
  filtered = @record(frame, stage.place, :filter(stage.filter), text, inputs)
  @record_operand(filtered, input)
  for argument in arguments { @record_operand(filtered, argument) }
  if not mended.is_empty() {
    @has_mended = true
    if filtered.step is some(step) { @steps[step].mended = mended }
  }

  filtered
}

fn Builder.apply(edit self, stage: Stage, input: Str, given: [Str]) -> Scrubbed {
  book = @book
  scrub = book.scrubs.get(stage.place)
    else return Scrubbed { text: stage.filter.apply(input, given) }
  scrub.apply(
    edit @tallies.get_or_insert(stage.place, Tally()),
    input,
    scrub.search(given[0], given[1]),
  )
}
