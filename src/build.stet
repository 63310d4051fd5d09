// Runs recipes. A recipe finds its dependencies as it goes: `read` pauses it, and builds the
// target that it names.
import ./book { Book, Choice }
import ./environment { Question }
import ./expressions { Expression, Place, Stage }
import ./folder { is_valid_name }
import ./ledger { Ledger }
import ./lines
import ./statements { Statement }

// A pattern rule can ask for new names forever, which isn't a cycle. This ends such a chain before
// the stack does.
pub const max_chain = 200

pub type Problem =
  | bad_name(Text)
  | no_such_file(Text)
  | no_such_folder(Text)
  | cycle(List<Text>)
  | endless_chain

// An operation, as it was run for one target.
pub data Site { target: Text, place: Place }

// There's no site if the problem is with a target that the user asked for.
pub data BuildError { site: Site?, problem: Problem }

// A question that an operation put to the environment. Asking it again in a loop is the same
// lookup.
pub data Lookup { site: Site, question: Question }

// Which environment answers. In an experiment, the first answers the lookups that are held, and the
// second answers the rest.
pub type Mix = first | second | experiment(held: Set<Lookup>)

pub data Run {
  outputs: List<Text>,  // the contents of each goal
  built: List<Text>,    // the targets, in the order in which they were finished
  lookups: Set<Lookup>,
}

type Builder {
  book: read Book,
  mix: read Mix,
  ledger: Ledger = Ledger(),
  lookups: Set<Lookup> = Set(),
}

// The state of one recipe as it runs.
type Frame { target: Text, variables: List<Text>, output: Text = "" }

fn Frame.site(self, place: Place) -> Site { Site { target: @target, place } }

pub fn run(book: Book, mix: Mix, goals: [Text]) -> Run {
  var builder = Builder { book, mix }, outputs = List<Text>()
  for goal in goals { outputs.push(builder.contents(goal, none)) }
  Run { outputs, built: builder.ledger.products.keys(), lookups: builder.lookups }
}

fn Builder.contents(edit self, name: Text, reader: Site?) -> Text {
  if @book.folder.file(name) is some(source) { return source }

  @make(name, reader)
  if reader is none { @ledger.products[name].contents } else { @ledger.read_product(name) }
}

fn Builder.make(edit self, target: Text, reader: Site?) {
  if not is_valid_name(target) { fail BuildError { site: reader, problem: :bad_name(target) } }
  book = @book
  choice = book.rule_for(target)
    else fail BuildError { site: reader, problem: :no_such_file(target) }

  match @ledger.start(target) {
    :already_built => {}
    :in_progress => fail BuildError { site: reader, problem: :cycle(@cycle_through(target)) }
    :started => {
      if @ledger.jobs.size > max_chain { fail BuildError { site: reader, problem: :endless_chain } }
      contents = @follow_recipe(choice)
      @ledger.finish(contents)
    }
  }
}

fn Builder.cycle_through(self, target: Text) -> List<Text> {
  start = @ledger.jobs.find_where(job => job.target == target) else panic("it's in progress")
  @ledger.jobs[start..].map(job => job.target) + [target]
}

fn Builder.follow_recipe(edit self, choice: Choice) -> Text {
  var frame = Frame { target: choice.target, variables: choice.variables().map(text => "{text}\n") }
  @run_block(edit frame, choice.rule.body)
  frame.output
}

fn Builder.run_block(edit self, edit frame: Frame, block: [Statement]) {
  outer_count = frame.variables.size
  for statement in block { @run_statement(edit frame, statement) }
  frame.variables.truncate(outer_count)
}

fn Builder.run_statement(edit self, edit frame: Frame, statement: Statement) {
  match statement {
    :assign(_, variable, expression) => {
      value = @evaluate(frame, expression)
      if variable == frame.variables.size {
        frame.variables.push(value)
      } else {
        frame.variables[variable] = value
      }
    }
    :append(_, expression) => frame.output.add(@evaluate(frame, expression))
    :write(_, expression) => frame.output = @evaluate(frame, expression)
    :branch(_, condition, then, otherwise) => {
      holds = not @evaluate(frame, condition).is_empty()
      @run_block(edit frame, if holds { then } else { otherwise })
    }
    :repeat(_, expression, body) => {
      items = @evaluate(frame, expression)
      for item in lines.split(items) {
        frame.variables.push("{item}\n")
        @run_block(edit frame, body)
        _ = frame.variables.pop()
      }
    }
  }
}

fn Builder.evaluate(edit self, frame: Frame, expression: Expression) -> Text {
  match expression {
    :literal(text) => text
    :variable(variable) => frame.variables[variable]
    :template(_, pieces) => @fill_in(frame, pieces)
    :clock(place) => @ask(frame, place, :clock)
    :user(place) => @ask(frame, place, :user)
    :listing(place, name) => @list_folder(frame, place, name)
    :contents(place, name) => @read_file(frame, place, name)
    :pipeline(source, stages) => {
      var value = @evaluate(frame, source)
      for stage in stages { value = @filter(frame, stage, value) }
      value
    }
  }
}

fn Builder.fill_in(edit self, frame: Frame, pieces: [Expression]) -> Text {
  var text = ""
  for piece in pieces { text.add(lines.inline_text(@evaluate(frame, piece))) }
  text + "\n"
}

fn Builder.list_folder(edit self, frame: Frame, place: Place, expression: Expression) -> Text {
  name: Text = lines.inline_text(@evaluate(frame, expression))
  if not @book.folder.has_folder(name) {
    fail BuildError { site: frame.site(place), problem: :no_such_folder(name) }
  }

  @ask(frame, place, :listing(name))
}

fn Builder.ask(edit self, frame: Frame, place: Place, question: Question) -> Text {
  lookup = Lookup { site: frame.site(place), question }
  sees_first = match @mix {
    :first => true
    :second => false
    :experiment(held) => held.has(lookup)
  }

  _ = @lookups.add(lookup)
  both = @book.environments
  (if sees_first { both.first } else { both.second }).answer(question, @book.folder)
}

fn Builder.read_file(edit self, frame: Frame, place: Place, expression: Expression) -> Text {
  name: Text = lines.inline_text(@evaluate(frame, expression))
  @contents(name, frame.site(place))
}

fn Builder.filter(edit self, frame: Frame, stage: Stage, input: Text) -> Text {
  var arguments = List<Text>()
  for argument in stage.arguments { arguments.push(@evaluate(frame, argument)) }
  stage.filter.apply(input, arguments.map(argument => lines.inline_text(argument)))
}
