// The part of the recipe language that makes a value, such as `read "src/{stem}" | sort`.
import scan { Scanner }
import ./filters { Filter }

// Where an operation is written. No two operations share a place.
pub data Place { line: Int, column: Int }

pub data SyntaxError { place: Place, message: Text }

pub type Expression =
  | literal(Text)
  | template(Place, List<Expression>)
  | variable(Size)
  | clock(Place)
  | user(Place)
  | environment_variable(Place, name: Text)
  | listing(Place, Expression)
  | contents(Place, Expression)
  | pipeline(Expression, List<Stage>)

pub data Stage { place: Place, filter: Filter, arguments: List<Expression> }

// Where this is written, if it asks the environment something.
pub fn Expression.lookup_place(self) -> Place? {
  match self {
    :clock(place) | :user(place) | :environment_variable(place, _) | :listing(place, _) => place
    :literal(_) | :template(_, _) | :variable(_) | :contents(_, _) | :pipeline(_, _) => none
  }
}

// Visits this expression, and then all those inside it.
pub fn Expression.each_part(self, visit: fn(Expression)) {
  visit(self)
  match self {
    :literal(_) | :variable(_) | :clock(_) | :user(_) | :environment_variable(_, _) => {}
    :template(_, pieces) => for piece in pieces { piece.each_part(visit) }
    :listing(_, name) | :contents(_, name) => name.each_part(visit)
    :pipeline(source, stages) => {
      source.each_part(visit)
      for stage in stages {
        for argument in stage.arguments { argument.each_part(visit) }
      }
    }
  }
}

// The parsers and the interpreter recurse, and this keeps them within the stack.
pub const max_nesting = 32

pub const sources: List<Text> = ["clock", "user", "list", "read"]

const name_bytes = ascii_set_where(c => c is 'a'..='z' | 'A'..='Z' | '0'..='9' | '_')
const special_in_string = ascii_set(`"\{`)

// Reads one line of a recipe file.
pub type Reader { input: Scanner, line: Int }

pub fn Reader.new(text: Str, line: Int) -> Reader {
  Reader { input: scan.new(text, scan.Comments { line: "#" }), line }
}

// The place of the next token.
pub fn Reader.place(edit self) -> Place {
  _ = @input.skip_to_token()
  Place { line: @line, column: scan.position(@input.text, @input.offset()).column }
}

pub fn Reader.error(edit self, message: Str) -> SyntaxError {
  SyntaxError { place: @place(), message }
}

// Returns "" if something other than a word comes next.
pub fn Reader.word(edit self) -> Text { @input.eat_word(name_bytes) }

pub fn Reader.eat(edit self, punctuation: Str) -> Bool { @input.eat_token(punctuation) }

// Reads `$NAME` and returns the name, or none if no $ comes next.
pub fn Reader.environment_variable(edit self) -> Text? {
  place = @place()
  if not @eat("$") { return none }

  name: Text = @input.eat_while(name_bytes)
  if name.is_empty() or name[0].is_digit() or name != name.upper_ascii() {
    fail SyntaxError {
      place,
      message: "after $, write a name of capitals, digits and _ that doesn't begin with a digit",
    }
  }

  name
}

pub fn Reader.expect_end(edit self) {
  if @input.skip_to_token() is not none { fail @error("expected the end of the line") }
}

// `variables` has the names that are in scope. A variable is known by its position there.
pub fn Reader.expression(edit self, variables: [Text]) -> Expression {
  place = @place()
  source: Expression = if @input.eat_keyword("read", name_bytes) {
    :contents(place, @operand(variables))
  } else if @input.eat_keyword("list", name_bytes) {
    :listing(place, @operand(variables))
  } else {
    @operand(variables)
  }

  var stages = List<Stage>()
  while @eat("|") { stages.push(@stage(variables)) }
  if stages.is_empty() { source } else { :pipeline(source, stages) }
}

fn Reader.stage(edit self, variables: [Text]) -> Stage {
  place = @place()
  filter = Filter.from_name(@word()) else {
    names = Filter.all.map(each => each.name).join(", ")
    fail SyntaxError { place, message: "expected a filter: {names}" }
  }

  var arguments = List<Expression>()
  for _ in 0..filter.argument_count { arguments.push(@operand(variables)) }
  Stage { place, filter, arguments }
}

fn Reader.operand(edit self, variables: [Text]) -> Expression {
  max_depth max_nesting

  place = @place()
  if @eat("\"") { return @string(place, variables) }
  if @eat("(") { return @enclosed(")", variables) }
  if @environment_variable() is some(name) { return :environment_variable(place, name) }

  name = @word()
  match name {
    "" => fail @error("expected a string in quotes, a name or (")
    "clock" => :clock(place)
    "user" => :user(place)
    "read" | "list" => fail SyntaxError { place, message: "put ({name} ...) in parentheses here" }
    else => :variable(variables.find(name)
      else fail SyntaxError { place, message: "there's no variable named {name} here" })
  }
}

fn Reader.enclosed(edit self, closer: Str, variables: [Text]) -> Expression {
  inner = @expression(variables)
  if not @eat(closer) { fail @error("expected {closer}") }
  inner
}

// Reads the rest of a string whose opening quote is at `place`.
fn Reader.string(edit self, place: Place, variables: [Text]) -> Expression {
  var pieces = List<Expression>()
  loop {
    literal = Expression.literal("{@characters()}\n")
    if @input.eat("\"") {
      return if pieces.is_empty() { literal } else { :template(place, pieces + [literal]) }
    }

    if not @input.eat("\{") {
      fail SyntaxError { place, message: "this string never ends" }
    }

    pieces.push(literal)
    pieces.push(@enclosed("}", variables))
  }
}

// Reads inside a string, as far as a quote, a brace or the end of the line.
fn Reader.characters(edit self) -> Text {
  var text = ""
  loop {
    text.add(@input.eat_until_one_of(special_in_string))
    if not @input.eat(`\`) { return text }
    text.add(match @input.next() {
      some('n') => "\n"
      some('t') => "\t"
      some(c) if c is '"' | '\\' | '{' | '}' => "{c}"
      else => fail @error(`after a backslash, write n, t, a quote, a brace or a backslash`)
    })
  }
}

// Reads a plain string, or the word `unset`, which gives none.
pub fn Reader.string_or_unset(edit self) -> Text? {
  if @input.eat_keyword("unset", name_bytes) { none } else { @plain_string() }
}

// Reads a string with nothing inserted in it, such as a rule's name.
pub fn Reader.plain_string(edit self) -> Text {
  if not @eat("\"") { fail @error("expected a string in quotes") }
  text = @characters()
  if not @input.eat("\"") { fail @error("expected a closing quote") }
  text
}
