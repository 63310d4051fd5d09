// The body of a rule.
import ./expressions { Expression, Place, Reader, SyntaxError }
import ./outline { Entry }

pub type Statement =
  | assign(Place, variable: Size, Expression)
  | append(Place, Expression)
  | write(Place, Expression)
  | branch(Place, condition: Expression, then: List<Statement>, otherwise: List<Statement>)
  | repeat(Place, items: Expression, body: List<Statement>)

// Visits every expression in a block, however deep it is.
pub fn each_expression(block: [Statement], visit: fn(Expression)) {
  for statement in block {
    match statement {
      :assign(_, _, value) | :append(_, value) | :write(_, value) => value.each_part(visit)
      :branch(_, condition, then, otherwise) => {
        condition.each_part(visit)
        each_expression(then, visit)
        each_expression(otherwise, visit)
      }
      :repeat(_, items, inner) => {
        items.each_part(visit)
        each_expression(inner, visit)
      }
    }
  }
}

const keywords: List<Text> = ["append", "write", "if", "else", "for", "in", "target", "stem"]

// `outer` has the variables of the enclosing blocks. They form a stack, here and in the
// interpreter: a new variable or a loop's item goes on top, and lasts until its block ends.
pub fn parse_block(entries: [Entry], outer: [Text]) -> List<Statement> {
  var variables = copy outer, block = List<Statement>()
  for entry in entries {
    var reader = entry.reader()
    place = reader.place()
    word = reader.word()
    match word {
      "append" => block.push(:append(place, reader.expression(variables)))
      "write" => block.push(:write(place, reader.expression(variables)))
      "if" => block.push(:branch(place, reader.expression(variables), body(entry, variables), []))
      "else" => attach_else(edit block, entry, variables)
      "for" => block.push(parse_loop(edit reader, place, entry, variables))
      else => block.push(parse_assignment(edit reader, place, word, edit variables))
    }

    reader.expect_end()
    if word is not ("if" | "else" | "for") { entry.expect_no_children() }
  }

  block
}

pub fn body(entry: Entry, variables: [Text]) -> List<Statement> {
  if entry.children.is_empty() { fail entry.error("expected indented lines below this one") }
  parse_block(entry.children, variables)
}

fn attach_else(edit block: List<Statement>, entry: Entry, variables: [Text]) {
  match block.pop() {
    some(:branch(place, condition, then, [])) =>
      block.push(:branch(place, condition, then, body(entry, variables)))
    else => fail entry.error("this else has no if")
  }
}

fn parse_loop(edit reader: Reader, place: Place, entry: Entry, variables: [Text]) -> Statement {
  name = reader.word()
  check_variable_name(name, place)
  if variables.has(name) {
    fail SyntaxError { place, message: "{name} is already a variable" }
  }

  if reader.word() != "in" {
    fail SyntaxError { place, message: "expected for NAME in VALUE" }
  }

  :repeat(place, reader.expression(variables), body(entry, variables + [name]))
}

fn parse_assignment(
  edit reader: Reader,
  place: Place,
  name: Text,
  edit variables: List<Text>,
) -> Statement {
  if name.is_empty() and reader.environment_variable() is some(outer) and reader.eat("=") {
    fail SyntaxError { place, message: "a recipe can't assign to ${outer}" }
  }

  if not reader.eat("=") {
    fail SyntaxError { place, message: "expected append, write, if, else, for or NAME = VALUE" }
  }

  check_variable_name(name, place)
  value = reader.expression(variables)
  variable = variables.find(name) else variables.size
  if variable == variables.size { variables.push(name) }
  :assign(place, variable, value)
}

fn check_variable_name(name: Text, place: Place) {
  if name.is_empty() {
    fail SyntaxError { place, message: "expected a variable's name" }
  }

  if keywords.has(name) or expressions.sources.has(name) {
    fail SyntaxError { place, message: "{name} is a reserved word" }
  }
}
