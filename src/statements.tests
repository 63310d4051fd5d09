fn parse(text: Str) -> List<Statement> { parse_block(outline.parse(text), ["target"]) }

fn complaint(text: Str) -> Text {
  _ = parse(text) catch SyntaxError(e) { return "{e.place.line}: {e.message}" }
  "accepted"
}

test "a variable keeps its position when it's assigned again" {
  expect parse("a = target\nb = a\na = b")
    is [:assign(_, 1, :variable(0)), :assign(_, 2, :variable(1)), :assign(_, 1, :variable(2))]
}

test "blocks" {
  expect parse("if user\n  append user\nelse\n  write clock")
    is [:branch(_, :user(_), [:append(_, _)], [:write(_, _)])]
  expect parse("for a in target\n  append a")
    is [:repeat(_, :variable(0), [:append(_, :variable(1))])]
}

test "a variable ends with its block" {
  expect complaint("if user\n  a = user\nappend a") == "3: there's no variable named a here"
  expect complaint("for a in user\n  append a\nappend a") == "3: there's no variable named a here"
  expect complaint("a = a") == "1: there's no variable named a here"
}

test "mistakes" {
  expect complaint("echo user") == "1: expected append, write, if, else, for or NAME = VALUE"
  expect complaint("user = clock") == "1: user is a reserved word"
  expect complaint("$A = clock") == "1: a recipe can't assign to $A"
  expect complaint("for $A in clock\n  append user") == "1: expected a variable's name"
  expect complaint("= clock") == "1: expected a variable's name"
  expect complaint("append user user") == "1: expected the end of the line"
  expect complaint("append user\n  append user") == "2: this line is indented too far"
  expect complaint("if user") == "1: expected indented lines below this one"
  expect complaint("else\n  append user") == "1: this else has no if"
  expect complaint("if user\n a = user\nelse\n a = user\nelse\n a = user")
    == "5: this else has no if"
  expect complaint("for a of user\n  append a") == "1: expected for NAME in VALUE"
  expect complaint("a = user\nfor a in a\n  append a") == "2: a is already a variable"
}
