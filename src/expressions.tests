fn parse(text: Str) -> Expression {
  var reader = Reader(text, 1)
  parsed = reader.expression(["a", "b"])
  reader.expect_end()
  parsed
}

fn at(column: Int) -> Place { Place { line: 1, column } }

fn complaint(text: Str) -> Text {
  _ = parse(text) catch SyntaxError(e) { return "{e.place.column}: {e.message}" }
  "accepted"
}

test "strings" {
  expect parse(`"# a\n\t\"\\\{\}" # comment`) == :literal("# a\n\t\"\\\{}\n")
  expect parse(`"<{b}>"`) == :template(at(1), [:literal("<\n"), :variable(1), :literal(">\n")])
  expect parse(`"{"x"}"`) == :template(at(1), [:literal("\n"), :literal("x\n"), :literal("\n")])
}

test "a filter applies to all that's before it" {
  sort = Stage { place: at(10), filter: :sort, arguments: [] }
  replace = Stage { place: at(17), filter: :replace, arguments: [:user(at(25)), :clock(at(30))] }
  expect parse("list a | sort | replace user clock")
    == :pipeline(:listing(at(1), :variable(0)), [sort, replace])
  expect parse("read (a |sort)") == :contents(at(1), :pipeline(:variable(0), [sort]))
}

test "environment variables" {
  expect parse(`$_A1`) == :environment_variable(at(1), "_A1")
  expect parse(`"$A${$B}"`)
    == :template(at(1), [:literal("$A$\n"), :environment_variable(at(6), "B"), :literal("\n")])
  expect complaint(each("$", "$ A", "$1A", "$a", "$Ab", "$É"))
    .starts_with("1: after $, write a name")
}

test "mistakes are reported with their column" {
  expect complaint(`a | keep`) == "9: expected a string in quotes, a name or ("
  expect complaint(`a | keep read b`) == "10: put (read ...) in parentheses here"
  expect complaint(`a | srot`).starts_with("5: expected a filter: sort, reverse, ")
  expect complaint(`"é" c`) == "5: expected the end of the line"
  expect complaint(`reader`) == "1: there's no variable named reader here"
  expect complaint(` "abc`) == "2: this string never ends"
  expect complaint(`"{a"`) == "4: expected }"
  expect complaint(`(a`) == "3: expected )"
  expect complaint(`"\q"`).starts_with("4: after a backslash")
}

test "deep nesting is refused" {
  expect parse("(".repeat(31) + "a" + ")".repeat(31)) == :variable(0)
  expect parse("(".repeat(100_000)) fails TooDeep {}
}
