fn complaint(text: Str) -> Text {
  _ = parse(text) catch SyntaxError(e) { return "{e.place.line}: {e.message}" }
  "accepted"
}

fn rules(names: [Str]) -> Book {
  parse(names.map(name => "rule \"{name}\"\n  append target\n").join(""))
}

fn chosen(book: Book, target: Str) -> Text? {
  choice = try book.rule_for(target)
  "{choice.rule.name} {choice.variables().join(" ")}"
}

test "a file keeps every byte after its bar and one space" {
  book = parse("file \"a\"\n  |  one # two \n  |\n  |three\nfile \"empty\"")
  expect book.folder.file("a") == " one # two \n\nthree\n"
  expect book.folder.file("empty") == ""
}

test "the most specific rule wins" {
  book = rules(["%.o", "lib/%.o", "lib/x.o", "a%", "%b", "xy%yz"])
  expect chosen(book, "lib/x.o") == "lib/x.o lib/x.o"
  expect chosen(book, "lib/y.o") == "lib/%.o lib/y.o y"
  expect chosen(book, "src/y.o") == "%.o src/y.o src/y"
  expect chosen(book, "a-b") == "a% a-b -b"
  expect chosen(book, each(".o", "xyz", "xyyz", "other")) is none
}

test "the default target is the first that isn't a pattern" {
  expect rules(["%.o", "z", "a"]).default_target() == "z"
  expect rules(["%.o"]).default_target() is none
}

test "mistakes" {
  expect complaint("all: a b") == "1: expected file, rule or vary"
  expect complaint("vary locale") == "1: expected vary clock or vary user"
  expect complaint(`vary user "a"`) == "1: expected a string in quotes"
  expect complaint("file a") == "1: expected a string in quotes"
  expect complaint(`file "{user}"`) == "1: expected a closing quote"
  expect complaint(`file "../a"`) == `1: expected a name such as "a.txt" or "src/a.txt"`
  expect complaint("file \"a\"\n  text") == "2: each line of a file begins with |"
  expect complaint("file \"a\"\nrule \"a\"\n  append user") == `2: "a" is declared twice`
  expect complaint("rule \"%/%\"\n  append user") == "1: a pattern has only one %"
  expect complaint("rule \"a\"\n  append stem") == "2: there's no variable named stem here"
}
