fn complaint(text: Str) -> Text {
  _ = parse(text) catch SyntaxError(e) { return "{e.place.line}: {e.message}" }
  "accepted"
}

fn rules(names: [Str]) -> Book {
  parse(names.map(name => "rule \"{name}\"\n  append target\n").join(""))
}

fn chosen(book: Book, target: Str) -> Text? {
  found = try book.rule_for(target)
  "{found.rule.name} {found.variables().join(" ")}"
}

test "a file keeps every byte after its bar and one space" {
  book = parse("file \"a\"\n  |  one # two \n  |\n  |three\nfile \"empty\"")
  expect book.folder.file("a") == " one # two \n\nthree\n"
  expect book.folder.file("empty") == ""
}

test "the most specific rule wins" {
  book = rules(["%.o", "lib/%.o", "lib/x.o", "a%", "%b", "xy%yz"])
  expect chosen(book, "lib/x.o") == "lib/x.o lib/x.o"
  expect chosen(book, "lib/y.o") == "lib/%.o lib/y.o y"
  expect chosen(book, "src/y.o") == "%.o src/y.o src/y"
  expect chosen(book, "a-b") == "a% a-b -b"
  expect chosen(book, each(".o", "xyz", "xyyz", "other")) is none
}

test "the default target is the first that isn't a pattern" {
  expect rules(["%.o", "z", "a"]).default_target() == "z"
  expect rules(["%.o"]).default_target() is none
}

test "the later vary wins, and an unset variable differs from an empty one" {
  book = parse("""
    vary $A "one" "other"
    vary $A unset ""
    vary $B "unset" "unset"
    rule "out"
      append $C
    """)
  expect book.answers(:variable("A")) == ("", "\n")
  expect book.answers(:variable("B")) == ("unset\n", "unset\n")
  expect book.answers(:variable("C")) == ("", "")
  expect book.environments.varied() == ["A"]
}

test "a variable is mentioned wherever it's a value, and not where it's text" {
  book = parse(
    [
      `vary $A "$NO" unset # $NO`,
      `file "$NO"`,
      `  | {$NO}`,
      `rule "%.never"`,
      `  x = read "$NO \{$NO\} {$B}"`,
      `  if list $C`,
      `    append $D | replace $E ($F | join $G)`,
      `  else`,
      `    for y in $H`,
      `      write $I`,
    ].join("\n")
  )
  expect book.environments.mentioned.keys().join("") == "ABCDEFGHI"
}

test "mistakes" {
  expect complaint("all: a b") == "1: expected file, rule or vary"
  expect complaint("vary locale") == "1: expected vary clock or vary user, or vary $NAME"
  expect complaint(`vary user "a"`) == "1: expected a string in quotes"
  expect complaint(each(`vary $A "a"`, `vary $A "a" unsets`, `vary user unset "a"`))
    == "1: expected a string in quotes"
  expect complaint(`vary $A unset unset unset`) == "1: expected the end of the line"
  expect complaint("file a") == "1: expected a string in quotes"
  expect complaint(`file "{user}"`) == "1: expected a closing quote"
  expect complaint(`file "../a"`) == `1: expected a name such as "a.txt" or "src/a.txt"`
  expect complaint("file \"a\"\n  text") == "2: each line of a file begins with |"
  expect complaint("file \"a\"\nrule \"a\"\n  append user") == `2: "a" is declared twice`
  expect complaint("rule \"%/%\"\n  append user") == "1: a pattern has only one %"
  expect complaint("rule \"a\"\n  append stem") == "2: there's no variable named stem here"
}
