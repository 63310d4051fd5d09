// A whole recipe file: its source files, its rules and its two environments.
import ./environment { Environments, Question }
import ./expressions { Expression, Place, Reader, SyntaxError }
import ./folder { Folder, is_valid_name }
import ./outline { Entry }
import ./mending { Scrubs }
import ./statements { Statement }
import ./trace { Key }

pub data Rule { place: Place, name: Text, body: List<Statement> }

pub type Book {
  pub readonly folder: Folder = Folder(),
  pub environments: Environments = Environments {},
  // Conditions, names and loops' items that are the same in every build, whatever the recipe says.
  pub choices: Map<Key, Text> = Map(),
  // For a lookup's place, each `replace` whose first argument it's written in, innermost first.
  pub readonly replaces_around: Map<Place, List<Place>> = Map(),
  pub readonly has_replace: Bool = false,
  // The rows that stay scrubbed in every build, whatever each `replace` is told to look for.
  pub scrubs: Scrubs = Map(),
  lines: List<Text>,
  exact_rules: Map<Text, Rule> = Map(),
  pattern_rules: Map<Text, Rule> = Map(),
}

pub fn parse(text: Str) -> Book {
  var book = Book { lines: text.lines().map(line => "{line}") }
  for entry in outline.parse(text) {
    var reader = entry.reader()
    place = reader.place()
    match reader.word() {
      "file" => book.folder.add(book.new_name(edit reader), file_contents(entry))
      "rule" => book.add_rule(place, book.new_name(edit reader), entry)
      "vary" => vary(edit book.environments, edit reader, entry)
      else => fail entry.error("expected file, rule or vary")
    }
  }

  book
}

// Reads the rest of a line that declares a file or a rule.
fn Book.new_name(self, edit reader: Reader) -> Text {
  place = reader.place()
  name = reader.plain_string()
  reader.expect_end()

  if not is_valid_name(name) {
    fail SyntaxError { place, message: "expected a name such as \"a.txt\" or \"src/a.txt\"" }
  }

  if @folder.file(name) is not none or @exact_rules.has(name) or @pattern_rules.has(name) {
    fail SyntaxError { place, message: "\"{name}\" is declared twice" }
  }

  name
}

fn file_contents(entry: Entry) -> Text {
  var contents = ""
  for child in entry.children {
    child.expect_no_children()
    line = child.text.trim_start().strip_prefix("|")
      else fail child.error("each line of a file begins with |")
    contents.add("{line.trim_prefix(" ")}\n")
  }

  contents
}

// Reads the rest of a line such as `vary user "root" "nobody"`.
fn vary(edit environments: Environments, edit reader: Reader, entry: Entry) {
  if reader.environment_variable() is some(name) {
    _ = environments.mentioned.add(name)
    environments.first.set(name, reader.string_or_unset())
    environments.second.set(name, reader.string_or_unset())
  } else {
    match reader.word() {
      "clock" => {
        environments.first.clock = reader.plain_string()
        environments.second.clock = reader.plain_string()
      }
      "user" => {
        environments.first.user = reader.plain_string()
        environments.second.user = reader.plain_string()
      }
      else => fail entry.error("expected vary clock or vary user, or vary $NAME")
    }
  }

  reader.expect_end()
  entry.expect_no_children()
}

// A rule starts with the variables that `Choice.variables` gives values to.
fn Book.add_rule(edit self, place: Place, name: Text, entry: Entry) {
  body = match name.count("%") {
    0 => statements.body(entry, ["target"])
    1 => statements.body(entry, ["target", "stem"])
    else => fail entry.error("a pattern has only one %")
  }

  statements.each_expression(body, expression => @note(expression))
  edit rules = if name.has('%') { @pattern_rules } else { @exact_rules }
  rules[name] = Rule { place, name, body }
}

// Outer expressions have to be noted before those inside them.
fn Book.note(edit self, expression: Expression) {
  if expression is :environment_variable(_, name) { _ = @environments.mentioned.add(name) }

  :pipeline(_, stages) = expression else return
  for stage in stages {
    if stage.filter is not :replace { continue }
    @has_replace = true
    stage.arguments[0].each_part(inner => {
      if inner.lookup_place() is some(place) {
        @replaces_around.get_or_insert(place, []).insert(0, stage.place)
      }
    })
  }
}

pub fn Book.line(self, number: Int) -> Str { @lines[number - 1] }

pub fn Book.default_target(self) -> Text? {
  for name, _ in @exact_rules { return name }
  none
}

// The rule that builds a target, with what its % stands for.
pub data Choice { rule: read Rule, target: Text, stem: Text? }

pub fn Choice.variables(self) -> List<Text> {
  if @stem is some(stem) { [@target, stem] } else { [@target] }
}

// An exact rule wins. Next is the pattern with the shortest stem, and then the one that's first.
pub fn Book.rule_for(self, target: Str) -> Choice? {
  from self
  claim if result is some(choice) { choice.target == target }

  if @exact_rules.get(target) is some(rule) { return Choice { rule, target, stem: none } }

  var best: Choice? = none, best_size = Int.max_value()
  for pattern, rule in @pattern_rules {
    if stem_of(pattern, target) is some(stem) and stem.size < best_size {
      best = Choice { rule, target, stem }
      best_size = stem.size
    }
  }

  best
}

fn stem_of(pattern: Str, target: Str) -> Str? {
  (prefix, suffix) = pattern.cut('%')
  stem = try (try target.strip_prefix(prefix)).strip_suffix(try suffix)
  if stem.is_empty() { none } else { stem }
}

// What the first and the second environment say to a question.
pub fn Book.answers(self, question: Question) -> (Text, Text) {
  // A variable's answers differ exactly when its values do, so an unset one isn't an empty one.
  claim if question is :variable(name) {
    (result.0 == result.1)
      == (@environments.first.variables.get(name) == @environments.second.variables.get(name))
  }

  (@environments.first.answer(question, @folder), @environments.second.answer(question, @folder))
}
