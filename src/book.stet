// A whole recipe file: its source files, its rules and its two environments.
import ./environment { Environments, Question }
import ./expressions { Expression, Place, Reader, SyntaxError }
import ./folder { Folder, is_valid_name }
import ./outline { Entry }
import ./mending { Scrubs }
import ./statements { Statement }
import ./trace { Key }

pub data Rule { place: Place, name: Text, body: List<Statement> }

// An experiment changes a copy of the book, so the large parts that it never changes are shared.
pub type Book {
  pub readonly folder: Frozen<Folder>,
  pub readonly rules: Frozen<Rules>,
  lines: Frozen<List<Text>>,
  pub environments: Environments,
  // What a statement, a `read` or a `list` is given in every build, in place of its value or name.
  pub forced: Map<Key, Text> = Map(),
  // The rows that stay scrubbed in every build, whatever each `replace` is told to look for.
  pub scrubs: Scrubs = Map(),
}

pub type Rules {
  exact: Map<Text, Rule> = Map(),
  patterns: Map<Text, Rule> = Map(),
  // For a lookup's place, each `replace` whose first argument it's written in, innermost first.
  pub readonly replaces_around: Map<Place, List<Place>> = Map(),
  pub readonly has_replace: Bool = false,
}

// What's been read of a recipe file so far.
type Draft {
  folder: Folder = Folder(),
  rules: Rules = Rules {},
  environments: Environments = Environments {},
}

pub fn parse(text: Str) -> Book {
  var draft = Draft {}
  for entry in outline.parse(text) {
    var reader = entry.reader()
    place = reader.place()
    match reader.word() {
      "file" => draft.folder.add(draft.new_name(edit reader), file_contents(entry))
      "rule" => draft.add_rule(place, draft.new_name(edit reader), entry)
      "vary" => vary(edit draft.environments, edit reader, entry)
      else => fail entry.error("expected file, rule or vary")
    }
  }

  Book {
    folder: Frozen.of(draft.folder),
    rules: Frozen.of(draft.rules),
    lines: Frozen.of(text.lines().map(line => "{line}")),
    environments: draft.environments,
  }
}

// Reads the rest of a line that declares a file or a rule.
fn Draft.new_name(self, edit reader: Reader) -> Text {
  place = reader.place()
  name = reader.plain_string()
  reader.expect_end()

  if not is_valid_name(name) {
    fail SyntaxError { place, message: "expected a name such as \"a.txt\" or \"src/a.txt\"" }
  }

  if @folder.file(name) is not none or @rules.exact.has(name) or @rules.patterns.has(name) {
    fail SyntaxError { place, message: "\"{name}\" is declared twice" }
  }

  name
}

fn file_contents(entry: Entry) -> Text {
  var contents = ""
  for child in entry.children {
    child.expect_no_children()
    line = child.text.trim_start().strip_prefix("|")
      else fail child.error("each line of a file begins with |")
    contents.add("{line.trim_prefix(" ")}\n")
  }

  contents
}

// Reads the rest of a line such as `vary user "root" "nobody"`.
fn vary(edit environments: Environments, edit reader: Reader, entry: Entry) {
  if reader.environment_variable() is some(name) {
    _ = environments.mentioned.add(name)
    environments.first.set(name, reader.string_or_unset())
    environments.second.set(name, reader.string_or_unset())
  } else {
    match reader.word() {
      "clock" => {
        environments.first.clock = reader.plain_string()
        environments.second.clock = reader.plain_string()
      }
      "user" => {
        environments.first.user = reader.plain_string()
        environments.second.user = reader.plain_string()
      }
      else => fail entry.error("expected vary clock or vary user, or vary $NAME")
    }
  }

  reader.expect_end()
  entry.expect_no_children()
}

// A rule starts with the variables that `Match.variables` gives values to.
fn Draft.add_rule(edit self, place: Place, name: Text, entry: Entry) {
  body = match name.count("%") {
    0 => statements.body(entry, ["target"])
    1 => statements.body(entry, ["target", "stem"])
    else => fail entry.error("a pattern has only one %")
  }

  statements.each_expression(body, expression => @note(expression))
  edit known = if name.has('%') { @rules.patterns } else { @rules.exact }
  known[name] = Rule { place, name, body }
}

// Outer expressions have to be noted before those inside them.
fn Draft.note(edit self, expression: Expression) {
  if expression is :environment_variable(_, name) { _ = @environments.mentioned.add(name) }

  :pipeline(_, stages) = expression else return
  for stage in stages {
    if stage.filter is not :replace { continue }
    @rules.has_replace = true
    stage.arguments[0].each_part(inner => {
      if inner.lookup_place() is some(place) {
        @rules.replaces_around.get_or_insert(place, []).insert(0, stage.place)
      }
    })
  }
}

pub fn Book.line(self, number: Int) -> Str { @lines[number - 1] }

pub fn Book.default_target(self) -> Text? {
  for name, _ in @rules.exact { return name }
  none
}

// The rule that builds a target, with what its % stands for.
pub data Match { rule: read Rule, target: Text, stem: Text? }

pub fn Match.variables(self) -> List<Text> {
  if @stem is some(stem) { [@target, stem] } else { [@target] }
}

// An exact rule wins. Next is the pattern with the shortest stem, and then the one that's first.
pub fn Book.rule_for(self, target: Str) -> Match? {
  from self
  claim if result is some(found) { found.target == target }

  if @rules.exact.get(target) is some(rule) { return Match { rule, target, stem: none } }

  var best: Match? = none, best_size = Int.max_value()
  for pattern, rule in @rules.patterns {
    if stem_of(pattern, target) is some(stem) and stem.size < best_size {
      best = Match { rule, target, stem }
      best_size = stem.size
    }
  }

  best
}

fn stem_of(pattern: Str, target: Str) -> Str? {
  (prefix, suffix) = pattern.cut('%')
  stem = try (try target.strip_prefix(prefix)).strip_suffix(try suffix)
  if stem.is_empty() { none } else { stem }
}

// What the first and the second environment say to a question.
pub fn Book.answers(self, question: Question) -> (Text, Text) {
  // A variable's answers differ exactly when its values do, so an unset one isn't an empty one.
  claim if question is :variable(name) {
    (result.0 == result.1)
      == (@environments.first.variables.get(name) == @environments.second.variables.get(name))
  }

  (@environments.first.answer(question, @folder), @environments.second.answer(question, @folder))
}
