// The command: it reads one recipe file, builds it twice, and prints what it found.
import cli
import io
import system
import ./book { Book }
import ./build { Run }
import ./compare
import ./environment { Environments }
import ./explain
import ./expressions { SyntaxError }
import ./findings
import ./ignoring { Ignored }
import ./report

// Builds a recipe file's targets in two imaginary environments, and explains any difference.
// Exits with 0 if the outputs are identical, 1 if they differ, and 2 after an error.
data Options {
  file: cli.File,  // the recipes and their source files
  targets: List<Text>,  // what to build (default: the first rule that isn't a pattern)
  same: List<Text>,  // don't change this for the second build: clock, user, listing or a variable
  set: List<Text>,  // give a variable this value in both builds
  ignore: List<cli.AnyText>,  // leave rows that begin with this out of the diff and the causes
  show: Turn?,  // only run this build, and print the targets' contents
}

type Turn = first | second

Options is cli.Cli {
  file as "FILE",
  targets as "TARGET",
  same as "--same NAME",
  set as "--set NAME=VALUE",
  ignore as "--ignore PREFIX",
  show as "--show"
}

data Failure { message: Text }
data Outcome { text: Text, exit_code: u8 }

fn parse(text: Str) -> Book {
  book.parse(text) catch e {
    fail Failure {
      message: match e {
        SyntaxError(error) =>
          "line {error.place.line}, column {error.place.column}: {error.message}"
        TooDeep(_) => "blocks or values are nested more than {expressions.max_nesting} deep"
      },
    }
  }
}

// Applies --same, and then --set, which beats it.
fn adjust(edit environments: Environments, same: [Text], assignments: [Text]) {
  claim if succeeds { environments.varied().size <= environment.max_varied }

  for name in same {
    environments.make_same(match name {
      "clock" => :clock
      "user" => :user
      "listing" => :listing
      else => :variable(mentioned(environments, "--same", name))
    })
  }

  for assignment in assignments {
    (before, some(value)) = assignment.cut('=') else fail Failure {
      message: "--set takes NAME=VALUE, and {report.quoted(assignment)} has no =",
    }

    name = mentioned(environments, "--set", before)
    environments.first.set(name, value)
    environments.second.set(name, value)
  }

  count = environments.varied().size
  if count > environment.max_varied {
    fail Failure {
      message: "{count} variables differ between the builds, and at most {environment.max_varied} may",
    }
  }
}

fn mentioned(environments: Environments, option: Str, name: Text) -> Text {
  if not environments.mentioned.has(name) {
    fail Failure { message: "{option}: the file mentions no variable named {report.quoted(name)}" }
  }

  name
}

fn ignored_rows(prefixes: [cli.AnyText]) -> Ignored {
  if prefixes.any(prefix => prefix.text().is_empty()) {
    fail Failure { message: "--ignore: the prefix is empty, so it would match every row" }
  }

  Ignored { prefixes: prefixes.map(prefix => system.raw_name_bytes(prefix.text())) }
}

fn choose_goals(recipes: Book, targets: [Text]) -> List<Text> {
  if not targets.is_empty() { return copy targets }
  [recipes.default_target() else fail Failure { message: "name a target to build" }]
}

fn run_turn(recipes: Book, turn: Turn, goals: [Text]) -> Run {
  build.run(recipes, if turn is :first { :first } else { :second }, goals) catch e {
    fail Failure { message: "the {turn.name} build failed: {report.build_error(e)}" }
  }
}

fn build_twice(recipes: Book, goals: [Text], ignored: Ignored) -> Outcome {
  // The exit code, the order of the targets and each goal's part of the report are about the two
  // real builds, whatever is ignored.
  claim if succeeds {
    build.run(recipes, :first, goals) returns one
      and build.run(recipes, :second, goals) returns other
      and result.exit_code == (if one.outputs == other.outputs { 0 } else { 1 })
      and result.text.contains(report.build_order(one, other))
      and every at, goal in goals {
        goal_report(recipes, goal, one.outputs[at], other.outputs[at], ignored) returns part
          and result.text.contains(part)
      }
  }

  first = run_turn(recipes, :first, goals)
  second = run_turn(recipes, :second, goals)

  var text = report.environments(recipes.environments)
  text.add("\n" + report.build_order(first, second) + report.prefixes(ignored))
  for at, goal in goals {
    text.add("\n" + goal_report(recipes, goal, first.outputs[at], second.outputs[at], ignored))
  }

  Outcome { text, exit_code: exit_code(first.outputs, second.outputs) }
}

fn goal_report(recipes: Book, goal: Str, first: Str, second: Str, ignored: Ignored) -> Text {
  claim if succeeds { report.says_identical(result, goal) == (first == second) }
  claim if succeeds { report.says_differs(result, goal) == (first != second) }

  // Outputs that differ get a cause, and identical ones don't. This rests on the check below.
  claim if succeeds {
    result.starts_with(report.comparison(goal, first, second, ignored) + explain.cause_heading)
      == (first != second)
  }

  claim before explain.findings(_, found) { found.causes.is_empty() == (first == second) }

  applies = ignored.leaves_mismatch(first, second)
  found = findings.investigate(recipes, goal, if applies { ignored } else { Ignored {} }) catch e {
    fail Failure { message: "building {goal} by itself failed: {report.build_error(e)}" }
  }

  if found.causes.is_empty() != (first == second) {
    panic("there's a cause exactly when the outputs differ")
  }

  text = report.comparison(goal, first, second, ignored) + explain.findings(recipes, found)
  if applies or first == second { text } else { text + report.only_ignored_rows_differ }
}

fn exit_code(first: [Text], second: [Text]) -> u8 {
  require first.size == second.size
  claim result == if first == second { 0 } else { 1 }

  for at, output in first {
    if compare.outputs(output, second[at]) is :different(_) { return 1 }
  }

  0
}

fn answer(text: Str, options: Options) -> Outcome uses nothing {
  claim before build_twice(given, _, _) { given.environments.varied().size <= 6 }
  claim before run_turn(given, _, _) { given.environments.varied().size <= 6 }

  ignored = ignored_rows(options.ignore)
  var recipes = parse(text)
  adjust(edit recipes.environments, options.same, options.set)

  goals = choose_goals(recipes, options.targets)
  if options.show is some(turn) {
    return Outcome { text: run_turn(recipes, turn, goals).outputs.join(""), exit_code: 0 }
  }

  outcome = build_twice(recipes, goals, ignored)
  Outcome { ..outcome, text: report.printable(outcome.text) }
}

fn main() -> u8 {
  options = cli.read<Options>("twice") catch e { return cli.report(e) }
  text = io.read_text(options.file.path()) catch e { return io.report(2, "twice: {e}") }
  outcome = answer(text, options) catch e {
    return io.report(2, "twice: {system.unquoted_line(e.message)}")
  }

  io.with_stdout(add => add(outcome.text)) catch e { return io.report(2, "twice: {e}") }
  outcome.exit_code
}
