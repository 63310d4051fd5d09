const sources = """
  file "src/b"
    | include c
    | bee
  file "src/a"
    | include b
    | include c
  file "src/c"
    | sea

  """

fn build_first(recipes: Str, goals: List<Text> = ["out"]) -> Run {
  run(book.parse(sources + recipes), :first, goals)
}

// The output of a rule with these lines.
fn output(body: [Str]) -> Text {
  build_first("rule \"out\"\n  " + body.join("\n  ")).outputs[0]
}

test "append adds lines, and write replaces them" {
  expect output([`append "a"`, `append ""`, `append read "src/c" | upper`]) == "a\n\nSEA\n"
  expect output([`append "a"`, `write "b"`, `append target`]) == "b\nout\n"
}

test "a value goes into a string without its last newline" {
  expect output([`append "<{read "src/b"}>{"x" | drop "x"}"`]) == "<include c\nbee>\n"
}

test "branches and loops can change an outer variable" {
  body: List<Str> = [
    `all = "."`,
    `for name in list "src"`,
    `  if name | equals "a"`,
    `    loud = name | upper`,
    `    all = "{all}{loud}"`,
    `  else`,
    `    all = "{all}{name}"`,
    `end = "!"`,
    `write "{all}{end}"`,
  ]
  expect output(body) == ".bAc!\n"
}

test "recipes see the environment that they're given" {
  recipes = book.parse(sources + "rule \"out\"\n  append \"\{user} \{clock} \{list \"src\"}\"")
  expect run(recipes, :first, ["out"]).outputs == ["alice 2024-02-29 09:00:00 b\na\nc\n"]
  expect run(recipes, :second, ["out"]).outputs == ["bob 2025-11-03 17:45:10 c\na\nb\n"]
}

test "an experiment can hold one lookup, in one target" {
  recipes = book.parse("rule \"%\"\n  append \"\{user} \{user}\"")
  lookups = run(recipes, :first, ["a", "b"]).lookups.keys()
  expect lookups.size == 4
  expect run(recipes, :experiment([], Set.of([lookups[3]])), ["a", "b"]).outputs
    == ["bob bob\n", "bob alice\n"]
}

const includes = """
  rule "%.full"
    for line in read "src/\{stem}"
      if line | after "include "
        append read "\{line | after "include "}.full"
      else
        append line
  rule "unused"
    append read "missing"
  """

test "discovered dependencies are built on demand, once each, before their readers" {
  expect build_first(includes, ["a.full", "c.full", "a.full", "src/c"]) == Run {
    outputs: ["sea\nbee\nsea\n", "sea\n", "sea\nbee\nsea\n", "sea\n"],
    built: ["c.full", "b.full", "a.full"],
    lookups: Set(),
  }
}

test "a target that's read 2^60 ways is still built once" {
  recipes = """
    rule "%x"
      append "\{read stem}\{read stem}" | checksum
    file "base"
    """
  expect build_first(recipes, ["base" + "x".repeat(60)]).built.size == 60
}

test "what can't be built is reported with its reader" {
  expect build_first(includes, ["unused"]) fails BuildError {
    site: some(Site { target: "unused", .. }),
    problem: :no_such_file("missing"),
  }

  expect build_first("", ["out"]) fails BuildError { site: none, problem: :no_such_file("out") }
  expect output([`append list "lib"`]) fails BuildError { problem: :no_such_folder("lib"), .. }
  expect output([`append read "./out"`]) fails BuildError { problem: :bad_name("./out"), .. }
}

test "a cycle is named" {
  recipes = "rule \"out\"\n append read \"a\"\nrule \"a\"\n append read \"b\"\nrule \"b\"\n"
  expect build_first(recipes + " append read \"a\"") fails BuildError {
    problem: :cycle(["a", "b", "a"]),
    ..,
  }
}

test "a chain can have 200 targets, and no more" {
  recipes = "file \"base\"\nrule \"%x\"\n  append read stem"
  expect build_first(recipes, ["base" + "x".repeat(200)]).built.size == 200
  expect build_first(recipes, ["base" + "x".repeat(201)]) fails BuildError {
    problem: :endless_chain,
    ..,
  }
}

test "an endless chain is an error even if its names keep doubling" {
  recipes = "rule \"%.o\"\n  append read \"\{stem}/\{target}\""
  expect build_first(recipes, ["a.o"]) fails BuildError { site: some(_), problem: :long_name }
}

test "a target's name can have 4,096 bytes, and no more" {
  recipes = "rule \"%\"\n  append \"made\""
  expect build_first(recipes, ["x".repeat(4096)]).outputs == ["made\n"]
  expect build_first(recipes, ["x".repeat(4097)]) fails BuildError { problem: :long_name, .. }
}

test "a trace links each step to its inputs, its guard and what it overwrote" {
  recipes = book.parse("""
    rule "out"
      append clock
      for name in read "who"
        write name | upper
    rule "who"
      append user
    """)
  steps = traced(recipes, :first, "out")
  expect steps.map(step => (step.action, step.inputs)) == [
    (:lookup(:clock), []),
    (:append, [0]),
    (:lookup(:user), []),
    (:append, [2]),
    (:finish, [3]),
    (:read_file, [4]),
    (:loop_item, [5]),
    (:filter(:upper), [6]),
    (:write, [7]),
    (:finish, [8]),
  ]
  expect steps[8].guard == 6 and steps[8].overwrites == [1] and steps[8].key.iterations == [0]
  expect steps[9].guard is none and steps[9].value == "ALICE\n"
}
