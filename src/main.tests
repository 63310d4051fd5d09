// These tests run the real main on a simulated machine, and so do those in reports/, which have the
// reports on each subject of blame.
import server/scenarios { CommandResult, run_command }

// Runs the command, on a machine whose only file is called recipes.
fn run_with(recipes: Str, arguments: Str) -> CommandResult {
  var result = CommandResult {}
  scenarios.run(main, autostart: false, files: [("recipes", recipes)], () => {
    result = run_command(arguments)
  })

  result
}

pub fn twice(recipes: Str, options: Str = "") -> CommandResult {
  run_with(recipes, "recipes {options}")
}

pub fn refusal(message: Str) -> CommandResult {
  CommandResult { exit_code: 2, stderr: "twice: {message}\n" }
}

// The head has the environments and the order of the builds. The body is the rest, from its first
// line that isn't blank.
pub data Report { exit_code: Int, head: Text, body: Text }

// Every report is checked through this, which expects no error, and an exit code that fits.
pub fn report_on(recipes: Str, options: Str = "") -> Report {
  CommandResult { exit_code, stdout, stderr } = twice(recipes, options)
  differs = stdout.lines().any(line => not line.starts_with(" ") and line.contains(" DIFFERS, "))
  expect stderr == "" and exit_code == if differs { 1 } else { 0 }

  rest = stdout.cut_text("\nThe second build made: ").1?.cut('\n').1 else panic("it has that line")
  expect rest.starts_with("\n") != options.contains("--ignore")
  Report { exit_code, head: stdout[..stdout.size - rest.size], body: rest.trim_prefix("\n") }
}

const greeting = """
  rule "greeting"
    append read "hello"
    append user
  rule "hello"
    append "Hello"
  """

test "an identical output exits with 0" with scenarios {
  head = """
             first build          second build
    clock    2024-02-29 09:00:00  2025-11-03 17:45:10
    user     alice                bob
    listing  as declared          reversed

    The first build made:  hello
    The second build made: hello

    """
  body = """
    hello is IDENTICAL (6 bytes)

    """
  expect report_on(greeting, "hello") == Report { exit_code: 0, head, body }
}

test "one differing output exits with 1" with scenarios {
  result = report_on(greeting, "greeting hello")
  expect result.exit_code == 1
  expect result.head.contains("The first build made:  hello, greeting\n")
  expect result.body.contains("greeting DIFFERS, from byte 7\n    Hello\n  - alice\n  + bob\n")
  expect result.body.ends_with("hello is IDENTICAL (6 bytes)\n")
}

const package_recipes: [u8] = embed "../examples/package.twice"
const package_report: [u8] = embed "../test/package.out"

test "a mismatch is traced to its cause, and erased differences are cleared" with scenarios {
  Report { head, body, .. } = report_on(package_recipes.utf8_lossy())
  expect "{head}\n{body}" == package_report.utf8_lossy()
}

test "a source file can be a target" with scenarios {
  result = report_on(`file "a"`, "a")
  expect result.head.ends_with("nothing\n") and result.body == "a is IDENTICAL (0 bytes)\n"
}

test "dependencies are found by reading, and a pattern's operation is explained once"
    with scenarios {
  recipes = """
    file "src/main.c"
      | include util.h
      | include base.h
      | main
    file "src/util.h"
      | include base.h
      | util
    file "src/base.h"
      | base
    rule "program"
      append read "main.c.i"
    rule "%.i"
      append "# \{stem} at \{clock}"
      for line in read "src/\{stem}"
        if line | after "include "
          append read "\{line | after "include "}.i"
        else
          append line
    """
  head = """
             first build          second build
    clock    2024-02-29 09:00:00  2025-11-03 17:45:10
    user     alice                bob
    listing  as declared          reversed

    The first build made:  base.h.i, util.h.i, main.c.i, program
    The second build made: base.h.i, util.h.i, main.c.i, program

    """
  body = """
    program DIFFERS, from byte 16
      - # main.c at 2024-02-29 09:00:00
      - # util.h at 2024-02-29 09:00:00
      - # base.h at 2024-02-29 09:00:00
      + # main.c at 2025-11-03 17:45:10
      + # util.h at 2025-11-03 17:45:10
      + # base.h at 2025-11-03 17:45:10
        base
        util
      - # base.h at 2024-02-29 09:00:00
      + # base.h at 2025-11-03 17:45:10
        base
        main

      CAUSE: `clock` at line 13, column 24, making main.c.i
        Traced back from the output:
          program, line 11: append read "main.c.i"
            "# main.c at 2024-02-29 09:00:00"  vs  "# main.c at 2025-11-03 17:45:10"
          main.c.i, line 13: append "# \{stem} at \{clock}"
            "# main.c at 2024-02-29 09:00:00"  vs  "# main.c at 2025-11-03 17:45:10"
        It saw "2024-02-29 09:00:00" in the first build, and "2025-11-03 17:45:10" in the second.
        This operation is also a cause in util.h.i, base.h.i.

    """
  expect report_on(recipes) == Report { exit_code: 1, head, body }
}

test "an exact rule beats a pattern, and the shortest stem wins" with scenarios {
  recipes = """
    rule "%.o"
      append "any \{stem}"
    rule "lib/%.o"
      append "lib \{stem}"
    rule "lib/x.o"
      append "exact \{target}"
    """
  expect twice(recipes, "lib/y.o lib/x.o z.o --show first")
    == CommandResult { stdout: "lib y\nexact lib/x.o\nany z\n" }
}

type BuiltIn = clock | user | listing

// Whether each one differs is known from its recipe alone.
table Goal   | body: Str                           | cause: BuiltIn? {
  constant   | `"IDENTICAL\nDIFFERS\n  CAUSE: "`   | none
  sorted     | `list "." | sort`                   | none
  hidden     | `read "named" | overwrite "By " ""` | none
  listed     | `list "."`                          | :listing
  named      | `"By {user}"`                       | :user
  blank_line | `clock | keep "2025" | overwrite "2" "" | after "2"` | :clock
}

type Goals = List<Goal> where 1 <= it.size <= 4

test "each goal gets its own word and causes" (goals: Goals, same: BuiltIn?) with scenarios {
  rules = Goal.all.map(goal => "rule \"{goal.name}\"\n  append {goal.body}\n").join("")
  option: Text = if same is some(circumstance) { " --same {circumstance.name}" } else { "" }

  var expected = List<Text>()
  for goal in goals {
    differs = goal.cause is not none and goal.cause != same
    expected.append(
      if differs { ["{goal.name} DIFFERS,", "CAUSE"] } else { ["{goal.name} is IDENTICAL"] }
    )
  }

  recipes = "file \"a\"\nfile \"b\"\n" + rules
  result = report_on(recipes, "{goals.map(goal => goal.name).join(" ")}{option}")
  var words = List<Text>()
  for line in result.body.lines() {
    if line.starts_with("  CAUSE: ") { words.push("CAUSE") }
    if Goal.from_name(line.cut(' ').0) is not none {
      words.push(line.cut_text(" (").0.cut_text(" from").0)
    }
  }

  expect words == expected
  expect result.exit_code == if expected.has("CAUSE") { 1 } else { 0 }
}

test "the report says when there were too many lookups to combine" with scenarios {
  count = each(10, 11)
  recipes = "rule \"out\"\n" + "  append user\n".repeat(count)
  body = report_on(recipes).body
  expect body.count("CAUSE") == count
  expect body.contains("weren't tried in every combination") == (count == 11)
}

test "the warning counts an operation once for each target" with scenarios {
  recipes = """
    rule "package"
      for n in "1\\n2\\n3\\n4\\n5\\n6\\n7\\n8\\n9\\n10\\n11"
        append read "\{n}.o"
    rule "%.o"
      append user
    """
  head = """
             first build          second build
    clock    2024-02-29 09:00:00  2025-11-03 17:45:10
    user     alice                bob
    listing  as declared          reversed

    The first build made:  1.o, 2.o, 3.o, 4.o, 5.o, 6.o, 7.o, 8.o, 9.o, 10.o, 11.o, package
    The second build made: 1.o, 2.o, 3.o, 4.o, 5.o, 6.o, 7.o, 8.o, 9.o, 10.o, 11.o, package

    """
  body = """
    package DIFFERS, from byte 1
      - alice
      - alice
      - alice
      - alice
      - alice
      - alice
      - alice
      - alice
      - alice
      - alice
      - alice
      + bob
      + bob
      + bob
      + bob
      + bob
      + bob
      + bob
      + bob
      + bob
      + bob
      + bob

      CAUSE: `user` at line 5, column 10, making 1.o
        Traced back from the output:
          package, line 3: append read "\{n}.o"
            "alice"  vs  "bob"
          1.o, line 5: append user
            "alice"  vs  "bob"
        It saw "alice" in the first build, and "bob" in the second.
        This operation is also a cause in 2.o, 3.o, 4.o, 5.o, 6.o, 7.o, 8.o, 9.o, 10.o, 11.o.

      More than 10 lookups of one kind matter, so they weren't tried in every combination.
      If some causes cancel each other, they may be harmless.

    """
  expect report_on(recipes) == Report { exit_code: 1, head, body }
}

test "--show prints one build's output" with scenarios {
  expect twice(greeting, "--show first") == CommandResult { stdout: "Hello\nalice\n" }
  expect twice(greeting, "--show second") == CommandResult { stdout: "Hello\nbob\n" }
}

test "vary chooses the values, and --same holds one still" with scenarios {
  recipes = """
    vary user "root" "nobody"
    vary clock "noon" "night"
    file "a"
    file "b"
    rule "out"
      append "\{user} \{clock} \{list "." | join ""}"
    """
  expect twice(recipes, "--show first").stdout == "root noon ab\n"
  expect twice(recipes, "--show second").stdout == "nobody night ba\n"
  expect twice(recipes, "--show second --same user").stdout == "root night ba\n"
  expect report_on(recipes, "--same clock --same user").exit_code == 1
  expect report_on(recipes, "--same clock --same user --same listing").exit_code == 0
}

test "the help describes --ignore" with scenarios {
  expect run_with("", "--help").stdout.contains("--ignore PREFIX   leave")
}

test "errors exit with 2" with scenarios {
  expect run_with("", "missing") == refusal(`"missing": no such file or folder`)
  expect twice("") == refusal("name a target to build")
  expect twice("rule \"a\"\n  append b")
    == refusal("line 2, column 10: there's no variable named b here")
  expect twice("rule \"a\"\n  append " + "(".repeat(99))
    == refusal("blocks or values are nested more than 32 deep")
  expect twice("rule \"a\"\n  append read target")
    == refusal("the first build failed: line 2, making a: a target needs itself: a -> a")
  expect twice("file \"alice\"\nrule \"a\"\n  append read user") == refusal(
    `the second build failed: line 3, making a: there's no file "bob", and no rule for it`
  )
}

test "a cycle is an error, which names just the targets on it" with scenarios {
  recipes = """
    rule "package"
      append read "a"
    rule "a"
      append read "b"
    rule "b"
      append read "a"
    """
  expect twice(recipes)
    == refusal(`the first build failed: line 6, making b: a target needs itself: a -> b -> a`)
}

test "a build that only fails in the second environment is an error" with scenarios {
  recipes = """
    file "home/alice"
      | hi
    rule "package"
      append read "home/\{user}"
    """
  expect twice(recipes) == refusal(
    `the second build failed: line 4, making package: there's no file "home/bob", and no rule for it`
  )
}
