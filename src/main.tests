// These tests run the real main on a simulated machine.
import server/scenarios { CommandResult, run_command, write_file }

fn with_recipes(recipes: Str, scene: fn()) {
  scenarios.run(main, autostart: false, files: [("recipes", recipes)], scene)
}

const greeting = """
  rule "greeting"
    append read "hello"
    append user
  rule "hello"
    append "Hello"
  """

test "an identical output exits with 0" with scenarios {
  expected = """
             first build          second build
    clock    2024-02-29 09:00:00  2025-11-03 17:45:10
    user     alice                bob
    listing  as declared          reversed

    The first build made:  hello
    The second build made: hello

    hello is IDENTICAL (6 bytes)

    """
  with_recipes(greeting, () => {
    expect run_command("recipes hello") == CommandResult { stdout: expected }
  })
}

test "one differing output exits with 1" with scenarios {
  with_recipes(greeting, () => {
    result = run_command("recipes greeting hello")
    expect result.exit_code == 1
    expect result.stdout.contains("The first build made:  hello, greeting\n")
    expect result.stdout.contains("greeting DIFFERS, from byte 7\n    Hello\n  - alice\n  + bob\n")
    expect result.stdout.ends_with("hello is IDENTICAL (6 bytes)\n")
  })
}

const package_recipes: [u8] = embed "../examples/package.twice"
const package_report: [u8] = embed "../test/package.out"

test "a mismatch is traced to its cause, and erased differences are cleared" with scenarios {
  with_recipes(package_recipes.utf8_lossy(), () => {
    expect run_command("recipes")
      == CommandResult { exit_code: 1, stdout: package_report.utf8_lossy() }
  })
}

test "a source file can be a target" with scenarios {
  with_recipes("file \"a\"", () => {
    result = run_command("recipes a")
    expect result.exit_code == 0
      and result.stdout.ends_with("nothing\n\na is IDENTICAL (0 bytes)\n")
  })
}

test "the report says when there were too many lookups to combine" with scenarios {
  count = each(10, 11)
  with_recipes("rule \"out\"\n" + "  append user\n".repeat(count), () => {
    stdout = run_command("recipes").stdout
    expect stdout.count("CAUSE") == count
    expect stdout.contains("weren't tried in every combination") == (count == 11)
  })
}

test "--show prints one build's output" with scenarios {
  with_recipes(greeting, () => {
    expect run_command("recipes --show first") == CommandResult { stdout: "Hello\nalice\n" }
    expect run_command("recipes --show second") == CommandResult { stdout: "Hello\nbob\n" }
  })
}

test "vary chooses the values, and --same holds one still" with scenarios {
  recipes = """
    vary user "root" "nobody"
    vary clock "noon" "night"
    file "a"
    file "b"
    rule "out"
      append "\{user} \{clock} \{list "." | join ""}"
    """
  with_recipes(recipes, () => {
    expect run_command("recipes --show first").stdout == "root noon ab\n"
    expect run_command("recipes --show second").stdout == "nobody night ba\n"
    expect run_command("recipes --show second --same user").stdout == "root night ba\n"
    expect run_command("recipes --same clock --same user").exit_code == 1
    expect run_command("recipes --same clock --same user --same listing").exit_code == 0
  })
}

fn expect_error(recipes: Str, message: Str) {
  write_file("recipes", recipes)
  expect run_command("recipes") == CommandResult { exit_code: 2, stderr: "twice: {message}\n" }
}

test "errors exit with 2" with scenarios {
  with_recipes("", () => {
    expect run_command("missing")
      == CommandResult { exit_code: 2, stderr: "twice: \"missing\": no such file or folder\n" }
    expect_error("", "name a target to build")
    expect_error("rule \"a\"\n  append b", "line 2, column 10: there's no variable named b here")
    expect_error(
      "rule \"a\"\n  append " + "(".repeat(99),
      "blocks or values are nested more than 32 deep",
    )
    expect_error(
      "rule \"a\"\n  append read target",
      "the first build failed: line 2, making a: a target needs itself: a -> a",
    )
    expect_error(
      "file \"alice\"\nrule \"a\"\n  append read user",
      `the second build failed: line 3, making a: there's no file "bob", and no rule for it`,
    )
  })
}
