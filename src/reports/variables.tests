// Environment variables, and the options that set them.
import server/scenarios { CommandResult }
import ../main { Report, refusal, report_on, twice }

test "a build path is blamed, and an overwritten host name is harmless" with scenarios {
  recipes = """
    vary $PWD "/build/one" "/tmp/two"
    vary $HOST "ash" "elm"
    vary $TZ "UTC" "Asia/Tokyo"

    rule "package"
      append read "info" | overwrite "Host: " "none"

    rule "info"
      append "Host: \{$HOST}"
      append "Path: \{$PWD}/main.c"
      append "Run $SHELL"
    """
  head = """
             first build          second build
    clock    2024-02-29 09:00:00  2025-11-03 17:45:10
    user     alice                bob
    listing  as declared          reversed
    $HOST    ash                  elm
    $PWD     /build/one           /tmp/two
    $TZ      UTC                  Asia/Tokyo

    The first build made:  info, package
    The second build made: info, package

    """
  body = """
    package DIFFERS, from byte 19
        Host: none
      - Path: /build/one/main.c
      + Path: /tmp/two/main.c
        Run $SHELL

      CAUSE: `$PWD` at line 10, column 18, making info
        Traced back from the output:
          package, line 6: append read "info" | overwrite "Host: " "none"
            "Path: /build/one/main.c"  vs  "Path: /tmp/two/main.c"
          info, line 10: append "Path: \{$PWD}/main.c"
            "Path: /build/one/main.c"  vs  "Path: /tmp/two/main.c"
        It saw "/build/one" in the first build, and "/tmp/two" in the second.

      HARMLESS: `$HOST` at line 9, column 18, making info
        Its difference is gone after `overwrite` at line 6, column 24, making package.

    """
  expect report_on(recipes) == Report { exit_code: 1, head, body }
}

test "an unset variable takes the else" with scenarios {
  recipes = """
    rule "manual"
      if $SOURCE_DATE_EPOCH
        append "Dated \{$SOURCE_DATE_EPOCH}"
      else
        append "Dated \{clock}"
    """
  head = """
                        first build          second build
    clock               2024-02-29 09:00:00  2025-11-03 17:45:10
    user                alice                bob
    listing             as declared          reversed
    $SOURCE_DATE_EPOCH  (unset)              (unset)

    The first build made:  manual
    The second build made: manual

    """
  body = """
    manual DIFFERS, from byte 10
      - Dated 2024-02-29 09:00:00
      + Dated 2025-11-03 17:45:10

      CAUSE: `clock` at line 5, column 20, making manual
        Traced back from the output:
          manual, line 5: append "Dated \{clock}"
            "Dated 2024-02-29 09:00:00"  vs  "Dated 2025-11-03 17:45:10"
        It saw "2024-02-29 09:00:00" in the first build, and "2025-11-03 17:45:10" in the second.

    """
  expect report_on(recipes) == Report { exit_code: 1, head, body }
}

test "an empty variable differs from an unset one" with scenarios {
  recipes = """
    vary $FLAGS "" unset
    vary $DEBUG unset "1"
    vary $PWD "/build/one" "/tmp/two"

    rule "package"
      append "Code in \{$PWD}"
      if $DEBUG
        append "Debug symbols"
      append "Flags: [\{$FLAGS}]"
    """
  head = """
             first build          second build
    clock    2024-02-29 09:00:00  2025-11-03 17:45:10
    user     alice                bob
    listing  as declared          reversed
    $DEBUG   (unset)              1
    $FLAGS                        (unset)
    $PWD     /build/one           /build/one

    The first build made:  package
    The second build made: package

    """
  body = """
    package DIFFERS, from byte 20
        Code in /build/one
      + Debug symbols
        Flags: []

      CAUSE: `$DEBUG` at line 7, column 6, making package
        Traced back from the output:
          package, line 8: append "Debug symbols"
            (only the second build runs this)
          package, line 7: if $DEBUG
            "no"  vs  "yes"
        It saw (unset) in the first build, and "1" in the second.

      HARMLESS: `$FLAGS` at line 9, column 20, making package
        Its difference is gone after the string at line 9, column 10, making package.

    """
  expect report_on(recipes, "--same PWD") == Report { exit_code: 1, head, body }
}

test "a name's last --set wins, and beats vary and --same" with scenarios {
  recipes = """
    rule "manual"
      if $SOURCE_DATE_EPOCH
        append "Dated \{$SOURCE_DATE_EPOCH}"
      else
        append "Dated \{clock}"
      append "Flags: \{$CFLAGS}"

    vary $CFLAGS "-O2" unset
    """
  head = """
                        first build          second build
    clock               2024-02-29 09:00:00  2025-11-03 17:45:10
    user                alice                bob
    listing             as declared          reversed
    $CFLAGS             -DMODE=\{x}           -DMODE=\{x}
    $SOURCE_DATE_EPOCH  1700000000           1700000000

    The first build made:  manual
    The second build made: manual

    """
  body = """
    manual is IDENTICAL (35 bytes)

    """
  expect report_on(
    recipes,
    "--set SOURCE_DATE_EPOCH=1 --set SOURCE_DATE_EPOCH=1700000000 --set CFLAGS=-DMODE=\{x} --same CFLAGS",
  ) == Report { exit_code: 0, head, body }
}

test "--same and --set work with --show" with scenarios {
  recipes = """
    vary $A unset "other"
    vary $B "one" unset
    rule "out"
      append $A
      append $B
    """
  expect twice(recipes, "--show second") == CommandResult { stdout: "other\n" }
  expect twice(recipes, "--show second --same A --same B").stdout == "one\n"
  expect twice(recipes, "--show second --set A=").stdout == "\n"
  expect twice(recipes, "--show first --set 'B=x=$A\\n' --set A==").stdout == "=\nx=$A\\n\n"
}

test "an option can only name a variable that the file mentions" with scenarios {
  recipes = """
    vary $PWD "/build/one" "/tmp/two"
    vary $HOST "ash" "elm"
    vary $TZ "UTC" "Asia/Tokyo"

    rule "package"
      append read "info" | overwrite "Host: " "none"

    rule "info"
      append "Host: \{$HOST}"
      append "Path: \{$PWD}/main.c"
      append "Run $SHELL"
    """
  (options, message) = each(
    ("--set SHELL=sh", `--set: the file mentions no variable named "SHELL"`),
    ("--same SHELL", `--same: the file mentions no variable named "SHELL"`),
    ("--same $PWD", `--same: the file mentions no variable named "$PWD"`),
    ("--set user=me", `--set: the file mentions no variable named "user"`),
    ("--set =x", `--set: the file mentions no variable named ""`),
    ("--set PWD", `--set takes NAME=VALUE, and "PWD" has no =`),
  )
  show = each("", " --show first")
  expect twice(recipes, "{options}{show}") == refusal(message)
}

test "at most 6 variables may differ, after the options" with scenarios {
  varied = "ABCDEFGH".char_list().map(name => "vary ${name} \"1\" \"2\"\n").join("")
  too_many = refusal("7 variables differ between the builds, and at most 6 may")
  recipes = "{varied}\nrule \"package\"\n  append $A\n"
  expect twice(recipes, "--same H") == too_many
  expect twice(recipes, "--same H --show first") == too_many
  expect report_on(recipes, "--same H --set G=3").exit_code == 1
}
