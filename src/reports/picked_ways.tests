// Reports on a lookup that picks a target or a branch, and on the lookups in what it picks.
import server/scenarios
import ../main { Report, report_on }

const personal_log = """
  rule "package"
    write read "home/\{user}/log" | overwrite "Built by " "nobody"
  rule "home/%/log"
    append "Built by \{stem}"
    append "Built at \{clock}"
  """

test "the clock is blamed in a target that an overwritten user name picked" with scenarios {
  head = """
             first build          second build
    clock    2024-02-29 09:00:00  2025-11-03 17:45:10
    user     alice                bob
    listing  as declared          reversed

    The first build made:  home/alice/log, package
    The second build made: home/bob/log, package

    """
  body = """
    package DIFFERS, from byte 29
        Built by nobody
      - Built at 2024-02-29 09:00:00
      + Built at 2025-11-03 17:45:10

      CAUSE: `clock` at line 5, column 21, making home/alice/log
        Traced back from the output:
          package, line 2: write read "home/\{user}/log" | overwrite "Built by " "nobody"
            "Built at 2024-02-29 09:00:00"  vs  "Built at 2025-11-03 17:45:10"
          home/alice/log, line 5: append "Built at \{clock}"
            "Built at 2024-02-29 09:00:00"  vs  "Built at 2025-11-03 17:45:10"
        It saw "2024-02-29 09:00:00" in the first build, and "2025-11-03 17:45:10" in the second.

      HARMLESS: `user` at line 2, column 21, making package
        Its difference is gone after `overwrite` at line 2, column 34, making package.

    """
  expect report_on(personal_log) == Report { exit_code: 1, head, body }
}

test "with one clock, the name that picked the target is still harmless" with scenarios {
  head = """
             first build          second build
    clock    2024-02-29 09:00:00  2024-02-29 09:00:00
    user     alice                bob
    listing  as declared          reversed

    The first build made:  home/alice/log, package
    The second build made: home/bob/log, package

    """
  body = """
    package is IDENTICAL (45 bytes)

      HARMLESS: `user` at line 2, column 21, making package
        Its difference is gone after `overwrite` at line 2, column 34, making package.

    """
  expect report_on(personal_log, "--same clock") == Report { exit_code: 0, head, body }
}

test "the clock is blamed in a branch that an overwritten user name picked" with scenarios {
  recipes = """
    rule "package"
      write read "log" | overwrite "By " "nobody"
    rule "log"
      if user | equals "alice"
        append "By alice"
        append "At \{clock}"
      else
        append "By someone else"
        append "At \{clock}"
    """
  head = """
             first build          second build
    clock    2024-02-29 09:00:00  2025-11-03 17:45:10
    user     alice                bob
    listing  as declared          reversed

    The first build made:  log, package
    The second build made: log, package

    """
  body = """
    package DIFFERS, from byte 17
        By nobody
      - At 2024-02-29 09:00:00
      + At 2025-11-03 17:45:10

      CAUSE: `clock` at line 6, column 17, making log
        Traced back from the output:
          package, line 2: write read "log" | overwrite "By " "nobody"
            "At 2024-02-29 09:00:00"  vs  "At 2025-11-03 17:45:10"
          log, line 6: append "At \{clock}"
            "At 2024-02-29 09:00:00"  vs  "At 2025-11-03 17:45:10"
        It saw "2024-02-29 09:00:00" in the first build, and "2025-11-03 17:45:10" in the second.

      HARMLESS: `user` at line 4, column 6, making log
        Its difference is gone after `overwrite` at line 2, column 22, making package.

    """
  expect report_on(recipes) == Report { exit_code: 1, head, body }
}

test "a name that isn't overwritten is a cause, beside the clock in its target" with scenarios {
  recipes = personal_log.replace(` | overwrite "Built by " "nobody"`, "")
  body = """
    package DIFFERS, from byte 10
      - Built by alice
      - Built at 2024-02-29 09:00:00
      + Built by bob
      + Built at 2025-11-03 17:45:10

      CAUSE: `user` at line 2, column 21, making package
        Traced back from the output:
          package, line 2: write read "home/\{user}/log"
            "Built by alice"  vs  "Built by bob"
        It saw "alice" in the first build, and "bob" in the second.

      CAUSE: `clock` at line 5, column 21, making home/alice/log
        Traced back from the output:
          package, line 2: write read "home/\{user}/log"
            "Built at 2024-02-29 09:00:00"  vs  "Built at 2025-11-03 17:45:10"
          home/alice/log, line 5: append "Built at \{clock}"
            "Built at 2024-02-29 09:00:00"  vs  "Built at 2025-11-03 17:45:10"
        It saw "2024-02-29 09:00:00" in the first build, and "2025-11-03 17:45:10" in the second.

    """
  expect report_on(recipes).body == body
}

test "the user that's written is blamed, and not the one that picked the target" with scenarios {
  recipes = personal_log.replace("clock", "user")
  body = """
    package DIFFERS, from byte 26
        Built by nobody
      - Built at alice
      + Built at bob

      CAUSE: `user` at line 5, column 21, making home/alice/log
        Traced back from the output:
          package, line 2: write read "home/\{user}/log" | overwrite "Built by " "nobody"
            "Built at alice"  vs  "Built at bob"
          home/alice/log, line 5: append "Built at \{user}"
            "Built at alice"  vs  "Built at bob"
        It saw "alice" in the first build, and "bob" in the second.

      HARMLESS: `user` at line 2, column 21, making package
        Its difference is gone after `overwrite` at line 2, column 34, making package.

    """
  expect report_on(recipes).body == body
}

test "an erased stamp is harmless in a target that the user's name picked" with scenarios {
  recipes = """
    rule "package"
      append read "home/\{user}/log" | overwrite "Built at " "never"

    rule "home/%/log"
      append "Built at \{clock}"
    """
  body = """
    package is IDENTICAL (15 bytes)

      HARMLESS: `user` at line 2, column 22, making package
        Its difference is gone after `overwrite` at line 2, column 35, making package.

      HARMLESS: `clock` at line 5, column 21, making home/alice/log
        Its difference is gone after `overwrite` at line 2, column 35, making package.

    """
  expect report_on(recipes).body == body
}

test "an erased stamp in a picked target is harmless beside a cause" with scenarios {
  recipes = """
    rule "package"
      append read "home/\{user}/log" | overwrite "Built at " "never"

    rule "home/%/log"
      append "Built at \{clock}"
      append "Built by \{stem}"
    """
  body = """
    package DIFFERS, from byte 25
        Built at never
      - Built by alice
      + Built by bob

      CAUSE: `user` at line 2, column 22, making package
        Traced back from the output:
          package, line 2: append read "home/\{user}/log" | overwrite "Built at " "never"
            "Built by alice"  vs  "Built by bob"
        It saw "alice" in the first build, and "bob" in the second.

      HARMLESS: `clock` at line 5, column 21, making home/alice/log
        Its difference is gone after `overwrite` at line 2, column 35, making package.

    """
  expect report_on(recipes).body == body
}

test "an erased stamp is harmless if each build makes it in another branch" with scenarios {
  recipes = """
    rule "package"
      append read "log" | overwrite "Built at " "never"

    rule "log"
      if user | equals "alice"
        append "Built at \{clock}"
      else
        append "Built at \{clock} UTC"
    """
  body = """
    package is IDENTICAL (15 bytes)

      HARMLESS: `user` at line 5, column 6, making log
        Its difference is gone after `overwrite` at line 2, column 23, making package.

      HARMLESS: `clock` at line 6, column 23, making log
        Its difference is gone after `overwrite` at line 2, column 23, making package.

    """
  expect report_on(recipes).body == body
}

test "an erased stamp with no counterpart is left out" with scenarios {
  recipes = """
    rule "package"
      append read "log" | overwrite "Built at " "never"

    rule "log"
      if user | equals "alice"
        append "Built at \{clock}"
      else
        append "Built at some time"
    """
  body = """
    package is IDENTICAL (15 bytes)

      HARMLESS: `user` at line 5, column 6, making log
        Its difference is gone after `overwrite` at line 2, column 23, making package.

    """
  expect report_on(recipes).body == body
}

test "two variables in different branches aren't counterparts" with scenarios {
  recipes = """
    vary $TZ "UTC" "Asia/Tokyo"
    vary $LANG "C" "fr_FR"

    rule "package"
      if user | equals "alice"
        append "Zone: \{$TZ}"
      else
        append "Lang: \{$LANG}"
    """
  head = """
             first build          second build
    clock    2024-02-29 09:00:00  2025-11-03 17:45:10
    user     alice                bob
    listing  as declared          reversed
    $LANG    C                    fr_FR
    $TZ      UTC                  Asia/Tokyo

    The first build made:  package
    The second build made: package

    """
  body = """
    package DIFFERS, from byte 1
      - Zone: UTC
      + Lang: fr_FR

      CAUSE: `user` at line 5, column 6, making package
        Traced back from the output:
          package, line 6: append "Zone: \{$TZ}"
            (only the first build runs this)
          package, line 5: if user | equals "alice"
            "yes"  vs  "no"
        It saw "alice" in the first build, and "bob" in the second.

    """
  expect report_on(recipes) == Report { exit_code: 1, head, body }
}
