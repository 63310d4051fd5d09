// Reports on a step that only one build runs, and so only erases a difference in that build.
import server/scenarios
import ../main { Report, report_on }

test "the condition that picks a scrubbing branch is a cause" with scenarios {
  recipes = """
    vary $RELEASE unset "1"
    rule "package"
      if $RELEASE
        append read "log" | replace user "builder"
      else
        append read "log"
    rule "log"
      append "Built by \{user}"
    """
  body = """
    package DIFFERS, from byte 10
      - Built by alice
      + Built by builder

      CAUSE: `$RELEASE` at line 3, column 6, making package
        Traced back from the output:
          package, line 6: append read "log"
            (only the first build runs this)
          package, line 3: if $RELEASE
            "no"  vs  "yes"
        It saw (unset) in the first build, and "1" in the second.

      CAUSE: `user` at line 8, column 21, making log
        Traced back from the output:
          package, line 6: append read "log"
            "Built by alice"  vs  "Built by bob"
          log, line 8: append "Built by \{user}"
            "Built by alice"  vs  "Built by bob"
        It saw "alice" in the first build, and "bob" in the second.

    """
  expect report_on(recipes).body == body
}

test "the condition that scrubs a variable is a cause" with scenarios {
  recipes = """
    vary $PWD "/one" "/two"
    vary $RELEASE unset "1"
    rule "package"
      text = read "log"
      if $RELEASE
        text = text | replace $PWD "."
      write text
    rule "log"
      append "Source \{$PWD}/main.c"
    """
  body = """
    package DIFFERS, from byte 8
      - Source /one/main.c
      + Source ./main.c

      CAUSE: `$PWD` at line 9, column 19, making log
        Traced back from the output:
          package, line 7: write text
            "Source /one/main.c"  vs  "Source /two/main.c"
          package, line 4: text = read "log"
            "Source /one/main.c"  vs  "Source /two/main.c"
          log, line 9: append "Source \{$PWD}/main.c"
            "Source /one/main.c"  vs  "Source /two/main.c"
        It saw "/one" in the first build, and "/two" in the second.

      CAUSE: `$RELEASE` at line 5, column 6, making package
        Traced back from the output:
          package, line 7: write text
            "Source /one/main.c"  vs  "Source ./main.c"
          package, line 6: text = text | replace $PWD "."
            (only the second build runs this)
          package, line 5: if $RELEASE
            "no"  vs  "yes"
        It saw (unset) in the first build, and "1" in the second.

    """
  expect report_on(recipes).body == body
}

test "a missed copy is a cause if only the second build has it" with scenarios {
  recipes = """
    vary $PWD "/one" "/two"
    vary $DEBUG unset "1"
    rule "package"
      append read "log" | replace $PWD "."
      if $DEBUG
        append read "log"
    rule "log"
      append "Source \{$PWD}"
    """
  body = """
    package DIFFERS, from byte 10
        Source .
      + Source /two

      CAUSE: `$PWD` at line 8, column 19, making log
        Traced back from the output:
          package, line 6: append read "log"
            "Source /one"  vs  "Source /two"
          log, line 8: append "Source \{$PWD}"
            "Source /one"  vs  "Source /two"
        It saw "/one" in the first build, and "/two" in the second.

      CAUSE: `$DEBUG` at line 5, column 6, making package
        Traced back from the output:
          package, line 6: append read "log"
            (only the second build runs this)
          package, line 5: if $DEBUG
            "no"  vs  "yes"
        It saw (unset) in the first build, and "1" in the second.

      HARMLESS: `$PWD` at line 4, column 31, making package
        Its difference is gone after `replace` at line 4, column 23, making package.

    """
  expect report_on(recipes).body == body
}

test "only what added a copy is blamed if that's scrubbed too" with scenarios {
  recipes = """
    vary $PWD "/one" "/two"
    vary $DEBUG unset "1"
    rule "package"
      append read "log" | replace $PWD "."
      if $DEBUG
        append read "log" | replace $PWD "."
    rule "log"
      append "Source \{$PWD}"
    """
  body = """
    package DIFFERS, from byte 10
        Source .
      + Source .

      CAUSE: `$DEBUG` at line 5, column 6, making package
        Traced back from the output:
          package, line 6: append read "log" | replace $PWD "."
            (only the second build runs this)
          package, line 5: if $DEBUG
            "no"  vs  "yes"
        It saw (unset) in the first build, and "1" in the second.

      HARMLESS: `$PWD` at line 8, column 19, making log
        Its difference is gone after `replace` at line 4, column 23, making package.

      HARMLESS: `$PWD` at line 4, column 31, making package
        Its difference is gone after `replace` at line 4, column 23, making package.

    """
  expect report_on(recipes).body == body
}

test "a stamp is a cause if only the first build assigns over it" with scenarios {
  recipes = """
    vary $SOURCE_DATE_EPOCH "1700000000" unset
    rule "package"
      date = clock
      if $SOURCE_DATE_EPOCH
        date = $SOURCE_DATE_EPOCH
      append "Built \{date}"
    """
  body = """
    package DIFFERS, from byte 7
      - Built 1700000000
      + Built 2025-11-03 17:45:10

      CAUSE: `clock` at line 3, column 10, making package
        Traced back from the output:
          package, line 6: append "Built \{date}"
            "Built 2024-02-29 09:00:00"  vs  "Built 2025-11-03 17:45:10"
          package, line 3: date = clock
            "2024-02-29 09:00:00"  vs  "2025-11-03 17:45:10"
        It saw "2024-02-29 09:00:00" in the first build, and "2025-11-03 17:45:10" in the second.

      CAUSE: `$SOURCE_DATE_EPOCH` at line 4, column 6, making package
        Traced back from the output:
          package, line 6: append "Built \{date}"
            "Built 1700000000"  vs  "Built 2025-11-03 17:45:10"
          package, line 5: date = $SOURCE_DATE_EPOCH
            (only the first build runs this)
          package, line 4: if $SOURCE_DATE_EPOCH
            "yes"  vs  "no"
        It saw "1700000000" in the first build, and (unset) in the second.

    """
  expect report_on(recipes).body == body
}

test "a stamp is a cause if only the first build overwrites it" with scenarios {
  recipes = """
    vary $RELEASE "1" unset
    rule "package"
      if $RELEASE
        append read "log" | overwrite "Built by " "builder"
      else
        append read "log"
    rule "log"
      append "Built by \{user}"
    """
  body = """
    package DIFFERS, from byte 11
      - Built by builder
      + Built by bob

      CAUSE: `$RELEASE` at line 3, column 6, making package
        Traced back from the output:
          package, line 4: append read "log" | overwrite "Built by " "builder"
            (only the first build runs this)
          package, line 3: if $RELEASE
            "yes"  vs  "no"
        It saw "1" in the first build, and (unset) in the second.

      CAUSE: `user` at line 8, column 21, making log
        Traced back from the output:
          package, line 6: append read "log"
            "Built by alice"  vs  "Built by bob"
          log, line 8: append "Built by \{user}"
            "Built by alice"  vs  "Built by bob"
        It saw "alice" in the first build, and "bob" in the second.

    """
  expect report_on(recipes).body == body
}

test "a listing is a cause if only the first build sorts it" with scenarios {
  recipes = """
    file "src/a"
    file "src/b"
    vary $RELEASE "1" unset
    rule "index"
      names = list "src"
      if $RELEASE
        names = names | sort
      append names
    """
  head = """
              first build          second build
    clock     2024-02-29 09:00:00  2025-11-03 17:45:10
    user      alice                bob
    listing   as declared          reversed
    $RELEASE  1                    (unset)

    The first build made:  index
    The second build made: index

    """
  body = """
    index DIFFERS, from byte 1
      - a
        b
      + a

      CAUSE: `list "src"` at line 5, column 11, making index
        Traced back from the output:
          index, line 8: append names
            "a"  vs  "b"
          index, line 5: names = list "src"
            "a"  vs  "b"
        It saw "a\\nb" in the first build, and "b\\na" in the second.

      CAUSE: `$RELEASE` at line 6, column 6, making index
        Traced back from the output:
          index, line 8: append names
            "a"  vs  "b"
          index, line 7: names = names | sort
            (only the first build runs this)
          index, line 6: if $RELEASE
            "yes"  vs  "no"
        It saw "1" in the first build, and (unset) in the second.

    """
  expect report_on(recipes) == Report { exit_code: 1, head, body }
}

test "an overwritten stamp is harmless if unique comes first" with scenarios {
  recipes = """
    rule "package"
      write read "log" | unique | overwrite "By: " "nobody"
    rule "log"
      append "By: \{user}"
      if user | equals "alice"
        append "By: \{user}"
      else
        append "Extra"
    """
  body = """
    package DIFFERS, from byte 12
        By: nobody
      + Extra

      CAUSE: `user` at line 5, column 6, making log
        Traced back from the output:
          package, line 2: write read "log" | unique | overwrite "By: " "nobody"
            (no line)  vs  "Extra"
          log, line 8: append "Extra"
            (only the second build runs this)
          log, line 5: if user | equals "alice"
            "yes"  vs  "no"
        It saw "alice" in the first build, and "bob" in the second.

      HARMLESS: `user` at line 4, column 16, making log
        Its difference is gone after `overwrite` at line 2, column 31, making package.

    """
  expect report_on(recipes).body == body
}

test "a row from another target is harmless if write throws it away" with scenarios {
  recipes = """
    vary $DEBUG unset "1"
    rule "package"
      append read "symbols"
      if user | equals "bob"
        write "Stub"
    rule "symbols"
      if $DEBUG
        append "Debug symbols"
    """
  body = """
    package DIFFERS, from byte 1
      + Stub

      CAUSE: `user` at line 4, column 6, making package
        Traced back from the output:
          package, line 5: write "Stub"
            (only the second build runs this)
          package, line 4: if user | equals "bob"
            "no"  vs  "yes"
        It saw "alice" in the first build, and "bob" in the second.

      HARMLESS: `$DEBUG` at line 7, column 6, making symbols
        Its difference is overwritten by `write` at line 5, column 5, making package.

    """
  expect report_on(recipes).body == body
}

test "a lookup that only the second build writes out is harmless" with scenarios {
  recipes = """
    vary $DEBUG unset "1"
    rule "package"
      me = user
      append "Hello"
      if $DEBUG
        append "By \{me}"
    """
  head = """
             first build          second build
    clock    2024-02-29 09:00:00  2025-11-03 17:45:10
    user     alice                bob
    listing  as declared          reversed
    $DEBUG   (unset)              1

    The first build made:  package
    The second build made: package

    """
  body = """
    package DIFFERS, from byte 7
        Hello
      + By bob

      CAUSE: `$DEBUG` at line 5, column 6, making package
        Traced back from the output:
          package, line 6: append "By \{me}"
            (only the second build runs this)
          package, line 5: if $DEBUG
            "no"  vs  "yes"
        It saw (unset) in the first build, and "1" in the second.

      HARMLESS: `user` at line 3, column 8, making package
        On its own, it has no effect on the output.

    """
  expect report_on(recipes) == Report { exit_code: 1, head, body }
}
