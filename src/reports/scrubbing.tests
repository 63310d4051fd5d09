// Reports on a `replace` that both builds run: its scrubber, and the copies that it scrubs or
// misses.
import server/scenarios
import ../main { Report, report_on }

test "a scrubber is harmless, though a missed copy leaks" with scenarios {
  recipes = """
    vary $PWD "/build/one" "/tmp/two"

    rule "package"
      write read "main.o" | replace $PWD "."

    rule "main.o"
      dir = $PWD
      append "Source: \{dir}/main.c"
      append "Id: \{dir | checksum}"
    """
  head = """
             first build          second build
    clock    2024-02-29 09:00:00  2025-11-03 17:45:10
    user     alice                bob
    listing  as declared          reversed
    $PWD     /build/one           /tmp/two

    The first build made:  main.o, package
    The second build made: main.o, package

    """
  body = """
    package DIFFERS, from byte 22
        Source: ./main.c
      - Id: 9bd08731
      + Id: 86da89ef

      CAUSE: `$PWD` at line 7, column 9, making main.o
        Traced back from the output:
          package, line 4: write read "main.o" | replace $PWD "."
            "Id: 9bd08731"  vs  "Id: 86da89ef"
          main.o, line 9: append "Id: \{dir | checksum}"
            "Id: 9bd08731"  vs  "Id: 86da89ef"
          main.o, line 7: dir = $PWD
            "/build/one"  vs  "/tmp/two"
        It saw "/build/one" in the first build, and "/tmp/two" in the second.

      HARMLESS: `$PWD` at line 4, column 33, making package
        Its difference is gone after `replace` at line 4, column 25, making package.

    """
  expect report_on(recipes) == Report { exit_code: 1, head, body }
}

test "a scrubber is harmless if it's given a name first" with scenarios {
  recipes = """
    vary $PWD "/one" "/two"
    rule "package"
      top = $PWD
      write read "main.o" | replace top "."
    rule "main.o"
      dir = $PWD
      append "Source: \{dir}/main.c"
      append "Id: \{dir | upper}"
    """
  body = """
    package DIFFERS, from byte 23
        Source: ./main.c
      - Id: /ONE
      + Id: /TWO

      CAUSE: `$PWD` at line 6, column 9, making main.o
        Traced back from the output:
          package, line 4: write read "main.o" | replace top "."
            "Id: /ONE"  vs  "Id: /TWO"
          main.o, line 8: append "Id: \{dir | upper}"
            "Id: /ONE"  vs  "Id: /TWO"
          main.o, line 6: dir = $PWD
            "/one"  vs  "/two"
        It saw "/one" in the first build, and "/two" in the second.

      HARMLESS: `$PWD` at line 3, column 9, making package
        Its difference is gone after `replace` at line 4, column 25, making package.

    """
  expect report_on(recipes).body == body
}

test "a scrubber is harmless if its row also holds the time" with scenarios {
  recipes = """
    vary $PWD "/one" "/two"
    rule "package"
      write read "main.o" | replace $PWD "."
    rule "main.o"
      dir = $PWD
      append "Built in \{dir} at \{clock}"
      append "Id: \{dir | upper}"
    """
  body = """
    package DIFFERS, from byte 18
      - Built in . at 2024-02-29 09:00:00
      - Id: /ONE
      + Built in . at 2025-11-03 17:45:10
      + Id: /TWO

      CAUSE: `$PWD` at line 5, column 9, making main.o
        Traced back from the output:
          package, line 3: write read "main.o" | replace $PWD "."
            "Id: /ONE"  vs  "Id: /TWO"
          main.o, line 7: append "Id: \{dir | upper}"
            "Id: /ONE"  vs  "Id: /TWO"
          main.o, line 5: dir = $PWD
            "/one"  vs  "/two"
        It saw "/one" in the first build, and "/two" in the second.

      CAUSE: `clock` at line 6, column 30, making main.o
        Traced back from the output:
          package, line 3: write read "main.o" | replace $PWD "."
            "Built in . at 2024-02-29 09:00:00"  vs  "Built in . at 2025-11-03 17:45:10"
          main.o, line 6: append "Built in \{dir} at \{clock}"
            "Built in /one at 2024-02-29 09:00:00"  vs  "Built in /one at 2025-11-03 17:45:10"
        It saw "2024-02-29 09:00:00" in the first build, and "2025-11-03 17:45:10" in the second.

      HARMLESS: `$PWD` at line 3, column 33, making package
        Its difference is gone after `replace` at line 3, column 25, making package.

    """
  expect report_on(recipes).body == body
}

test "a scrubber that spoils a row is a cause, and the stamp that it scrubs isn't" with scenarios {
  recipes = """
    file "story"
      | alice in wonderland
    rule "package"
      write read "book" | replace user "builder"
    rule "book"
      append read "story"
      append "Packer: \{user}"
    """
  body = """
    package DIFFERS, from byte 1
      - builder in wonderland
      + alice in wonderland
        Packer: builder

      CAUSE: `user` at line 4, column 31, making package
        Traced back from the output:
          package, line 4: write read "book" | replace user "builder"
            "builder in wonderland"  vs  "alice in wonderland"
        It saw "alice" in the first build, and "bob" in the second.

      HARMLESS: `user` at line 7, column 20, making book
        Its difference is gone after `replace` at line 4, column 23, making package.

    """
  expect report_on(recipes).body == body
}

test "a named scrubber is a cause if another of its uses leaks" with scenarios {
  recipes = """
    vary $PWD "/one" "/two"
    rule "package"
      dir = $PWD
      append read "main.o" | replace dir "."
      append "Source: \{dir}/x" | replace dir "."
      append "Built in \{dir}"
    rule "main.o"
      append "Source: \{$PWD}/main.c"
    """
  body = """
    package DIFFERS, from byte 40
        Source: ./main.c
        Source: ./x
      - Built in /one
      + Built in /two

      CAUSE: `$PWD` at line 3, column 9, making package
        Traced back from the output:
          package, line 6: append "Built in \{dir}"
            "Built in /one"  vs  "Built in /two"
          package, line 3: dir = $PWD
            "/one"  vs  "/two"
        It saw "/one" in the first build, and "/two" in the second.

      HARMLESS: `$PWD` at line 8, column 20, making main.o
        Its difference is gone after `replace` at line 4, column 26, making package.

    """
  expect report_on(recipes).body == body
}

test "a wholly scrubbed stamp is harmless beside a real cause" with scenarios {
  recipes = """
    vary $PWD "/one" "/two"
    rule "package"
      write read "main.o" | replace $PWD "."
    rule "main.o"
      dir = $PWD
      append "Source: \{dir}/main.c"
      append "Id: \{dir | upper}"
      append "Other: \{$PWD}"
    """
  body = """
    package DIFFERS, from byte 23
        Source: ./main.c
      - Id: /ONE
      + Id: /TWO
        Other: .

      CAUSE: `$PWD` at line 5, column 9, making main.o
        Traced back from the output:
          package, line 3: write read "main.o" | replace $PWD "."
            "Id: /ONE"  vs  "Id: /TWO"
          main.o, line 7: append "Id: \{dir | upper}"
            "Id: /ONE"  vs  "Id: /TWO"
          main.o, line 5: dir = $PWD
            "/one"  vs  "/two"
        It saw "/one" in the first build, and "/two" in the second.

      HARMLESS: `$PWD` at line 8, column 19, making main.o
        Its difference is gone after `replace` at line 3, column 25, making package.

      HARMLESS: `$PWD` at line 3, column 33, making package
        Its difference is gone after `replace` at line 3, column 25, making package.

    """
  expect report_on(recipes).body == body
}

test "a variable that the user's name scrubs is harmless beside a real cause" with scenarios {
  recipes = """
    vary $HOME "/home/alice" "/home/bob"
    rule "package"
      write read "log" | replace user "builder"
    rule "log"
      me = user
      append "Packer: \{me}"
      append "Key: \{me | upper}"
      append "Home: \{$HOME}"
    """
  body = """
    package DIFFERS, from byte 22
        Packer: builder
      - Key: ALICE
      + Key: BOB
        Home: /home/builder

      CAUSE: `user` at line 5, column 8, making log
        Traced back from the output:
          package, line 3: write read "log" | replace user "builder"
            "Key: ALICE"  vs  "Key: BOB"
          log, line 7: append "Key: \{me | upper}"
            "Key: ALICE"  vs  "Key: BOB"
          log, line 5: me = user
            "alice"  vs  "bob"
        It saw "alice" in the first build, and "bob" in the second.

      HARMLESS: `$HOME` at line 8, column 18, making log
        Its difference is gone after `replace` at line 3, column 22, making package.

      HARMLESS: `user` at line 3, column 30, making package
        Its difference is gone after `replace` at line 3, column 22, making package.

    """
  expect report_on(recipes).body == body
}

test "only the target whose copy the scrub misses is blamed" with scenarios {
  recipes = """
    vary $PWD "/one" "/two"
    file "src/a.c"
      | plain
    file "src/b.c"
      | debug
    file "src/c.c"
      | plain
    rule "package"
      write read "all" | replace $PWD "."
    rule "all"
      for name in list "src" | sort | before ".c"
        append read "\{name}.o"
    rule "%.o"
      dir = $PWD
      append "Source: \{dir}/\{stem}.c"
      if read "src/\{stem}.c" | keep "debug"
        append "Id: \{dir | upper}"
    """
  body = """
    package DIFFERS, from byte 34
        Source: ./a.c
        Source: ./b.c
      - Id: /ONE
      + Id: /TWO
        Source: ./c.c

      CAUSE: `$PWD` at line 14, column 9, making b.o
        Traced back from the output:
          package, line 9: write read "all" | replace $PWD "."
            "Id: /ONE"  vs  "Id: /TWO"
          all, line 12: append read "\{name}.o"
            "Id: /ONE"  vs  "Id: /TWO"
          b.o, line 17: append "Id: \{dir | upper}"
            "Id: /ONE"  vs  "Id: /TWO"
          b.o, line 14: dir = $PWD
            "/one"  vs  "/two"
        It saw "/one" in the first build, and "/two" in the second.

      HARMLESS: `list "src"` at line 11, column 15, making all
        Its difference is gone after `sort` at line 11, column 28, making all.

      HARMLESS: `$PWD` at line 14, column 9, making a.o
        Its difference is gone after `replace` at line 9, column 22, making package.
        This operation is also harmless in c.o.

      HARMLESS: `$PWD` at line 9, column 30, making package
        Its difference is gone after `replace` at line 9, column 22, making package.

    """
  expect report_on(recipes).body == body
}

test "a trace follows the copy that gets around the scrub" with scenarios {
  recipes = """
    vary $PWD "/one" "/two"
    rule "package"
      append read "main.o" | replace $PWD "."
      append read "notes"
    rule "main.o"
      dir = $PWD
      append "Source: \{dir}/main.c"
      append "Id: \{dir | upper}"
      append read "notes"
    rule "notes"
      append "Built in \{$PWD}"
    """
  body = """
    package DIFFERS, from byte 23
        Source: ./main.c
      - Id: /ONE
      + Id: /TWO
        Built in .
      - Built in /one
      + Built in /two

      CAUSE: `$PWD` at line 6, column 9, making main.o
        Traced back from the output:
          package, line 3: append read "main.o" | replace $PWD "."
            "Id: /ONE"  vs  "Id: /TWO"
          main.o, line 8: append "Id: \{dir | upper}"
            "Id: /ONE"  vs  "Id: /TWO"
          main.o, line 6: dir = $PWD
            "/one"  vs  "/two"
        It saw "/one" in the first build, and "/two" in the second.

      CAUSE: `$PWD` at line 11, column 21, making notes
        Traced back from the output:
          package, line 4: append read "notes"
            "Built in /one"  vs  "Built in /two"
          notes, line 11: append "Built in \{$PWD}"
            "Built in /one"  vs  "Built in /two"
        It saw "/one" in the first build, and "/two" in the second.

      HARMLESS: `$PWD` at line 3, column 34, making package
        Its difference is gone after `replace` at line 3, column 26, making package.

    """
  expect report_on(recipes).body == body
}
