// Which way a trace takes, and which rows it quotes.
import server/scenarios
import ../main { Report, report_on }

test "a trace avoids a line that was overwritten" with scenarios {
  recipes = """
    rule "package"
      write read "notes" | overwrite "Packer: " "nobody"
    rule "notes"
      me = user
      append "Packer: \{me}"
      append "Path: /home/\{me}"
    """
  head = """
             first build          second build
    clock    2024-02-29 09:00:00  2025-11-03 17:45:10
    user     alice                bob
    listing  as declared          reversed

    The first build made:  notes, package
    The second build made: notes, package

    """
  body = """
    package DIFFERS, from byte 28
        Packer: nobody
      - Path: /home/alice
      + Path: /home/bob

      CAUSE: `user` at line 4, column 8, making notes
        Traced back from the output:
          package, line 2: write read "notes" | overwrite "Packer: " "nobody"
            "Path: /home/alice"  vs  "Path: /home/bob"
          notes, line 6: append "Path: /home/\{me}"
            "Path: /home/alice"  vs  "Path: /home/bob"
          notes, line 4: me = user
            "alice"  vs  "bob"
        It saw "alice" in the first build, and "bob" in the second.

    """
  expect report_on(recipes) == Report { exit_code: 1, head, body }
}

test "a trace avoids a line that was sorted away" with scenarios {
  recipes = """
    file "src/a"
    file "src/b"
    rule "package"
      write read "index" | sort
    rule "index"
      names = list "src"
      append names
      append "Order: \{names | join ","}"
    """
  head = """
             first build          second build
    clock    2024-02-29 09:00:00  2025-11-03 17:45:10
    user     alice                bob
    listing  as declared          reversed

    The first build made:  index, package
    The second build made: index, package

    """
  body = """
    package DIFFERS, from byte 8
      - Order: a,b
      + Order: b,a
        a
        b

      CAUSE: `list "src"` at line 6, column 11, making index
        Traced back from the output:
          package, line 4: write read "index" | sort
            "Order: a,b"  vs  "Order: b,a"
          index, line 8: append "Order: \{names | join ","}"
            "Order: a,b"  vs  "Order: b,a"
          index, line 6: names = list "src"
            "a"  vs  "b"
        It saw "a\\nb" in the first build, and "b\\na" in the second.

    """
  expect report_on(recipes) == Report { exit_code: 1, head, body }
}

test "a trace takes the longer way when the shorter one was overwritten" with scenarios {
  recipes = """
    rule "package"
      write read "notes" | overwrite "Date: " "none"
    rule "notes"
      now = clock
      append "Date: \{now}"
      stamp = "\{now}" | before " "
      append "Version 1.0+\{stamp}"
    """
  head = """
             first build          second build
    clock    2024-02-29 09:00:00  2025-11-03 17:45:10
    user     alice                bob
    listing  as declared          reversed

    The first build made:  notes, package
    The second build made: notes, package

    """
  body = """
    package DIFFERS, from byte 27
        Date: none
      - Version 1.0+2024-02-29
      + Version 1.0+2025-11-03

      CAUSE: `clock` at line 4, column 9, making notes
        Traced back from the output:
          package, line 2: write read "notes" | overwrite "Date: " "none"
            "Version 1.0+2024-02-29"  vs  "Version 1.0+2025-11-03"
          notes, line 7: append "Version 1.0+\{stamp}"
            "Version 1.0+2024-02-29"  vs  "Version 1.0+2025-11-03"
          notes, line 6: stamp = "\{now}" | before " "
            "2024-02-29"  vs  "2025-11-03"
          notes, line 4: now = clock
            "2024-02-29 09:00:00"  vs  "2025-11-03 17:45:10"
        It saw "2024-02-29 09:00:00" in the first build, and "2025-11-03 17:45:10" in the second.

    """
  expect report_on(recipes) == Report { exit_code: 1, head, body }
}

test "a trace takes the first of two ways that both reach the output" with scenarios {
  recipes = """
    rule "package"
      write read "notes"
    rule "notes"
      me = user
      append "Packer: \{me}"
      append "Path: /home/\{me}"
    """
  head = """
             first build          second build
    clock    2024-02-29 09:00:00  2025-11-03 17:45:10
    user     alice                bob
    listing  as declared          reversed

    The first build made:  notes, package
    The second build made: notes, package

    """
  body = """
    package DIFFERS, from byte 9
      - Packer: alice
      - Path: /home/alice
      + Packer: bob
      + Path: /home/bob

      CAUSE: `user` at line 4, column 8, making notes
        Traced back from the output:
          package, line 2: write read "notes"
            "Packer: alice"  vs  "Packer: bob"
          notes, line 5: append "Packer: \{me}"
            "Packer: alice"  vs  "Packer: bob"
          notes, line 4: me = user
            "alice"  vs  "bob"
        It saw "alice" in the first build, and "bob" in the second.

    """
  expect report_on(recipes) == Report { exit_code: 1, head, body }
}

// The user is only blamed because the clock can't be changed without it, and no pair of builds
// shows its row changing the count.
test "a cause whose trace can't be checked gets none" with scenarios {
  recipes = """
    rule "package"
      write read "notes" | count
    rule "notes"
      me = user
      append "Path \{me}"
      append read "\{me}/\{clock | before "-"}"
      if list "alice" | first | equals "2024"
        append "Extra"
    file "alice/2024"
    file "alice/other"
    file "bob/2025"
    """
  expected = """
      CAUSE: `user` at line 4, column 8, making notes
        No trace is shown, since none could be checked.
        It saw "alice" in the first build, and "bob" in the second.

    """
  result = report_on(recipes)
  expect result.exit_code == 1 and result.body.contains(expected)
}

test "a trace quotes the row that leaks, and not the one that's overwritten" with scenarios {
  recipes = """
    rule "package"
      append read "notes" | overwrite "Packer: " "nobody"

    rule "notes"
      append read "header"

    rule "header"
      me = user
      append "Packer: \{me}"
      append "Path: /home/\{me}"
    """
  body = """
    package DIFFERS, from byte 28
        Packer: nobody
      - Path: /home/alice
      + Path: /home/bob

      CAUSE: `user` at line 8, column 8, making header
        Traced back from the output:
          package, line 2: append read "notes" | overwrite "Packer: " "nobody"
            "Path: /home/alice"  vs  "Path: /home/bob"
          notes, line 5: append read "header"
            "Path: /home/alice"  vs  "Path: /home/bob"
          header, line 10: append "Path: /home/\{me}"
            "Path: /home/alice"  vs  "Path: /home/bob"
          header, line 8: me = user
            "alice"  vs  "bob"
        It saw "alice" in the first build, and "bob" in the second.

    """
  expect report_on(recipes).body == body
}

test "a trace quotes the row that leaks, and not an order that's sorted away" with scenarios {
  recipes = """
    file "src/a.txt"
      | a
    file "src/b.txt"
      | b

    rule "package"
      append read "notes" | sort

    rule "notes"
      append read "index"

    rule "index"
      names = list "src"
      append names
      append "Main: \{names | first}"
    """
  body = """
    package DIFFERS, from byte 7
      - Main: a.txt
      + Main: b.txt
        a.txt
        b.txt

      CAUSE: `list "src"` at line 13, column 11, making index
        Traced back from the output:
          package, line 7: append read "notes" | sort
            "Main: a.txt"  vs  "Main: b.txt"
          notes, line 10: append read "index"
            "Main: a.txt"  vs  "Main: b.txt"
          index, line 15: append "Main: \{names | first}"
            "Main: a.txt"  vs  "Main: b.txt"
          index, line 13: names = list "src"
            "a.txt"  vs  "b.txt"
        It saw "a.txt\\nb.txt" in the first build, and "b.txt\\na.txt" in the second.

    """
  expect report_on(recipes).body == body
}

test "a trace doesn't quote a row that has only shifted" with scenarios {
  recipes = """
    vary user "alice" "zoe"

    rule "package"
      append read "notes" | sort

    rule "notes"
      append user
      append "make"
      append "tar"
    """
  body = """
    package DIFFERS, from byte 1
      - alice
        make
        tar
      + zoe

      CAUSE: `user` at line 7, column 10, making notes
        Traced back from the output:
          package, line 4: append read "notes" | sort
            "alice"  vs  "zoe"
          notes, line 7: append user
            "alice"  vs  "zoe"
        It saw "alice" in the first build, and "zoe" in the second.

    """
  expect report_on(recipes).body == body
}

test "a trace quotes an added row against no line" with scenarios {
  recipes = """
    rule "package"
      append read "notes" | overwrite "Packer: " "nobody"

    rule "notes"
      append read "header"

    rule "header"
      me = user
      append "Packer: \{me}"
      if me | equals "bob"
        append "Debug symbols"
      append "End"
    """
  body = """
    package DIFFERS, from byte 16
        Packer: nobody
      + Debug symbols
        End

      CAUSE: `user` at line 8, column 8, making header
        Traced back from the output:
          package, line 2: append read "notes" | overwrite "Packer: " "nobody"
            (no line)  vs  "Debug symbols"
          notes, line 5: append read "header"
            (no line)  vs  "Debug symbols"
          header, line 11: append "Debug symbols"
            (only the second build runs this)
          header, line 10: if me | equals "bob"
            "no"  vs  "yes"
          header, line 8: me = user
            "alice"  vs  "bob"
        It saw "alice" in the first build, and "bob" in the second.

    """
  expect report_on(recipes).body == body
}
