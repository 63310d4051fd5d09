// What --ignore leaves out of a report, and what it doesn't.
import server/scenarios { CommandResult }
import ../main { Report, refusal, report_on, twice }

const signed = """
  rule "package"
    append "Package: hello"
    append "Packer: \{user}"
    append "Signature: \{clock | checksum}"
  """

test "each --ignore gets a line, and its rows are left out of the diff" with scenarios {
  long = "x".repeat(50)
  expected = """
    Ignoring rows that begin with "Signature: "
    Ignoring rows that begin with "-----\\"{long}\\t\\\\"
    Ignoring rows that begin with "Packa"
    Ignoring rows that begin with "Packa"

    package DIFFERS, from byte 24
      - Packer: alice
      + Packer: bob

      CAUSE
    """
  options = "--ignore 'Signature: ' --ignore '-----\"{long}\t\\' --ignore Packa --ignore=Packa"
  expect report_on(signed, options).body.starts_with(expected)
}

test "a prefix only matches the start of a row, in the same case" with scenarios {
  recipes = """
    rule "package"
      append "Date: \{clock}"
      append "Build Date: \{clock}"
      append "date: today"
    """
  body = """
    Ignoring rows that begin with "Date: "
    Ignoring rows that begin with "Nothing"

    package DIFFERS, from byte 42
      - Build Date: 2024-02-29 09:00:00
      + Build Date: 2025-11-03 17:45:10
        date: today

      CAUSE: `clock` at line 3, column 24, making package
        Traced back from the output:
          package, line 3: append "Build Date: \{clock}"
            "Build Date: 2024-02-29 09:00:00"  vs  "Build Date: 2025-11-03 17:45:10"
        It saw "2024-02-29 09:00:00" in the first build, and "2025-11-03 17:45:10" in the second.

    """
  expect report_on(recipes, "--ignore 'Date: ' --ignore Nothing").body == body
}

test "an empty prefix is an error" with scenarios {
  expect twice(signed, "--ignore '' {each("", "--ignore a", "--show first")}")
    == refusal("--ignore: the prefix is empty, so it would match every row")
}

test "rows are ignored in every goal, even if just one build has them" with scenarios {
  recipes = """
    vary $KEY unset "k7"

    rule "signed"
      append "Name: hello"
      if $KEY
        append "Signature: \{$KEY}"
      append "Packer: \{user}"

    rule "plain"
      append "Signature: none"
      append "Name: hello"
    """
  body = """
    Ignoring rows that begin with "Signature: "

    signed DIFFERS, from byte 21
        Name: hello
      - Packer: alice
      + Packer: bob

      CAUSE: `user` at line 7, column 20, making signed
        Traced back from the output:
          signed, line 7: append "Packer: \{user}"
            "Packer: alice"  vs  "Packer: bob"
        It saw "alice" in the first build, and "bob" in the second.

    plain is IDENTICAL (28 bytes)

    """
  expect report_on(recipes, "signed plain --ignore 'Signature: '").body == body
}

test "if a build runs out of other rows, the first one's whole output gives the place"
    with scenarios {
  (name, start) = each(("alice", "10\n    a\n  - b\n"), ("bob", "15\n    a\n  + b\n"))
  recipes = """
    rule "out"
      append "a\\n#\{user}"
      if user | equals "{name}"
        append "b"
      append "#end"
    """
  expect report_on(recipes, "--ignore '#'").body.contains("out DIFFERS, from byte {start}\n")
}

test "the size of identical outputs counts their ignored rows" with scenarios {
  result = report_on(signed, "--same user --same clock --ignore Signature")
  expect result.exit_code == 0
  expect result.body.ends_with("\"Signature\"\n\npackage is IDENTICAL (49 bytes)\n")
}

test "--show prints ignored rows too" with scenarios {
  expect twice(signed, "--ignore 'Signature: ' --show second")
    == CommandResult { stdout: "Package: hello\nPacker: bob\nSignature: 3b030827\n" }
}

test "outputs that differ only in ignored rows aren't identical, and get a cause" with scenarios {
  expect report_on(signed, "--same user --ignore Signature").body
    == "Ignoring rows that begin with \"Signature\"\n\n"
      + report_on(signed, "--same user").body
      + "\n  Only ignored rows differ, so they're reported after all.\n"
}

test "a goal that only differs in ignored rows is reported in full" with scenarios {
  recipes = """
    rule "package"
      append "Name: hello"
      append "Signed: \{clock}"
    """
  head = """
             first build          second build
    clock    2024-02-29 09:00:00  2025-11-03 17:45:10
    user     alice                bob
    listing  as declared          reversed

    The first build made:  package
    The second build made: package

    """
  body = """
    Ignoring rows that begin with "Signed: "

    package DIFFERS, from byte 24
        Name: hello
      - Signed: 2024-02-29 09:00:00
      + Signed: 2025-11-03 17:45:10

      CAUSE: `clock` at line 3, column 20, making package
        Traced back from the output:
          package, line 3: append "Signed: \{clock}"
            "Signed: 2024-02-29 09:00:00"  vs  "Signed: 2025-11-03 17:45:10"
        It saw "2024-02-29 09:00:00" in the first build, and "2025-11-03 17:45:10" in the second.

      Only ignored rows differ, so they're reported after all.

    """
  expect report_on(recipes, "--ignore 'Signed: '") == Report { exit_code: 1, head, body }
}

test "a cause that only reaches an ignored row is left out" with scenarios {
  body = """
    Ignoring rows that begin with "Signature: "

    package DIFFERS, from byte 24
        Package: hello
      - Packer: alice
      + Packer: bob

      CAUSE: `user` at line 3, column 20, making package
        Traced back from the output:
          package, line 3: append "Packer: \{user}"
            "Packer: alice"  vs  "Packer: bob"
        It saw "alice" in the first build, and "bob" in the second.

    """
  expect report_on(signed, "--ignore 'Signature: '").body == body
}

test "a cause that also reaches another row stays, and its trace follows that" with scenarios {
  recipes = """
    rule "package"
      now = clock
      append "Signed: \{now}"
      append "Name: hello"
      append "Id: \{now | checksum}"
    """
  body = """
    Ignoring rows that begin with "Signed: "

    package DIFFERS, from byte 45
        Name: hello
      - Id: 27e95a6c
      + Id: 3b030827

      CAUSE: `clock` at line 2, column 9, making package
        Traced back from the output:
          package, line 5: append "Id: \{now | checksum}"
            "Id: 27e95a6c"  vs  "Id: 3b030827"
          package, line 2: now = clock
            "2024-02-29 09:00:00"  vs  "2025-11-03 17:45:10"
        It saw "2024-02-29 09:00:00" in the first build, and "2025-11-03 17:45:10" in the second.

    """
  expect report_on(recipes, "--ignore 'Signed: '").body == body
}

test "a checksum of an ignored row still differs" with scenarios {
  recipes = """
    rule "package"
      append read "stamp"
      append "Sum: \{read "stamp" | checksum}"

    rule "stamp"
      append "Date: \{clock}"
    """
  body = """
    Ignoring rows that begin with "Date: "

    package DIFFERS, from byte 32
      - Sum: b4c2629d
      + Sum: a82830d6

      CAUSE: `clock` at line 6, column 18, making stamp
        Traced back from the output:
          package, line 3: append "Sum: \{read "stamp" | checksum}"
            "Sum: b4c2629d"  vs  "Sum: a82830d6"
          stamp, line 6: append "Date: \{clock}"
            "Date: 2024-02-29 09:00:00"  vs  "Date: 2025-11-03 17:45:10"
        It saw "2024-02-29 09:00:00" in the first build, and "2025-11-03 17:45:10" in the second.

    """
  expect report_on(recipes, "--ignore 'Date: '").body == body
}

test "harmless lookups are still listed when rows are ignored" with scenarios {
  recipes = """
    file "src/a.c"
    file "src/b.c"

    rule "buildinfo"
      append "Build-Date: \{clock}"
      append "Builder: \{user}"
      append list "src" | sort
      append "Build-Tool: twice"
      append "Linked: \{list "src" | join " "}"
    """
  body = """
    Ignoring rows that begin with "Builder:"
    Ignoring rows that begin with "Build-Date:"

    buildinfo DIFFERS, from byte 82
        ...
        b.c
        Build-Tool: twice
      - Linked: a.c b.c
      + Linked: b.c a.c

      CAUSE: `list "src"` at line 9, column 20, making buildinfo
        Traced back from the output:
          buildinfo, line 9: append "Linked: \{list "src" | join " "}"
            "Linked: a.c b.c"  vs  "Linked: b.c a.c"
        It saw "a.c\\nb.c" in the first build, and "b.c\\na.c" in the second.

      HARMLESS: `list "src"` at line 7, column 10, making buildinfo
        Its difference is gone after `sort` at line 7, column 23, making buildinfo.

    """
  expect report_on(recipes, "--ignore Builder: --ignore Build-Date:").body == body
}

test "lookups that only reach ignored rows don't count toward the warning" with scenarios {
  recipes = "rule \"out\"\n  append clock\n" + "  append user\n".repeat(11)
  without_users = report_on(recipes, "--ignore alice --ignore bob")
  expect without_users.exit_code == 1 and not without_users.body.contains("every combination")
  expect report_on(recipes, "--ignore 202").body.contains("every combination")
}
