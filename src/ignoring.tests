import ./book
import ./cases { Case, book_of, in_rule }

fn of(prefixes: [Str]) -> Ignored { Ignored { prefixes: prefixes.map(each => copy each.bytes) } }

test "a row is ignored if it begins with a prefix, byte for byte" {
  expect of(["a ", "Z"]).other_rows("a 1\na\nA 2\n a 3\n\nZ\nb\r\n") == "a\nA 2\n a 3\n\nb\r\n"
  expect of(["a\n", "a\nb"]).other_rows("a\nb\n") == "a\nb\n"
  expect Ignored { prefixes: [[0xc3]] }.other_rows("é\ne\n") == "e\n"
}

test "an offset counts the ignored rows before it" (rows: List<(Bool, Text)>) {
  var output = "", positions = List<Int>()
  for (is_ignored, text) in rows {
    row = "{if is_ignored { "#" } else { " " }}{text.replace("\n", "")}\n"
    if not is_ignored {
      positions.append(List.filled_by(row.size, at => output.size + at))
    }

    output.add(row)
  }

  for offset, position in positions + [output.size] {
    expect of(["#"]).whole_offset(output, offset) == position
  }
}

// Judges a rule with this body, leaving out the rows that begin with "Sig".
fn ignoring_sig(body: [Str]) -> Case {
  case = Case(book_of(in_rule(body)), ignoring: ["Sig"])
  expect case.found.causes.all(each => not each.route.is_empty())
  case
}

test "a cause is left out if it decides an ignored row that neither real build has" {
  expect ignoring_sig([
    `if clock | keep "2025"`,
    `  append "By {user}"`,
    `else`,
    `  if user | equals "bob"`,
    `    append "Sig"`,
  ]).cause_lines() == [2]
}

test "a condition that only picks an ignored row is left out, and what it picked is blamed" {
  expect ignoring_sig([
    `now = clock`,
    `if user | equals "alice"`,
    `  append "Sig one\n{clock}"`,
    `else`,
    `  append "Sig other\n{now}"`,
  ]).cause_lines() == [4]
}

test "a scrubbed lookup and its scrubber are left out if only an ignored row misses the scrub" {
  expect ignoring_sig([
    `me = user`,
    `stamp = user`,
    `append "By {stamp} at {clock}\nSig {stamp | upper}" | replace me "x"`,
    `append "Sig {me}"`,
  ]).cause_lines() == [4]
}

test "a scrubber whose other use is ignored is left out, though its row has a missed copy" {
  expect ignoring_sig([
    `me = user`,
    `append "Sig {me}"`,
    `append "{user | upper} {user}" | replace me "x"`,
  ]).cause_lines() == [4]
}

test "a row that's ignored in just one build isn't quoted for the goal" {
  recipes = book.parse("vary $A \"Sig\" \"b\"\nrule \"out\"\n  a = $A\n  append \"\{a} c\"")
  report = Case(recipes, ignoring: ["Sig"]).text()
  expect report.contains(" c\"\n        (no line)  vs  \"b c\"\n      out, line 3")
}

test "of two lookups that only matter together, those that were causes stay" {
  case: (Str, List<Int>) = each((`{who}`, [2]), (`{when}`, [3]), (`{who} {when}`, [2, 3]))
  expect ignoring_sig([
    `who = user`,
    `when = clock`,
    "append \"Sig {case.0}\"",
    `if who | equals "bob"`,
    `  if when | keep "2025"`,
    `    append "late"`,
  ]).cause_lines() == case.1
}

test "a cause stays if it's in a row that another one adds" {
  expect ignoring_sig([
    `me = user`,
    `append "Sig {me}"`,
    `if clock | keep "2025"`,
    `  append "By {me}"`,
  ]).cause_lines() == [2, 4]
}

test "causes stay if they only change another row when all of them change" {
  expect ignoring_sig([
    `one = clock`,
    `other = clock`,
    `me = user`,
    `append "Sig {one} {other} {me}"`,
    `if "{one} {other}" | keep "2025"`,
    `  if me | equals "bob"`,
    `    append "late"`,
  ]).cause_lines() == [2, 3, 4]
}

test "a condition is left out if its branches only differ in ignored rows" {
  expect not ignoring_sig([
    `one = user`,
    `other = user`,
    `append "By {one}"`,
    `if user | equals "alice"`,
    `  append "Sig\n{other}"`,
    `else`,
    `  append one`,
  ])
    .cause_lines()
    .has(5)
}

test "a condition is left out if it would take another change for it to reach another row" {
  expect ignoring_sig([
    `at = "At {clock}"`,
    `if clock | keep "2025"`,
    `  append at`,
    `else`,
    `  if user | equals "bob"`,
    `    append "Extra"`,
    `  else`,
    `    append "Sig"`,
    `  append at`,
  ]).cause_lines() == [2]
}

test "a harmless scrubber doesn't become a cause" {
  recipes = book.parse("""
    vary $P "/one" "/two"
    rule "out"
      top = $P
      append read "all" | reverse | replace top "y"
    rule "all"
      dir = $P
      if $P | equals "/one"
        append read "x.o" | unique
        append read "\{user}.o" | checksum
      else
        append "Sig"
      append read "\{user}.o" | replace dir "y"
    rule "%.o"
      append "In \{$P}"
    """)
  case = Case(recipes, ignoring: ["Sig"])
  expect case.found.harmless == Case(recipes).found.harmless
  expect case.cause_lines() == [7, 14]
}
