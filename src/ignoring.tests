import ./book
import ./explain
import ./findings { Findings }

fn of(prefixes: [Str]) -> Ignored { Ignored { prefixes: prefixes.map(each => copy each.bytes) } }

test "a row is ignored if it begins with a prefix, byte for byte" {
  expect of(["a ", "Z"]).other_rows("a 1\na\nA 2\n a 3\n\nZ\nb\r\n") == "a\nA 2\n a 3\n\nb\r\n"
  expect of(["a\n", "a\nb"]).other_rows("a\nb\n") == "a\nb\n"
  expect Ignored { prefixes: [[0xc3]] }.other_rows("é\ne\n") == "e\n"
}

test "an offset counts the ignored rows before it" (rows: List<(Bool, Text)>) {
  var output = "", positions = List<Int>()
  for (is_ignored, text) in rows {
    row = "{if is_ignored { "#" } else { " " }}{text.replace("\n", "")}\n"
    if not is_ignored {
      positions.append(List.filled_by(row.size, at => output.size + at))
    }

    output.add(row)
  }

  for offset, position in positions + [output.size] {
    expect of(["#"]).whole_offset(output, offset) == position
  }
}

// The findings for a rule with this body, if rows that begin with "Sig" are ignored. Its first line
// is line 2.
fn found(body: [Str]) -> Findings {
  findings.investigate(book.parse("rule \"out\"\n  " + body.join("\n  ")), "out", of(["Sig"]))
}

fn cause_lines(body: [Str]) -> List<Int> {
  found(body).causes.map(each => each.lookup.site.place.line)
}

test "a cause is left out if it decides an ignored row that neither real build has" {
  expect cause_lines([
    `if clock | keep "2025"`,
    `  append "By {user}"`,
    `else`,
    `  if user | equals "bob"`,
    `    append "Sig"`,
  ]) == [2]
}

test "a condition that only picks an ignored row is left out, and what it picked is blamed" {
  expect cause_lines([
    `now = clock`,
    `if user | equals "alice"`,
    `  append "Sig one\n{clock}"`,
    `else`,
    `  append "Sig other\n{now}"`,
  ]) == [4]
}

test "a scrubbed lookup and its scrubber are left out if only an ignored row misses the scrub" {
  expect cause_lines([
    `me = user`,
    `stamp = user`,
    `append "By {stamp} at {clock}\nSig {stamp | upper}" | replace me "x"`,
    `append "Sig {me}"`,
  ]) == [4]
}

test "a row that's ignored in just one build isn't quoted for the goal" {
  recipes = book.parse("vary $A \"Sig\" \"b\"\nrule \"out\"\n  a = $A\n  append \"\{a} c\"")
  report = explain.findings(recipes, findings.investigate(recipes, "out", of(["Sig"])))
  expect report.contains(" c\"\n        (no line)  vs  \"b c\"\n      out, line 3")
}
