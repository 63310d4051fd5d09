import ./book
import ./explain
import ./findings

// The report on a log that goes through these filters. The log's first line is line 1.
fn report(filters: Str, log: [Str]) -> Text {
  recipes = book.parse("""
    rule "log"
      {log.join("\n  ")}
    rule "out"
      write read "log" | {filters}
    vary $PWD "/one" "/two"
    vary $HOME "/home/alice" "/home/bob"
    vary $HOST "ant" "bee"
    file "src/a"
    file "src/b"
    """)
  explain.findings(recipes, findings.investigate(recipes, "out"))
}

// The lines of the causes. The filters count as the second line after the log's last.
fn blamed(filters: Str, log: [Str]) -> List<Int> {
  headings = report(filters, log).lines().filter(line => line.starts_with("  CAUSE"))
  headings.map(line => {
    digits = (line.cut_text("at line ").1 else panic("a cause has a place")).cut(',').0
    (digits.to_int() else panic("a line has a number")) - 1
  })
}

const scrub_path = `replace $PWD "."`

// A lookup with a scrubbed and a missed copy, which makes the repair hold the scrubber.
fn leaking(lookup: Str, more: [Str]) -> List<Text> {
  own: List<Text> = ["dir = {lookup}", `append "In {dir}"`, `append dir | checksum`]
  own + more.map(line => "{line}")
}

test "a scrubbed row is told from a spoiled one that has the same text" {
  (constant, stamp) = (each(`append "By alice"`, `append "By bob"`), `append "By {user}"`)
  log: List<Str> = if each(true, false) { [constant, stamp] } else { [stamp, constant] }
  expect blamed(`replace user "x"`, log) == [4]
}

test "a stamp is scrubbed in a row that other circumstances change or move" {
  stamp = each(`{$PWD} {now}`, `{now} {$PWD} {dir}`, `{$PWD} {now} {dir} {now | upper}`)
  log = leaking("$PWD", [`now = clock`, `for x in list "src"`, "  append \"\{x} {stamp}\""])
  expect blamed(scrub_path, log) == [1, 4, 5]
}

test "a row that takes two scrubs is scrubbed by the second" {
  log = leaking("$PWD", [`also = $PWD`, `append "{also} {also | upper} {clock}"`])
  expect blamed(scrub_path + ` | replace ($PWD | upper) "."`, log) == [1, 5]
}

test "several lookups can make up what's scrubbed" {
  log = leaking(`"{user}@{$HOST}"`, [`append "By {user}@{$HOST}"`])
  expect blamed(`replace "{user}@{$HOST}" "x"`, log) == [1, 1]
}

test "a stamp is harmless if one copy is scrubbed, and another lookup drops the other" {
  log = leaking("$PWD", [`also = $PWD`, `append "At {also}"`, `append "{also}/tmp"`])
  expect blamed(`drop "{$PWD}/tmp" | ` + scrub_path, log) == [1]
}

test "a variable that's set in just one build can be scrubbed" {
  log = leaking(`$PWD | keep "two"`, [`append "Also in {$PWD | keep "two"}"`])
  expect blamed(`replace ($PWD | keep "two") ""`, log) == [1]
}

test "a copy that only leaks along with another circumstance isn't harmless" {
  log = leaking("$PWD", [
    `also = $PWD`,
    `append "At {also}"`,
    `if clock | keep "2025"`,
    `  append "Late {also | upper}"`,
  ])
  expect blamed(scrub_path, log) == [1, 4, 6]
  expect report(scrub_path, log).contains(`"Late /ONE"  vs  "Late /TWO"`)
}

test "stamps that only leak together aren't all harmless" {
  log = leaking("$PWD", [
    `a = $PWD`,
    `b = $PWD`,
    `c = $PWD`,
    `append "{a} {b} {c}"`,
    `append "{a}\n{b}\n{c}" | sort | upper | join "" | keep "/ONE/ONE" | count`,
  ])

  // Any one of the three can change with no effect, and a repair needs two.
  expect blamed(scrub_path, log) == [1, 5, 6]
}

test "a row that's half scrubbed keeps its causes" {
  expect blamed(`replace user "x"`, [`append "{$HOME}/{$HOME | upper}"`]) == [1, 1, 3]
}

test "a trace doesn't quote a scrubbed row that's joined with the leak" {
  expect report(scrub_path + ` | join "+"`, [`dir = $PWD`, `append "{dir}\n{dir | upper}"`])
    .contains(`".+/ONE"  vs  ".+/TWO"`)
}

test "a scrub may put in several rows" {
  expect blamed(`replace $PWD "a\nb"`, leaking("$PWD", [`append "At {$PWD}"`])) == [1]
}

test "a scrubber isn't blamed for a row that a leak adds to the second build" {
  log = leaking("$PWD", [`if $PWD | keep "two"`, `  append "Debug in {dir}"`])
  expect blamed(scrub_path, log) == [1, 4]
}

test "a stamp in a picked target isn't cleared along with the name that picks it" {
  log: List<Str> = [
    `append read "{user}.part"`,
    "append \"\"\nrule \"%.part\"",
    `word = $HOST | replace "ant" "alice"`,
    `me = user`,
    `append "{word} {me}" | replace user "x"`,
  ]
  expect blamed("unique", log) == [4, 5, 6]
}

test "a row is scrubbed after a replace that only an experiment would apply to it" {
  other = `(user | replace "alice" "BOB" | replace "bob" "alice" | lower)`
  log = leaking("user", ["append $HOME | replace {other} \"y\""])
  expect blamed(`replace user "x"`, log) == [1]
}
