import ./book
import ./cases { Case }

// Judges a log that goes through these filters. The log begins on line 2.
fn filtered(filters: Str, log: [Str]) -> Case {
  Case(book.parse("""
    rule "log"
      {log.join("\n  ")}
    rule "out"
      write read "log" | {filters}
    vary $PWD "/one" "/two"
    vary $HOME "/home/alice" "/home/bob"
    vary $HOST "ant" "bee"
    file "src/a"
    file "src/b"
    """))
}

const scrub_path = `replace $PWD "."`

// A lookup with a scrubbed and a missed copy, which makes the repair hold the scrubber.
fn leaking(lookup: Str, more: [Str]) -> List<Text> {
  own: List<Text> = ["dir = {lookup}", `append "In {dir}"`, `append dir | checksum`]
  own + more.map(line => "{line}")
}

test "a scrubbed row is told from a spoiled one that has the same text" {
  (constant, stamp) = (each(`append "By alice"`, `append "By bob"`), `append "By {user}"`)
  log: List<Str> = if each(true, false) { [constant, stamp] } else { [stamp, constant] }
  expect filtered(`replace user "x"`, log).cause_lines() == [5]
}

test "a stamp is scrubbed in a row that other circumstances change or move" {
  stamp = each(`{$PWD} {now}`, `{now} {$PWD} {dir}`, `{$PWD} {now} {dir} {now | upper}`)
  log = leaking("$PWD", [`now = clock`, `for x in list "src"`, "  append \"\{x} {stamp}\""])
  expect filtered(scrub_path, log).cause_lines() == [2, 5, 6]
}

test "a row that takes two scrubs is scrubbed by the second" {
  log = leaking("$PWD", [`also = $PWD`, `append "{also} {also | upper} {clock}"`])
  expect filtered(scrub_path + ` | replace ($PWD | upper) "."`, log).cause_lines() == [2, 6]
}

test "several lookups can make up what's scrubbed" {
  log = leaking(`"{user}@{$HOST}"`, [`append "By {user}@{$HOST}"`])
  expect filtered(`replace "{user}@{$HOST}" "x"`, log).cause_lines() == [2, 2]
}

test "a stamp is harmless if one copy is scrubbed, and another lookup drops the other" {
  log = leaking("$PWD", [`also = $PWD`, `append "At {also}"`, `append "{also}/tmp"`])
  expect filtered(`drop "{$PWD}/tmp" | ` + scrub_path, log).cause_lines() == [2]
}

test "a variable that's set in just one build can be scrubbed" {
  log = leaking(`$PWD | keep "two"`, [`append "Also in {$PWD | keep "two"}"`])
  expect filtered(`replace ($PWD | keep "two") ""`, log).cause_lines() == [2]
}

test "a copy that only leaks along with another circumstance isn't harmless" {
  log = leaking("$PWD", [
    `also = $PWD`,
    `append "At {also}"`,
    `if clock | keep "2025"`,
    `  append "Late {also | upper}"`,
  ])
  expect filtered(scrub_path, log).cause_lines() == [2, 5, 7]
  expect filtered(scrub_path, log).text().contains(`"Late /ONE"  vs  "Late /TWO"`)
}

test "stamps that only leak together aren't all harmless" {
  log = leaking("$PWD", [
    `a = $PWD`,
    `b = $PWD`,
    `c = $PWD`,
    `append "{a} {b} {c}"`,
    `append "{a}\n{b}\n{c}" | sort | upper | join "" | keep "/ONE/ONE" | count`,
  ])

  // Any one of the three can change with no effect, and a repair needs two.
  expect filtered(scrub_path, log).cause_lines() == [2, 6, 7]
}

test "a row that's half scrubbed keeps its causes" {
  expect filtered(`replace user "x"`, [`append "{$HOME}/{$HOME | upper}"`]).cause_lines()
    == [2, 2, 4]
}

test "a trace doesn't quote a scrubbed row that's joined with the leak" {
  expect filtered(scrub_path + ` | join "+"`, [`dir = $PWD`, `append "{dir}\n{dir | upper}"`])
    .text()
    .contains(`".+/ONE"  vs  ".+/TWO"`)
}

test "a scrub may put in several rows" {
  expect filtered(`replace $PWD "a\nb"`, leaking("$PWD", [`append "At {$PWD}"`])).cause_lines()
    == [2]
}

test "a scrubber isn't blamed for a row that a leak adds to the second build" {
  log = leaking("$PWD", [`if $PWD | keep "two"`, `  append "Debug in {dir}"`])
  expect filtered(scrub_path, log).cause_lines() == [2, 5]
}

test "a stamp in a picked target isn't cleared along with the name that picks it" {
  log: List<Str> = [
    `append read "{user}.part"`,
    "append \"\"\nrule \"%.part\"",
    `word = $HOST | replace "ant" "alice"`,
    `me = user`,
    `append "{word} {me}" | replace user "x"`,
  ]
  expect filtered("unique", log).cause_lines() == [5, 6, 7]
}

test "a row is scrubbed after a replace that only an experiment would apply to it" {
  other = `(user | replace "alice" "BOB" | replace "bob" "alice" | lower)`
  log = leaking("user", ["append $HOME | replace {other} \"y\""])
  expect filtered(`replace user "x"`, log).cause_lines() == [2]
}
