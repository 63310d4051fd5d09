// Generated packages in which the two builds treat each part differently. The model only knows what
// each build does to a part, and not which build comes first.
import ../book { Book }
import ../cases { Case }

// A part's lookup is written out, or else it makes just one build add a row.
table Source    | value: Str            | rows: (Str, Str) | is_stamp: Bool {
  user          | "user"                | ("alice", "bob") | true
  clock         | `clock | before "-"`  | ("2024", "2025") | true
  path          | "$PWD"                | ("/one", "/two") | true
  listing       | `list "." | join "+"` | ("a+b", "b+a")   | true
  row_in_first  | "$OLD"                | ("row", "")      | false
  row_in_second | "$NEW"                | ("", "row")      | false
}

// What one build does to a part. `copied` and `missed` have a scrubbed copy too. `merged` adds a
// row with the first build's stamp, and `merged_late` one with the second's, before `unique`.
table Fate    | keeps_stamp: Bool | keeps_row: Bool {
  kept        | true              | true
  copied      | true              | true
  missed      | true              | true
  scrubbed    | false             | true
  overwritten | false             | true
  merged      | false             | true
  merged_late | false             | true
  assigned    | false             | false
  written     | false             | false
}

fn Fate.lines(self, source: Source, n: Int) -> List<Text> {
  merge = `unique | overwrite "Part " "none"`
  scrub = "replace ({source.value}) \".\""
  match self {
    :kept => [`text = text`]
    :copied => ["text = \"\{text | {scrub}}\\n\{text}\""]
    :missed => ["text = \"\{text}\\n\{text | checksum}\" | {scrub}"]
    :scrubbed => ["text = text | {scrub}"]
    :overwritten => [`text = text | overwrite "Part " "none"`]
    :merged => ["text = \"\{text}\\nPart {n} {source.rows.0}\" | {merge}"]
    :merged_late => ["text = \"Part {n} {source.rows.1}\\n\{text}\" | {merge}"]
    :assigned => [`text = "Stub"`]
    :written => [`append text`, `write "Stub"`, `text = "End"`]
  }
}

table Switch | in_first: Str {
  variable   | "$OLD"
  user       | `user | equals "alice"`
}

data Part { source: Source, switch: Switch, fates: (Fate, Fate), is_ignored: Bool }

// A row has no stamp to scrub.
fn Part.fate(self, side: Int) -> Fate {
  fate = if side == 0 { @fates.0 } else { @fates.1 }
  if not @source.is_stamp and fate is :copied | :missed | :scrubbed | :merged | :merged_late {
    :kept
  } else {
    fate
  }
}

fn Part.is_kept_by(self, side: Int) -> Bool {
  if @source.is_stamp { return @fate(side).keeps_stamp }
  @fate(side).keeps_row and (if side == 0 { @source.rows.0 } else { @source.rows.1 }) != ""
}

// A comment names the part's own lookup.
fn Part.rules(self, n: Int) -> Text {
  made: Text = if @source.is_stamp {
    "append \"Part {n} \{{@source.value}}\" # part {n}"
  } else {
    "if {@source.value} # part {n}\n    append \"Part {n} row\""
  }

  """
    rule "made{n}"
      {made}
    rule "part{n}"
      text = read "made{n}"
      if {@switch.in_first}
        {@fate(0).lines(@source, n).join("\n    ")}
      else
        {@fate(1).lines(@source, n).join("\n    ")}
      append text

    """
}

type Parts = List<Part> where it.size <= 2

fn recipes_for(parts: [Part]) -> Book {
  var goal = "rule \"out\"\n  append \"Zone \{$TZ}\"\n", rules = ""
  for n, part in parts {
    label = if part.is_ignored { "Sig" } else { "Row" }
    goal.add("  for row in read \"part{n}\"\n    append \"{label} {n}: \{row}\"\n")
    rules.add(part.rules(n))
  }

  book.parse(
    goal + rules + """
      file "a"
      file "b"
      vary $TZ "utc" "cet"
      vary $PWD "/one" "/two"
      vary $OLD "1" unset
      vary $NEW unset "1"
      """
  )
}

// Whether the report blames each part's lookup, and whether it calls it harmless.
fn treatments(parts: [Part]) -> List<(Bool, Bool)> {
  prefixes: List<Str> = if parts.any(part => part.is_ignored) { ["Sig"] } else { [] }
  case = Case(recipes_for(parts), ignoring: prefixes)
  expect case.found.causes.all(cause => not cause.route.is_empty())

  causes = case.comments_on(case.cause_lines())
  harmless = case.comments_on(case.harmless_lines())
  List.filled_by(parts.size, n => (causes.has("part {n}"), harmless.has("part {n}")))
}

test "a lookup is a cause if either output keeps its stamp or its row" (parts: Parts) {
  set_time_limit(120s)
  for n, (is_cause, is_harmless) in treatments(parts) {
    part = parts[n]
    if not part.is_kept_by(0) and not part.is_kept_by(1) { continue }

    expect not is_harmless
    expect is_cause != part.is_ignored
  }
}

// Whether the part's stamp or row is overwritten wherever it's made, and doesn't decide how many
// rows are left. A scrub that only the first build runs is another matter.
fn Part.is_overwritten(self) -> Bool {
  if @is_kept_by(0) or @is_kept_by(1) or @fate(0) is :scrubbed { return false }

  @fate(1) is not :merged and not [0, 1].all(side => @fate(side) is :merged | :merged_late)
}

test "a lookup is harmless if it's overwritten in every build that made it" (parts: Parts) {
  set_time_limit(120s)
  for n, (is_cause, is_harmless) in treatments(parts) {
    if parts[n].is_overwritten() { expect is_harmless and not is_cause }
  }
}
