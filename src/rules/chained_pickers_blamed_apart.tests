// Generated recipes in which each picked way goes on to pick another, and the last has a stamp.
import ../book { Book }
import ../cases { Case }
import ./sources { Source }

// Both ways of a link are alike, apart from a label that says which it is. That may be overwritten.
data Link { picker: Source, fork: Fork, keeps_label: Bool }

type Fork = branches | pattern | exact_rules

// The stamp is written out, or else it decides that just one build writes a line.
type Stamp = written | condition(Turn) | one_round(Turn)
type Turn = first | second

data Chain { links: List<Link>, source: Source, stamp: Stamp } where links.size <= 3

// Some lines of a rule, and the further rules that they read. A comment names each lookup.
data Piece { body: List<Text>, rules: List<Text> = [] }

fn indented(lines: [Text]) -> List<Text> { lines.map(line => "  {line}") }

fn Source.only_in(self, turn: Turn) -> Text {
  "{@value} | equals \"{if turn is :first { @first } else { @second }}\""
}

fn Chain.stamp_lines(self) -> List<Text> {
  match @stamp {
    :written => ["append {@source.value} # stamp"]
    :condition(turn) => ["if {@source.only_in(turn)} # stamp", `  append "Stamped"`]
    :one_round(turn) => ["for item in {@source.only_in(turn)} # stamp", `  append "Stamped"`]
  }
}

fn Link.around(self, n: Int, inner: Piece) -> Piece {
  picker = @picker
  one = indented(["append \"Label {n}: one\""] + inner.body)
  other = indented(["append \"Label {n}: other\""] + inner.body)
  reader = "append read \"\{{picker.value}}.{n}\" # picker {n}"
  match @fork {
    :branches => Piece {
      body: ["if {picker.only_in(:first)} # picker {n}"] + one + ["else"] + other,
      rules: inner.rules,
    }
    :pattern => Piece {
      body: [reader],
      rules: ["rule \"%.{n}\"", "  append \"Label {n}: \{stem}\""]
        + indented(inner.body)
        + inner.rules,
    }
    :exact_rules => Piece {
      body: [reader],
      rules: ["rule \"{picker.first}.{n}\""]
        + one
        + ["rule \"{picker.second}.{n}\""]
        + other
        + inner.rules,
    }
  }
}

fn Chain.recipes(self) -> Book {
  var piece = Piece { body: @stamp_lines() }, goal = `  write read "all"`
  for n, link in reverse @links {
    piece = link.around(n, piece)
    if not link.keeps_label { goal.add(" | overwrite \"Label {n}: \" \"\"") }
  }

  top: List<Text> = [`file "a"`, `file "b"`, `rule "out"`, goal, `rule "all"`]
  book.parse((top + indented(piece.body) + piece.rules).join("\n"))
}

test "a chain's stamp is blamed, and each picker exactly when its label is kept" (chain: Chain) {
  set_time_limit(120s)
  var kept: List<Text> = ["stamp"]
  for n, link in chain.links {
    if link.keeps_label { kept.push("picker {n}") }
  }

  case = Case(chain.recipes())
  expect case.comments_on(case.cause_lines()).sorted() == kept.sorted()
}
