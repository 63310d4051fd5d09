import ./book
import ./build

// For each row of this expression's value, the rows of `text` that it came from.
fn sources(expression: Str) -> List<List<(Size, Share)>> {
  recipes = "rule \"out\"\n  text = \"b: 1\\na: 2\\nb: 1\"\n  write {expression}"
  steps = build.traced_with_operands(book.parse(recipes), :first, "out")
  of_step(steps, steps[steps.size - 3]).map(parts => parts.map(part => (part.row, part.share)))
}

fn source_rows(expression: Str) -> List<List<Size>> {
  sources(expression).map(parts => parts.map(part => part.0))
}

test "rows are followed through filters" {
  expect source_rows(`text | sort`) == [[1], [0], [2]]
  expect source_rows(`text | reverse`) == [[2], [1], [0]]
  expect source_rows(`text | last`) == [[2]]
  expect source_rows(`text | unique`) == [[0, 2], [1]]
  expect source_rows(`text | drop "a"`) == [[0], [2]]
  expect source_rows(`text | replace "a" "\n"`) == [[0], [1], [1], [2]]
  expect source_rows(`text | checksum`) == [[0, 1, 2]]
  expect source_rows(`text | join ",\n"`) == [[0], [1], [2]]
}

test "only the prefix of an overwritten row is left" {
  expect sources(`text | overwrite "a: " "0"`)
    == [[(0, :copied(0))], [(1, :prefix(3))], [(2, :copied(0))]]
}

test "a string puts rows side by side" {
  expect sources(`"<{text}>{text | first}\nend"`)
    == [[(0, :copied(1))], [(1, :copied(0))], [(2, :copied(0)), (0, :copied(5))], []]
}

type Short = List<Int> where it.size <= 3
const texts: List<Text> = ["", "a", "b", `a\nb`, `\n`]

fn literal(choices: [Int]) -> Text {
  "\"" + choices.map(choice => texts[choice.floor_mod(texts.size)]).join(`\n`) + "\""
}

test "every row has a lineage, in rows that exist" (filter: Filter, input: Short, given: Short) {
  stage = "{filter.name}" + " given".repeat(filter.argument_count)
  recipes = """
    rule "out"
      given = {literal(given)} | drop "b"
      for row in {literal(input)} | drop "b" | {stage}
        append "\{given}\{row}\{given}" | {stage}
    """
  steps = build.traced_with_operands(book.parse(recipes), :first, "out")
  for step in steps {
    rows = of_step(steps, step)
    expect rows.size == lines.split(step.value).size
    for part in rows.join([]) { expect part.row < lines.split(steps[part.input].value).size }
  }
}
