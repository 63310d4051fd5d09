// Says where each row of a step's value came from. A row is a line of a value, and not of a recipe.
import ./filters { Filter }
import ./lines
import ./trace { Operand, Step, StepId }

// A row of an input, and how it went into the row that it's part of.
pub data Part { input: StepId, row: Size, share: Share }

pub type Share =
  | copied(column: Size)
  | prefix(bytes: Size)  // the rest was overwritten
  | mixed                // any of its bytes may have affected any of the result

// How many of the part's leading bytes are behind that many of the row's.
pub fn Share.behind(self, bytes: Int) -> Int {
  match self {
    :copied(column) => bytes - column
    :prefix(kept) => min(bytes, kept)
    :mixed => Int.max_value()
  }
}

// The parts of each row. Constants are left out, and so are names, conditions and arguments.
pub fn of_step(steps: [Step], step: Step) -> List<List<Part>> {
  if step.kept_rows is some(kept) {
    return kept.map(row => step.inputs.map(input => Part { input, row, share: :copied(0) }))
  }

  match step.action {
    :assign | :append | :write | :finish => copies(steps, step, step.inputs)
    :read_file => copies(steps, step, step.inputs.filter(input => steps[input].action is :finish))
    :loop_item => {
      row = step.key.iterations.last() else panic("an item is in a loop")
      [step.inputs.map(input => Part { input, row, share: :copied(0) })]
    }
    :template => glue(step.operands.flat_map(operand => pieces(steps, operand)))
    :filter(filter) => filtered(steps, step, filter)
    :lookup(_) | :branch => copies(steps, step, [])
  }
}

fn copies(steps: [Step], step: Step, inputs: [StepId]) -> List<List<Part>> {
  if inputs.is_empty() { return lines.split(step.value).map(_ => List<Part>()) }

  var rows = List<List<Part>>()
  for input in inputs {
    for row in 0..lines.split(steps[input].value).size {
      rows.push([Part { input, row, share: :copied(0) }])
    }
  }

  rows
}

// A row of an operand, on its way into a string. It goes on the end of the row before, unless it
// starts one.
data Piece { size: Size, starts_row: Bool, input: StepId? = none, row: Size = 0 }

fn pieces(steps: [Step], operand: Operand) -> List<Piece> {
  input: StepId? = if operand is :made_by(id) { id } else { none }
  rows = lines.split(operand.text(steps))
  List.filled_by(rows.size, row => Piece { size: rows[row].size, starts_row: row > 0, input, row })
}

fn glue(all: [Piece]) -> List<List<Part>> {
  var rows: List<List<Part>> = [[]], column = 0
  for piece in all {
    if piece.starts_row {
      rows.push([])
      column = 0
    }

    if piece.input is some(input) {
      rows[rows.size - 1].push(Part { input, row: piece.row, share: :copied(column) })
    }

    column += piece.size
  }

  rows
}

fn filtered(steps: [Step], step: Step, filter: Filter) -> List<List<Part>> {
  :made_by(input) = step.operands[0] else return copies(steps, step, [])
  rows = lines.split(steps[input].value)
  copied = List.filled_by(rows.size, row => Part { input, row, share: :copied(0) })
  mixed = copied.map(part => Part { ..part, share: :mixed })
  match filter {
    :sort => apart(copied.sorted_by(part => rows[part.row]))
    :reverse => apart(copied.reversed())
    :first => apart(copied.first_items(1))
    :last => apart(copied.last_items(1))
    :unique => mixed.group_by(part => "{rows[part.row]}").values()
    :count | :checksum => [mixed]
    :join => joined(pieces(steps, step.operands[0]), pieces(steps, step.operands[1]))
    :upper | :lower | :keep | :drop | :equals | :after | :before | :replace | :overwrite => {
      given = arguments(steps, step)
      mixed.flat_map(part => {
        share = share_of(filter, rows[part.row], given)
        made = step.mended.get(part.row) else filter.apply("{rows[part.row]}\n", given)
        lines.split(made).map(_ => [Part { ..part, share }])
      })
    }
  }
}

fn apart(parts: [Part]) -> List<List<Part>> { parts.map(part => [part]) }

fn joined(rows: [Piece], separator: [Piece]) -> List<List<Part>> {
  if rows.is_empty() { return [] }

  var all = List<Piece>()
  for at, row in rows {
    if at > 0 {
      all.append(separator.map(piece => Piece { ..piece, input: none }))
    }

    all.push(Piece { ..row, starts_row: false })
  }

  glue(all)
}

fn share_of(filter: Filter, row: Str, given: [Str]) -> Share {
  if filter is not :overwrite { return :mixed }
  if row.starts_with(given[0]) { :prefix(given[0].size) } else { :copied(0) }
}

// What a filter's step was given, after its input.
pub fn arguments(steps: [Step], step: Step) -> List<Str> {
  step.operands[1..].map(operand => lines.inline_text(operand.text(steps)))
}
