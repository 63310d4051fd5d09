// Finds the rows of each step's value that differ between two builds.
import splitmix
import ./divergence { Divergence, Id }
import ./lineage { Part }
import ./lines
import ./trace { Step }

// A hash, since looking each one up in a table took most of the time.
pub type Label = u64

pub data Row {
  text: Text,
  parts: List<Part>,
  // Rows have the same `way` if the same operations carried them here. They have the same `origin`
  // if that was also in the same targets and rounds, and from the same row.
  way: Label,
  origin: Label,
  status: Status = :unpaired,
}

// A row is unpaired if the other build's value has no equal row to spare.
pub type Status = unpaired | paired | moved | unchanged

pub fn Row.differs(self) -> Bool { @status is :unpaired | :moved }

// The rows of each step, for each build. `both` compares these two traces.
pub fn compare(
  both: Divergence,
  first: [Step],
  second: [Step],
) -> (List<List<Row>>, List<List<Row>>) {
  (first_ids, second_ids) = both.step_ids
  var ones = rows_of(first, first_ids), others = rows_of(second, second_ids)
  for other, at in second_ids {
    // The first build's steps are the first nodes, in order.
    if at >= first.size { continue }

    if both.differs(at) {
      compare_rows(edit ones[at], edit others[other])
    } else {
      for edit row in ones[at] { row.status = :unchanged }
      for edit row in others[other] { row.status = :unchanged }
    }
  }

  (ones, others)
}

// `ids` has a number for each step, which is the same in every build that runs it.
pub fn rows_of(steps: [Step], ids: [Id]) -> List<List<Row>> {
  var all = List<List<Row>>()
  for position, step in steps {
    place = step.key.site.place
    own_way = label(u64(place.line), u64(place.column))
    own_origin = label(0, u64(ids[position]))
    texts = lines.split(step.value)
    var rows = List<Row>()
    rows.reserve(texts.size)
    for at, parts in take lineage.of_step(steps, step) {
      (way, origin) = if parts.first() is some(part) {
        source = all[part.input][part.row]
        (label(own_way, source.way), label(own_origin, source.origin))
      } else {
        (own_way, label(own_origin, u64(at)))
      }

      rows.push(Row { text: texts[at], parts, way, origin })
    }

    all.push(rows)
  }

  all
}

fn label(one: u64, other: u64) -> Label {
  splitmix.mix(splitmix.mix(one +% splitmix.increment) +% other)
}

// The positions of the texts that the other list lacks, or has in another order.
pub fn differing_texts(first: [Str], second: [Str]) -> (List<Size>, List<Size>) {
  var ones = first.map(text => Row { text, parts: [], way: 0, origin: 0 })
  var others = second.map(text => Row { text, parts: [], way: 1, origin: 1 })
  compare_rows(edit ones, edit others)
  (positions_where(ones, row => row.differs()), positions_where(others, row => row.differs()))
}

// The rows of one output that another lacks, or has in another order.
pub fn own_texts(output: Str, other: Str) -> List<Text> {
  all = lines.split(output)
  differing_texts(all, lines.split(other)).0.map(at => "{all[at]}")
}

// Equal rows are paired, those with the most in common first. A row whose origin has the same text
// in both builds isn't the one to blame if their order has changed.
fn compare_rows(edit ones: List<Row>, edit others: List<Row>) {
  pair(edit ones, edit others, :unchanged, row => row.origin)
  pair(edit ones, edit others, :paired, row => row.way)
  pair(edit ones, edit others, :paired, _ => 0)

  other_order = paired_positions(others)
  for rank, at in paired_positions(ones) {
    other = other_order[rank]
    if ones[at].text == others[other].text { continue }
    if ones[at].status is :paired { ones[at].status = :moved }
    if others[other].status is :paired { others[other].status = :moved }
  }
}

// Gives a status to unpaired rows that have the same text and label, two at a time.
fn pair(edit ones: List<Row>, edit others: List<Row>, status: Status, label_of: fn(Row) -> Label) {
  var spare = Map<(Label, Text), List<Size>>()
  for at, row in reverse others {
    if row.status is :unpaired { spare.get_or_insert((label_of(row), row.text), []).push(at) }
  }

  for edit row in ones {
    if row.status is not :unpaired { continue }
    edit matches = spare.get((label_of(row), row.text)) else continue
    other = matches.pop() else continue
    row.status = status
    others[other].status = status
  }
}

fn paired_positions(rows: [Row]) -> List<Size> {
  positions_where(rows, row => row.status is not :unpaired)
}

fn positions_where(rows: [Row], holds: fn(Row) -> Bool) -> List<Size> {
  var positions = List<Size>()
  for at, row in rows {
    if holds(row) { positions.push(at) }
  }

  positions
}
