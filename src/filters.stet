// The operations that can follow a `|` in a recipe. None of them can see the environment.
import crc
import unicode
import ./lines

pub table Filter | argument_count: Int {
  sort           | 0
  reverse        | 0
  unique         | 0
  first          | 0
  last           | 0
  count          | 0
  upper          | 0
  lower          | 0
  checksum       | 0
  join           | 1
  keep           | 1
  drop           | 1
  equals         | 1
  after          | 1
  before         | 1
  replace        | 2
  overwrite      | 2
}

pub fn Filter.apply(self, input: Str, arguments: [Str]) -> Text {
  require arguments.size == @argument_count

  // `sort` gives the same lines, in order.
  claim if self is :sort { result == lines.joined(lines.split(input).sorted()) }

  // `overwrite` replaces the rest of each line that has the prefix, and leaves the other lines.
  claim if self is :overwrite {
    result == lines.joined(lines.split(input).map(row => {
      if row.starts_with(arguments[0]) {
        arguments[0].bytes + arguments[1].bytes
      } else {
        row.bytes
      }
    }))
  }

  rows = lines.split(input)
  match self {
    :sort => lines.join(rows.sorted())
    :reverse => lines.join(rows.reversed())
    :unique => without_repeats(rows)
    :first => lines.join(rows.first_items(1))
    :last => lines.join(rows.last_items(1))
    :count => "{rows.size}\n"
    :upper => unicode.upper(input)
    :lower => unicode.lower(input)
    :checksum => "{crc.crc32(0, input).hex(8)}\n"
    :join => if rows.is_empty() { "" } else { "{rows.join(arguments[0])}\n" }
    :keep => lines.join(rows.filter(row => row.contains(arguments[0])))
    :drop => lines.join(rows.filter(row => not row.contains(arguments[0])))
    :equals => lines.join(rows.filter(row => row == arguments[0]))
    :after => lines.join(rows.filter_map(row => row.strip_prefix(arguments[0])))
    :before => lines.join(rows.map(row => row.cut_text(arguments[0]).0))
    :replace => rewrite(rows, row => row.replace(arguments[0], arguments[1]))
    :overwrite => rewrite(rows, row => overwritten(row, arguments[0], arguments[1]))
  }
}

fn without_repeats(rows: [Str]) -> Text {
  var seen = Set<Text>(), value = ""
  for row in rows {
    if seen.add(row) { value.add("{row}\n") }
  }

  value
}

fn rewrite(rows: [Str], change: fn(Str) -> Text) -> Text {
  var value = ""
  for row in rows { value.add("{change(row)}\n") }
  value
}

fn overwritten(row: Str, prefix: Str, rest: Str) -> Text {
  if row.starts_with(prefix) { "{prefix}{rest}" } else { row }
}

// Nothing of the lines' order is left after `sort`.
pub proof fn sort_erases_order(one: Str, other: Str) {
  require is_permutation(lines.split(one), lines.split(other))
  claim Filter.sort.apply(one, []) == Filter.sort.apply(other, [])
}

// Nothing that followed the prefix is left after `overwrite`.
pub proof fn overwrite_erases_rest(one: Str, other: Str, prefix: Str, rest: Str) {
  spec ones = lines.split(one)
  spec others = lines.split(other)

  require ones.size == others.size
  require every at, row in ones {
    row == others[at] or (row.starts_with(prefix) and others[at].starts_with(prefix))
  }

  claim Filter.overwrite.apply(one, [prefix, rest]) == Filter.overwrite.apply(other, [prefix, rest])
}
