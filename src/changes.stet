// Finds the rows of one step that were changed, added or reordered, and not merely shifted.
import ./rows { Label, Row }

// For each build, those rows' positions. Each has the row that's in its place in the other build,
// unless it was added.
pub type Changes = List<Map<Size, Size?>>

pub fn between(ones: [Row], others: [Row]) -> Changes {
  var changes: Changes = [Map(), Map()]
  other_ways = unpaired_by_way(others)
  for way, own in unpaired_by_way(ones) {
    // Rows that were made the same way can only be matched up if none of them was added.
    matches = other_ways.get(way) else continue
    if matches.size != own.size { continue }
    for rank, at in own {
      changes[0][at] = matches[rank]
      changes[1][matches[rank]] = at
    }
  }

  // A changed row counts as one that both builds have, since others can move past it.
  var shared: List<List<Size>> = [[], []], names: List<List<(Size?, Str)>> = [[], []]
  for side, rows in [ones, others] {
    for at, row in rows {
      if row.status is not :unpaired {
        names[side].push((none, row.text))
      } else if changes[side].get_or_insert(at, none) is some(partner) {
        names[side].push((if side == 0 { at } else { partner }, ""))
      } else {
        continue
      }

      shared[side].push(at)
    }
  }

  for rank in reordered(names[0], names[1]) {
    _ = changes[0].get_or_insert(shared[0][rank], shared[1][rank])
    _ = changes[1].get_or_insert(shared[1][rank], shared[0][rank])
  }

  changes
}

fn unpaired_by_way(rows: [Row]) -> Map<Label, List<Size>> {
  var positions = Map<Label, List<Size>>()
  for at, row in rows {
    if row.status is :unpaired { positions.get_or_insert(row.way, []).push(at) }
  }

  positions
}

// The positions of the items that pass others or are passed, between two orders of the same items.
// The middle one of a reversed list is among them, though it's where it was.
fn reordered<T: Key + Copy>(ones: [T], others: [T]) -> List<Size> {
  var positions = List<Size>(), surplus = Map<T, Int>()
  for at, one in ones {
    if surplus.is_empty() and one == others[at] { continue }
    positions.push(at)
    for (item, change) in [(one, 1), (others[at], -1)] {
      surplus.get_or_insert(item, 0) += change
      if surplus[item] == 0 { _ = surplus.swap_remove(item) }
    }
  }

  positions
}

expect reordered<Int>([1, 2, 3, 4, 5], [1, 4, 3, 2, 5]) == [1, 2, 3]
expect reordered<Int>([1, 2, 1, 1], [2, 1, 1, 1]) == [0, 1]
