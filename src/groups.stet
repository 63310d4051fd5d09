// Lookups can cancel each other, as when one writes the user's name and another replaces it. Then
// changing either alone spoils the output, so they have to be tried together.
import ./environment { Circumstance }
import ./sites { Lookup }

// Trying every combination of n things takes 2^n builds.
pub const max_combined = 10

// The groups that are worth trying. Lookups of one circumstance are combined in every way if there
// are few. If there are many, those that are written at one place, as in a pattern rule, stay
// together. If there are many places too, they're only tried all at once.
pub fn candidates(lookups: [Lookup]) -> List<List<Lookup>> {
  var groups = List<List<Lookup>>()
  for circumstance in circumstances(lookups) {
    members = lookups.filter(lookup => lookup.question.circumstance() == circumstance)
    places = by_place(members)
    if members.size <= max_combined {
      groups.append(unions(members.map(lookup => [lookup])))
    } else if places.size <= max_combined {
      groups.append(unions(places))
    } else {
      groups.push(members)
    }
  }

  groups
}

// The lookups of two circumstances or more, for each choice of them.
pub fn across_circumstances(lookups: [Lookup]) -> List<List<Lookup>> {
  parts = lookups.group_by(lookup => lookup.question.circumstance()).values()
  unions(parts).filter(union => not parts.has(union))
}

// What these lookups ask about, in the order of the report's table.
pub fn circumstances(lookups: [Lookup]) -> List<Circumstance> {
  claim every lookup in lookups { result.has(lookup.question.circumstance()) }
  claim every each in result {
    any lookup in lookups { lookup.question.circumstance() == each }
  }

  asked = Set.of(lookups.map(lookup => lookup.question.circumstance()))
  asked.keys().sorted_by(each => each.rank())
}

pub fn by_place(lookups: [Lookup]) -> List<List<Lookup>> {
  claim every group in result {
    every lookup in group { lookups.has(lookup) }
  }

  claim result.is_empty() == lookups.is_empty()

  lookups.group_by(lookup => lookup.site.place).values()
}

// Whether `candidates` has every combination within each circumstance.
pub fn are_all_tried(lookups: [Lookup]) -> Bool {
  circumstances(lookups).all(circumstance => {
    lookups.count(lookup => lookup.question.circumstance() == circumstance) <= max_combined
  })
}

// Every union of one or more parts. Each comes before the unions that it contains.
pub fn unions<T: Copy>(parts: [List<T>]) -> List<List<T>> {
  var all: List<List<T>> = [[]]
  for part in parts { all.append(all.map(union => union + part)) }
  all[1..].reversed()
}

expect unions<Int>([]) == []
expect unions<Int>([[1], [2, 3]]) == [[1, 2, 3], [2, 3], [1]]
