// Keeps scrubbed rows scrubbed in an experiment. If a stamp is changed and its scrubber isn't, or
// the other way round, `replace` looks for the wrong text, and leaves a difference that no real
// build has.
import ./expressions { Place }
import ./lines

pub type Scrubs = Map<Place, Scrub>

// What's known about one `replace`, over all its targets and rounds.
pub data Scrub {
  // What the scrubbed rows come out as.
  results: Set<Text> = Set(),
  // For each text that's looked for, what other builds look for in the same rows.
  alternatives: Map<Text, Set<Text>> = Map(),
  // A row may look just like a scrubbed one, and not be. This has the turns at which those come.
  lookalikes: Set<Turn> = Set(),
}

// A result, and how many earlier rows could have come out as it.
pub type Turn = (Text, Size)

// How many rows of a build could have come out as each result, so far.
pub type Tally = Map<Text, Size>

// A row's turn, if it looks like a scrubbed one.
pub fn Scrub.next_turn(self, edit tally: Tally, row: Str, sought: Str, new: Str) -> Turn? {
  made = try @result_for(row, sought, new)
  edit count = tally.get_or_insert(made, 0)
  count += 1
  (made, count - 1)
}

fn Scrub.result_for(self, row: Str, sought: Str, new: Str) -> Text? {
  others = try @alternatives.get(sought)
  if not row.contains(sought) and not others.any(other => row.contains(other)) { return none }

  own = row.replace(sought, new)
  if @results.has(own) { return own }

  for other in others {
    // A row may have both texts, and one of them may be part of the other.
    theirs = row.replace(other, new)
    for made in [theirs, theirs.replace(sought, new), own.replace(other, new)] {
      if @results.has(made) { return made }
    }
  }

  none
}

// What a `replace` makes, and the rows of its input that it would have got wrong.
pub data Scrubbed { text: Text = "", mended: Map<Size, Text> = Map() }

pub fn Scrub.apply(self, edit tally: Tally, input: Str, sought: Str, new: Str) -> Scrubbed {
  var all = Scrubbed {}
  for at, row in lines.split(input) {
    var made = row.replace(sought, new)
    if @next_turn(edit tally, row, sought, new) is some(turn)
        and turn.0 != made
        and not @lookalikes.has(turn) {
      made = turn.0
      all.mended[at] = "{made}\n"
    }

    all.text.add(made)
    all.text.push('\n')
  }

  all
}
