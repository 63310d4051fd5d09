// Keeps scrubbed rows scrubbed in an experiment. If a stamp is changed and its scrubber isn't, or
// the other way round, `replace` looks for the wrong text, and leaves a difference that no real
// build has.
import ./expressions { Place }
import ./lines

pub type Scrubs = Map<Place, Scrub>

// What's known about one `replace`, over all its targets and rounds.
pub type Scrub {
  // What the scrubbed rows come out as.
  results: Set<Text> = Set(),
  // For each text that's looked for, what other builds look for in the same rows.
  alternatives: Map<Text, Set<Text>> = Map(),
  // A row may look just like a scrubbed one, and not be. This has the turns at which those come.
  lookalikes: Set<Turn> = Set(),
  // Whether a row that only has another build's text is scrubbed, whatever else has changed in it.
  takes_any_row: Bool = false,
}

pub fn Scrub.new() -> Scrub { Scrub {} }

pub fn Scrub.add_result(edit self, made: Text) { _ = @results.add(made) }

// Notes that two builds look for these texts in the same row.
pub fn Scrub.add_alternatives(edit self, one: Text, other: Text) {
  _ = @alternatives.get_or_insert(one, Set()).add(other)
  _ = @alternatives.get_or_insert(other, Set()).add(one)
}

pub fn Scrub.add_lookalike(edit self, turn: Turn) { _ = @lookalikes.add(turn) }

// For an experiment that also changes other stamps in the scrubbed rows, so that those can't be
// known by their results.
pub fn extend_to_any_row(edit scrubs: Scrubs) {
  for _, edit scrub in scrubs { scrub.takes_any_row = true }
}

// A result, and how many earlier rows could have come out as it.
pub type Turn = (Text, Size)

// How many rows of a build could have come out as each result, so far.
pub type Tally = Map<Text, Size>

// The texts that a `replace` is given, and what other builds look for in place of `sought`.
pub data Search { sought: Str, new: Str, others: List<Text> }

pub fn Scrub.search(self, sought: Str, new: Str) -> Search {
  from sought, new

  Search { sought, new, others: @alternatives.get(sought)?.keys() else [] }
}

fn Search.finds_any(self, row: Str) -> Bool {
  row.contains(@sought) or @others.any(other => row.contains(other))
}

// A row's turn, if it looks like a scrubbed one.
pub fn Scrub.next_turn(self, edit tally: Tally, row: Str, search: Search) -> Turn? {
  if not search.finds_any(row) { return none }

  made = try @result_for(row, search)
  edit count = tally.get_or_insert(made, 0)
  count += 1
  (made, count - 1)
}

fn Scrub.result_for(self, row: Str, search: Search) -> Text? {
  Search { sought, new, others } = search
  own = row.replace(sought, new)
  if @results.has(own) { return own }

  for other in others {
    // A row may have both texts, and one of them may be part of the other.
    theirs = row.replace(other, new)
    for made in [theirs, theirs.replace(sought, new), own.replace(other, new)] {
      if @results.has(made) { return made }
    }
  }

  if not @takes_any_row or own != row { return none }
  row.replace(try others.first_where(other => row.contains(other)), new)
}

// What a `replace` makes, and the rows of its input that it would have got wrong.
pub data Scrubbed { text: Text = "", mended: Map<Size, Text> = Map() }

pub fn Scrub.apply(self, edit tally: Tally, input: Str, search: Search) -> Scrubbed {
  var all = Scrubbed {}
  for at, row in lines.split(input) {
    if not search.finds_any(row) {
      all.text.add(row)
    } else {
      plain = row.replace(search.sought, search.new)
      if @next_turn(edit tally, row, search) is some(turn)
          and turn.0 != plain
          and not @lookalikes.has(turn) {
        all.mended[at] = "{turn.0}\n"
        all.text.add(turn.0)
      } else {
        all.text.add(plain)
      }
    }

    all.text.push('\n')
  }

  all
}
