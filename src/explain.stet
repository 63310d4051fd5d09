// Puts the findings about one goal into words.
import ./book { Book }
import ./divergence { Ending, Pair }
import ./environment { Question }
import ./findings { Cause, Findings, Harmless }
import ./groups
import ./lines
import ./report { quoted }
import ./sites { Lookup, Site }
import ./trace { Action }

pub const cause_heading = "\n  CAUSE: "

pub fn findings(book: Book, found: Findings) -> Text {
  // The causes come first, and each is written once.
  claim result.starts_with(cause_heading) == not found.causes.is_empty()
  claim found.causes.flat_map(each => cause(book, each).bytes).is_prefix_of(result)
  claim cause.calls.size == found.causes.size

  var text = ""
  for each in found.causes { text.add(cause(book, each)) }
  for each in found.harmless { text.add("\n" + harmless(each)) }
  if not found.are_all_groups_tried {
    text.add(
      "\n  More than {groups.max_combined} lookups of one kind matter, so they weren't tried in"
    )
    text.add(" every combination.\n  If some causes cancel each other, they may be harmless.\n")
  }

  text
}

fn cause(book: Book, found: Cause) -> Text {
  claim result.starts_with(cause_heading)

  var text = "{cause_heading}{lookup_name(found.lookup)}\n{traced(book, found.route)}"
  (one, other) = answers(book, found.lookup.question)
  text.add("    It saw {one} in the first build, and {other} in the second.\n")
  text + others("is also a cause", found.others)
}

// Two answers that differ. Only an unset variable can then have no lines.
fn answers(book: Book, question: Question) -> (Text, Text) {
  (first, second) = book.answers(question)
  (one, other) = excerpts(lines.inline_text(first), lines.inline_text(second))
  (
    if first.is_empty() { report.unset } else { one },
    if second.is_empty() { report.unset } else { other },
  )
}

fn traced(book: Book, route: [Pair]) -> Text {
  if route.is_empty() {
    return "    No trace is shown, since none could be checked.\n"
  }

  var text = "    Traced back from the output:\n"

  // Each line is shown once, with the last value that it made. A rule's first line makes none.
  steps = route.filter(pair => pair.action is not :finish)
  by_line = steps.chunks_by(pair => (pair.key.site.target, pair.key.site.place.line)).list()
  for on_line in reverse by_line {
    last = on_line[on_line.size - 1]
    site = last.key.site
    text.add("      {site.target}, line {site.place.line}: {book.line(site.place.line).trim()}\n")
    text.add("        {contrast(last.first, last.second)}\n")
  }

  text
}

fn harmless(found: Harmless) -> Text {
  "  HARMLESS: {lookup_name(found.lookup)}\n    {ending(found.ending)}\n"
    + others("is also harmless", found.others)
}

fn ending(end: Ending) -> Text {
  match end {
    :evened_out(by) => "Its difference is gone after {step_name(by)}."
    :overwritten(by) => "Its difference is overwritten by {step_name(by)}."
    :unused => "On its own, it has no effect on the output."
  }
}

fn others(verdict: Str, lookups: [Lookup]) -> Text {
  if lookups.is_empty() { return "" }

  names = lookups.map(lookup => match lookup.question {
    :listing(folder) => "{lookup.site.target} (listing {quoted(folder)})"
    :clock | :user | :variable(_) => lookup.site.target
  })

  "    This operation {verdict} in {names.join(", ")}.\n"
}

fn lookup_name(lookup: Lookup) -> Text {
  "{action_name(:lookup(lookup.question))} {location(lookup.site)}"
}

fn step_name(pair: Pair) -> Text { "{action_name(pair.action)} {location(pair.key.site)}" }

fn location(site: Site) -> Text {
  "at line {site.place.line}, column {site.place.column}, making {site.target}"
}

fn action_name(action: Action) -> Text {
  match action {
    :lookup(:clock) => "`clock`"
    :lookup(:user) => "`user`"
    :lookup(:listing(folder)) => "`list {quoted(folder)}`"
    :lookup(:variable(name)) => "`${name}`"
    :filter(filter) => "`{filter.name}`"
    :read_file => "`read`"
    :append => "`append`"
    :write => "`write`"
    :branch => "`if`"
    :loop_item => "`for`"
    :template => "the string"
    :assign => "the assignment"
    :finish => "the rule"
  }
}

// Shows the first line in which a step's two values differ.
fn contrast(first: Text?, second: Text?) -> Text {
  first_value = first else return "(only the second build runs this)"
  second_value = second else return "(only the first build runs this)"
  ones = lines.split(first_value)
  others = lines.split(second_value)
  row = common_length(ones, others)
  (one, other) = excerpts(ones.get(row) else "", others.get(row) else "")
  left = if row < ones.size { one } else { "(no line)" }
  right = if row < others.size { other } else { "(no line)" }
  "{left}  vs  {right}"
}

fn common_length<T: Equal>(one: [T], other: [T]) -> Size {
  var length = 0
  while length < one.size and length < other.size and one[length] == other[length] { length += 1 }
  length
}

const excerpt_chars = 40

// Quotes two texts, or if they're long, the parts around their first difference. Both parts start
// at the same position, or they could look alike.
fn excerpts(one: Str, other: Str) -> (Text, Text) {
  (ones, others) = (one.char_list(), other.char_list())
  focus = common_length(ones, others)
  start = max(min(focus - excerpt_chars / 4, max(ones.size, others.size) - excerpt_chars), 0)
  (excerpt(ones, start), excerpt(others, start))
}

fn excerpt(chars: [Char], start: Size) -> Text {
  end = min(start + excerpt_chars, chars.size)
  part = quoted(chars[start..end].map(char => "{char}").join(""))
  "{if start > 0 { "..." } else { "" }}{part}{if end < chars.size { "..." } else { "" }}"
}

expect contrast("a\nb\nc\n", "a\nb \nd\n") == `"b"  vs  "b "`
expect contrast("a\n", "a\n\n") == `(no line)  vs  ""`
expect contrast(none, "a\n") == "(only the second build runs this)"

test "a long line is shown around its difference" {
  pad = "é".repeat(100)
  shown = (pad.first_bytes(20), pad.first_bytes(58))
  expect contrast("{pad}1{pad}\n", "{pad}2{pad}\n")
    == "...\"{shown.0}1{shown.1}\"...  vs  ...\"{shown.0}2{shown.1}\"..."
}

test "a long line that only gains a repeated character is shown to differ" {
  rule = "-".repeat(60)
  (one, other) = excerpts(rule, rule + "-")
  expect one != other
}
