// Texts that repeat themselves are the hardest to tell apart.
type Runs = List<(Bool, u8)> where it.size <= 3

fn text_of(runs: Runs) -> Text {
  runs.map(((is_dash, count)) => (if is_dash { "-" } else { "é" }).repeat(Int(count))).join("")
}

test "two texts get the same quotes only if they're equal" (shared: Runs, one: Runs, other: Runs) {
  (first, second) = (text_of(shared) + text_of(one), text_of(shared) + text_of(other))
  quotes = excerpts(first, second)
  expect (quotes.0 == quotes.1) == (first == second)
}
