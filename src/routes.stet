// Finds the route that's shown for a cause: a shortest way on which its difference is never erased.
import ./book { Book }
import ./divergence { Divergence, Pair }
import ./experiment { Bench }
import ./ignoring { Ignored }
import ./lines
import ./quotes
import ./sides { Sides }
import ./sites { Lookup, Site }
import ./spread { Erased }
import ./trace { Key, Step }
import ./ways { Erasures }

// What's erased between two mixtures. That's only worked out if one of the causes has several ways
// to the output.
pub fn erasures(bench: Bench, one: [Lookup], other: [Lookup], causes: [Lookup]) -> Erasures? {
  Trial { both, first, second, .. } = try compare(bench, one, other)
  if causes.any(cause => both.forks(cause)) { ways.erasures(both, first, second) } else { none }
}

// Those of the causes whose rows don't get to the output of the real builds.
pub fn erased(bench: Bench, causes: [Lookup]) -> List<Lookup> {
  Trial { both, first, second, .. } =
    compare(bench, bench.suspects, []) else panic("both were built when the bench was made")
  ways.erased(both, first, second, causes)
}

// Compares two mixtures. Returns none if the cause's difference doesn't reach their output, or only
// through steps that are erased. The route's values have just the rows that are to be quoted.
pub fn between(
  bench: Bench,
  one: [Lookup],
  other: [Lookup],
  cause: Lookup,
  erased: Erased,
) -> List<Pair>? {
  trial = try compare(bench, one, other)
  if not trial.both.reaches_output(cause) { return none }

  // Variables can make hundreds of causes, and following every row for each costs far more than the
  // builds do.
  only = trial.both.route(cause)
  if not bench.book.environments.mentioned.is_empty()
      and not only.any(pair => erased.steps.has(pair.key))
      and quotes.cut_down_one_row(only, trial.both) is some(cut)
      and not quotes_ignored_row(cut, bench.ignored) {
    return cut
  }

  sites = Set.of(trial.first.map(step => step.key.site)).keys()
  checked_route(trial, cause, erased, sites)
}

// Whether the goal's own line does, as it may if just one build's row is ignored.
fn quotes_ignored_row(route: [Pair], ignored: Ignored) -> Bool {
  [.., line, _] = route else panic("a route ends with a line of the goal, and then its rule")
  [line.first, line.second].any(row => row is some(text) and ignored.has(lines.inline_text(text)))
}

// Rows only propose a way. They can't tell if the builds differ because they took different
// branches, or which of several equal rows is left. So experiments check it, and the sites that
// they find to be idle are made the same in both builds. The others stay `open`.
fn checked_route(
  take trial: Trial,
  cause: Lookup,
  erased: Erased,
  take open: List<Site>,
) -> List<Pair>? {
  // The rounds end, since each but the last closes a site.
  claim Trial.route.calls.size <= old open.size + 1

  loop {
    invariant Trial.route.calls.size + open.size <= old open.size

    sides = Sides(trial.both, trial.first, trial.second)
    route = try trial.route(sides, cause, erased.steps)
    idle =
      trial.idle_sites(cause, route, open) else return quotes.cut_down(route, sides, cause, erased)
    open.retain(site => not idle.has(site))
    book = with_values(trial.book, trial.first, idle)
    trial = try compare(trial.bench, trial.one, trial.other, book)
  }
}

// Two mixtures, both built from a book that may force some values.
type Trial {
  bench: read Bench,
  one: [Lookup],
  other: [Lookup],
  book: Book,
  first: List<Step>,
  second: List<Step>,
  both: Divergence,
}

fn compare(bench: Bench, one: [Lookup], other: [Lookup], take forcing: Book? = none) -> Trial? {
  from bench, one, other

  book = forcing else copy bench.book
  forced = bench.with_book(book)
  first = try forced.trace_with_operands(one)
  second = try forced.trace_with_operands(other)
  both = Divergence(first, second)
  Trial { bench, one, other, book, first, second, both }
}

fn Trial.route(self, sides: Sides, cause: Lookup, avoided: Set<Key>) -> List<Pair>? {
  if not @both.reaches_output(cause) { return none }
  if @both.forks(cause) { return ways.route(sides, cause, avoided) }

  only = @both.route(cause)
  if only.any(pair => avoided.has(pair.key)) { none } else { only }
}

// Finds an open site on the route whose difference has no effect, along with others at its place.
fn Trial.idle_sites(self, cause: Lookup, route: [Pair], open: [Site]) -> Set<Site>? {
  claim if result is some(sites) {
    any site in open { sites.has(site) }
  }

  if not @both.forks(cause) { return none }

  for site in choices_on(route) + @lines_before_junctions(route) {
    if not open.has(site) { continue }

    // Sorting may only erase the difference of all the targets together.
    sites = [site] + open.filter(each => each.place == site.place and each != site)
    if @are_idle(sites) { return Set.of(sites) }
    if sites.size == 1 or not @are_idle([site]) { continue }

    // One target at a time would take a round for each.
    var count = 1
    while 2 * count < sites.size and @are_idle(sites[..2 * count]) { count *= 2 }
    return Set.of(sites[..count])
  }

  none
}

// Where a route goes into a condition or a name that both builds used.
fn choices_on(route: [Pair]) -> List<Site> {
  var sites = Set<Site>()
  for at in 1..route.size {
    pair = route[at]
    if pair.action is not (:branch | :read_file | :lookup(_)) { continue }
    if pair.ran_once() or route[at - 1].action is :finish { continue }
    _ = sites.add(pair.key.site)
  }

  sites.keys()
}

// The last line that both builds ran before each place where ways split or meet. Any other line has
// the same effect as the next one.
fn Trial.lines_before_junctions(self, route: [Pair]) -> List<Site> {
  var sites = Set<Site>(), is_before_junction = false
  for pair in reverse route {
    if @both.splits_at(pair.key) { is_before_junction = true }
    if is_before_junction and pair.action.stores_value() and not pair.ran_once() {
      _ = sites.add(pair.key.site)

      // A line's rounds are tried together, and the route may be in one that has no effect.
      is_before_junction = not pair.key.iterations.is_empty()
    }

    if @both.merges_at(pair.key) { is_before_junction = true }
  }

  sites.keys()
}

// Whether each build keeps its output when these sites are given what they got in the other.
fn Trial.are_idle(self, sites: [Site]) -> Bool {
  scope = Set.of(sites)
  @bench.with_book(with_values(@book, @first, scope)).output(@other) == @second.last()?.value
    and @bench.with_book(with_values(@book, @second, scope)).output(@one) == @first.last()?.value
}

// Forces what these steps were given at these sites.
fn with_values(take book: Book, steps: [Step], sites: Set<Site>) -> Book {
  for step in steps {
    if not sites.has(step.key.site) { continue }
    value = if step.choice() is some(choice) { choice.text(steps) } else { step.value[..] }
    book.forced[step.key] = value
  }

  book
}

// The first `overwrite` that follows a `unique` on a route.
pub fn overwrite_after_unique(route: [Pair]) -> read Pair? {
  merge = try route.find_where(pair => pair.action is :filter(:unique))
  route[merge..].first_where(pair => pair.action is :filter(:overwrite))
}
