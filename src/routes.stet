// Finds the route that's shown for a cause: a shortest way on which its difference is never erased.
import ./book { Book }
import ./divergence { Pair }
import ./experiment { Bench }
import ./ignoring { Ignored }
import ./lines
import ./quotes
import ./sides { Sides }
import ./sites { Lookup, Site }
import ./spread { Erased }
import ./trace { Key, Step, Trace }
import ./trial { Trial }
import ./ways { Erasures }

// What's erased between two mixtures. That's only worked out if one of the causes has several ways
// to the output.
pub fn erasures(bench: Bench, one: [Lookup], other: [Lookup], causes: [Lookup]) -> Erasures? {
  trial = try bench.trial(one, other)
  if causes.any(cause => trial.both.forks(cause)) { ways.erasures(Sides(trial)) } else { none }
}

// Those of the causes whose rows don't get to the output of the real builds.
pub fn erased(bench: Bench, causes: [Lookup]) -> List<Lookup> {
  trial = bench.trial(bench.suspects, []) else panic("both were built when the bench was made")
  ways.erased(Sides(trial), causes)
}

// Compares two mixtures. Returns none if the cause's difference doesn't reach their output, or only
// through steps that are erased. The route's values have just the rows that are to be quoted.
pub fn between(
  bench: Bench,
  one: [Lookup],
  other: [Lookup],
  cause: Lookup,
  erased: Erased,
) -> List<Pair>? {
  trial = try bench.trial(one, other)
  if not trial.both.reaches_output(cause) { return none }

  // Variables can make hundreds of causes, and following every row for each costs far more than the
  // builds do.
  only = trial.both.route(cause)
  if not bench.book.environments.mentioned.is_empty()
      and not only.any(pair => erased.steps.has(pair.key))
      and quotes.cut_down_one_row(only, trial.both) is some(cut)
      and not quotes_ignored_row(cut, bench.ignored) {
    return cut
  }

  sites = Set.of(trial.first.steps().map(step => step.key.site)).keys()
  checked_route(Check { bench, one, other, book: bench.book, trial }, cause, erased, sites)
}

// Whether the goal's own line does, as it may if just one build's row is ignored.
fn quotes_ignored_row(route: [Pair], ignored: Ignored) -> Bool {
  [.., line, _] = route else panic("a route ends with a line of the goal, and then its rule")
  [line.first, line.second].any(row => row is some(text) and ignored.has(lines.inline_text(text)))
}

// A trial of two mixtures, whose book forces the values of the sites that were found to be idle.
type Check { bench: read Bench, one: [Lookup], other: [Lookup], book: Book, trial: Trial }

// Rows only propose a way. They can't tell if the builds differ because they took different
// branches, or which of several equal rows is left. So experiments check it, and the sites that
// they find to be idle are made the same in both builds. The others stay `open`.
fn checked_route(
  take check: Check,
  cause: Lookup,
  erased: Erased,
  take open: List<Site>,
) -> List<Pair>? {
  // The rounds end, since each but the last closes a site.
  claim Check.route.calls.size <= old open.size + 1

  loop {
    invariant Check.route.calls.size + open.size <= old open.size

    sides = Sides(check.trial)
    route = try check.route(sides, cause, erased.steps)
    idle =
      check.idle_sites(cause, route, open) else return quotes.cut_down(route, sides, cause, erased)
    open.retain(site => not idle.has(site))
    force(edit check.book, check.trial.first.steps(), idle)
    check.trial = try check.bench.with_book(check.book).trial(check.one, check.other)
  }
}

fn Check.route(self, sides: Sides, cause: Lookup, avoided: Set<Key>) -> List<Pair>? {
  if not @trial.both.reaches_output(cause) { return none }
  if @trial.both.forks(cause) { return ways.route(sides, cause, avoided) }

  only = @trial.both.route(cause)
  if only.any(pair => avoided.has(pair.key)) { none } else { only }
}

// Finds an open site on the route whose difference has no effect, along with others at its place.
fn Check.idle_sites(self, cause: Lookup, route: [Pair], open: [Site]) -> Set<Site>? {
  claim if result is some(sites) {
    any site in open { sites.has(site) }
  }

  if not @trial.both.forks(cause) { return none }

  for site in choices_on(route) + @lines_before_junctions(route) {
    if not open.has(site) { continue }

    // Sorting may only erase the difference of all the targets together.
    sites = [site] + open.filter(each => each.place == site.place and each != site)
    if @are_idle(sites) { return Set.of(sites) }
    if sites.size == 1 or not @are_idle([site]) { continue }

    // One target at a time would take a round for each.
    var count = 1
    while 2 * count < sites.size and @are_idle(sites[..2 * count]) { count *= 2 }
    return Set.of(sites[..count])
  }

  none
}

// Where a route goes into a condition or a name that both builds used.
fn choices_on(route: [Pair]) -> List<Site> {
  var sites = Set<Site>()
  for at in 1..route.size {
    pair = route[at]
    if pair.action is not (:branch | :read_file | :lookup(_)) { continue }
    if pair.ran_once() or route[at - 1].action is :finish { continue }
    _ = sites.add(pair.key.site)
  }

  sites.keys()
}

// The last line that both builds ran before each place where ways split or meet. Any other line has
// the same effect as the next one.
fn Check.lines_before_junctions(self, route: [Pair]) -> List<Site> {
  var sites = Set<Site>(), is_before_junction = false
  for pair in reverse route {
    if @trial.both.splits_at(pair.key) { is_before_junction = true }
    if is_before_junction and pair.action.stores_value() and not pair.ran_once() {
      _ = sites.add(pair.key.site)

      // A line's rounds are tried together, and the route may be in one that has no effect.
      is_before_junction = not pair.key.iterations.is_empty()
    }

    if @trial.both.merges_at(pair.key) { is_before_junction = true }
  }

  sites.keys()
}

// Whether each build keeps its output when these sites are given what they got in the other.
fn Check.are_idle(self, sites: [Site]) -> Bool {
  scope = Set.of(sites)
  @keeps_output(@other, @trial.second, @trial.first, scope)
    and @keeps_output(@one, @trial.first, @trial.second, scope)
}

fn Check.keeps_output(self, held: [Lookup], own: Trace, given: Trace, sites: Set<Site>) -> Bool {
  var book = copy @book
  force(edit book, given.steps(), sites)
  @bench.with_book(book).output(held) == own.output()
}

// Forces what these steps were given at these sites.
fn force(edit book: Book, steps: [Step], sites: Set<Site>) {
  for step in steps {
    if not sites.has(step.key.site) { continue }
    value = if step.choice() is some(choice) { choice.text(steps) } else { step.value[..] }
    book.forced[step.key] = value
  }
}

// The first `overwrite` that follows a `unique` on a route.
pub fn overwrite_after_unique(route: [Pair]) -> read Pair? {
  merge = try route.find_where(pair => pair.action is :filter(:unique))
  route[merge..].first_where(pair => pair.action is :filter(:overwrite))
}
