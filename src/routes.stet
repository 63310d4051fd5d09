// Finds the route that's shown for a cause: a shortest way on which its difference is never erased.
import ./build { Choices }
import ./divergence { Divergence, Pair }
import ./experiment { Bench }
import ./sites { Lookup, Site }
import ./trace { Key, Step }
import ./ways { Erasures }

// What's erased between two mixtures. That's only worked out if one of the causes has several ways
// to the output.
pub fn erasures(bench: Bench, one: [Lookup], other: [Lookup], causes: [Lookup]) -> Erasures? {
  first = try bench.trace_with_operands(one, Choices())
  second = try bench.trace_with_operands(other, Choices())
  both = Divergence(first, second)
  if causes.any(cause => both.forks(cause)) { ways.erasures(both, first, second) } else { none }
}

// Compares two mixtures. Returns none if the cause's difference doesn't reach their output, or only
// through steps that are to be avoided.
pub fn between(
  bench: Bench,
  one: [Lookup],
  other: [Lookup],
  cause: Lookup,
  avoided: Set<Key>,
) -> List<Pair>? {
  // Each round takes at least one more condition or name out of the traces.
  var choices = Choices()
  loop {
    first = try bench.trace_with_operands(one, choices)
    second = try bench.trace_with_operands(other, choices)
    both = Divergence(first, second)
    if not both.reaches_output(cause) { return none }
    if not both.forks(cause) {
      only = both.route(cause)
      return if only.any(pair => avoided.has(pair.key)) { none } else { only }
    }

    route = try ways.route(both, first, second, cause, avoided)

    // Where the builds went different ways, rows can't tell if that's why they differ. So each
    // build is tried with the other's choice.
    idle = scopes(route).first_where(scope => {
      output(bench.trace_with_operands(other, with_choices(choices, first, scope)))
          == output(second)
        and output(bench.trace_with_operands(one, with_choices(choices, second, scope)))
          == output(first)
    })

    choices = with_choices(choices, first, idle else return route)
  }
}

// A branch, a `read` or a `list`, in one target or in all.
data Scope { site: Site, is_everywhere: Bool }

// Where a route goes into a condition or a name that both builds used.
fn scopes(route: [Pair]) -> List<Scope> {
  var found = Set<Scope>()
  for at in 1..route.size {
    pair = route[at]
    if pair.action is not (:branch | :read_file | :lookup(_)) { continue }
    if pair.ran_once() or route[at - 1].action is :finish { continue }
    for is_everywhere in [true, false] {
      _ = found.add(Scope { site: pair.key.site, is_everywhere })
    }
  }

  found.keys()
}

fn Scope.has(self, site: Site) -> Bool {
  if @is_everywhere { site.place == @site.place } else { site == @site }
}

// Adds the choices that these steps made in a scope.
fn with_choices(choices: Choices, steps: [Step], scope: Scope) -> Choices {
  var all = copy choices
  for step in steps {
    if scope.has(step.key.site) and step.choice() is some(choice) {
      all[step.key] = choice.text(steps)
    }
  }

  all
}

fn output(steps: List<Step>?) -> Text? { (try (try steps).last()).value }
