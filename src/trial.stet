// Two builds' traces side by side, which is what it takes to follow a difference row by row.
import ./divergence { Divergence }
import ./trace { Trace }

pub type Trial {
  pub readonly first: Trace,
  pub readonly second: Trace,
  pub readonly both: Divergence,
}

pub fn Trial.new(take first: Trace, take second: Trace) -> Trial {
  both = Divergence(first.steps(), second.steps())
  Trial { first, second, both }
}
