// Experiments on the real second build, for the stages that ask what its output keeps.
import ./book { Book }
import ./experiment { Bench }
import ./rows { own_texts }
import ./scrubbed_rows
import ./sites { Lookup }
import ./trace { Trace }

pub type Second {
  base: read Bench,
  // This keeps the build's scrubbed rows scrubbed.
  pub readonly book: Book,
  pub readonly trace: Trace,
  pub readonly output: Text,
  // The rows of its output that the first one's lacks, or has in another order.
  pub readonly in_diff: Set<Text>,
}

pub fn Second.new(bench: Bench) -> Second {
  from bench

  trace = bench.trace_with_operands([]) else panic("it was built when the bench was made")
  output: Text = trace.output()
  in_diff = Set.of(own_texts(output, bench.first_output))
  book = scrubbed_rows.complete_second(bench.book, bench.goal, trace.steps())
  Second { base: bench, book, trace, output, in_diff }
}

pub fn Second.bench(self) -> Bench {
  from self

  @base.with_book(@book)
}

// Whether changing these lookups takes a row of the diff away.
pub fn Second.loses_row(self, lookups: [Lookup]) -> Bool {
  changed = @bench().output(lookups) else return false
  changed != @output and own_texts(@output, changed).any(row => @in_diff.has(row))
}

// Whether changing these lookups adds or takes away a row that's in the diff, on either side.
pub fn Second.changes_diff(self, lookups: [Lookup]) -> Bool {
  changed = @bench().output(lookups) else return true
  if changed == @output { return false }

  in_first = Set.of(own_texts(@base.first_output, @output))
  (own_texts(@output, changed) + own_texts(changed, @output)).any(
    row => @in_diff.has(row) or in_first.has(row)
  )
}
