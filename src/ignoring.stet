// The rows of a goal's output that are expected to differ. No build knows of them: they're only
// taken out of what it has made.
import ./lines
import ./trace { Step }

pub data Ignored { prefixes: List<List<u8>> = [] }

pub fn Ignored.has(self, row: [u8]) -> Bool { @prefixes.any(prefix => row.starts_with(prefix)) }

pub fn Ignored.other_rows(self, take output: Text) -> Text {
  // Every row that begins with none of the prefixes is kept, in order, and nothing else is.
  claim if @prefixes.is_empty() {
    result == old output
  } else {
    result == lines.joined(lines.split(old output).filter(row => {
      every prefix in @prefixes { not prefix.is_prefix_of(row.bytes) }
    }))
  }

  if @prefixes.is_empty() { return output }
  lines.join(lines.split(output).filter(row => not @has(row)))
}

// A build's trace, as if its goal's recipe had never written these rows. No other target can read
// the goal, so nothing else would change.
pub fn Ignored.trace(self, take steps: List<Step>) -> List<Step> {
  if @prefixes.is_empty() { return steps }

  goal = copy steps.last()?.key.site.target
  for edit step in steps {
    if step.key.site.target != goal or step.action is not (:append | :write | :finish) { continue }

    var kept = List<Size>()
    for at, row in lines.split(step.value) {
      if not @has(row) { kept.push(at) }
    }

    if step.action is not :finish { step.kept_rows = kept }
    step.value = @other_rows(step.value)
  }

  steps
}

// Where a byte of the other rows is in the whole output. Their end is at its end.
pub fn Ignored.whole_offset(self, output: Str, offset: Size) -> Size {
  var start = 0, left = offset
  for row in lines.split(output) {
    if not @has(row) {
      if left <= row.size { return start + left }
      left -= row.size + 1
    }

    start += row.size + 1
  }

  output.size
}

// Outputs are only called identical if every byte matches, and otherwise get a cause. So these rows
// can only be left out of the report if another row differs.
pub fn Ignored.leaves_mismatch(self, first: Str, second: Str) -> Bool {
  @other_rows(first) != @other_rows(second)
}
