// The rows of a goal's output that are expected to differ. No build knows of them: they're only
// taken out of what it has made.
import ./lines

pub data Ignored { prefixes: List<List<u8>> = [] }

pub fn Ignored.has(self, row: [u8]) -> Bool { @prefixes.any(prefix => row.starts_with(prefix)) }

pub fn Ignored.other_rows(self, take output: Text) -> Text {
  if @prefixes.is_empty() { return output }
  lines.join(lines.split(output).filter(row => not @has(row)))
}

// Where a byte of the other rows is in the whole output. Their end is at its end.
pub fn Ignored.whole_offset(self, output: Str, offset: Size) -> Size {
  var start = 0, left = offset
  for row in lines.split(output) {
    if not @has(row) {
      if left <= row.size { return start + left }
      left -= row.size + 1
    }

    start += row.size + 1
  }

  output.size
}

// Outputs are only called identical if every byte matches, and otherwise get a cause. So if nothing
// else differs, these rows have to be reported after all.
pub fn Ignored.hides_mismatch(self, first: Str, second: Str) -> Bool {
  first != second and @other_rows(first) == @other_rows(second)
}
