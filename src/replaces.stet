// What each `replace` of a build was given, and what it made. All that's known about scrubbing
// starts from these:
//
// - `scrubbed_rows` finds the rows that go in differing between two builds, and come out the same.
// - `mending` keeps those rows scrubbed in an experiment.
// - `scrubbed_lookups` uses such experiments to clear the lookups whose text is in those rows.
// - `scrubbers` finds the lookups that only tell a `replace` what to look for.
import ./lineage
import ./lines
import ./trace { Step }

// One step of a trace that has its operands. A `replace` in a loop has one for each round.
pub data Replace { step: read Step, input: Str, sought: Str, new: Str }

pub fn all(steps: [Step]) -> List<Replace> {
  from steps

  var found = List<Replace>()
  for step in steps {
    if step.action is not :filter(:replace) { continue }

    [sought, new] = lineage.arguments(steps, step) else panic("replace has two arguments")
    found.push(Replace { step, input: step.operands[0].text(steps), sought, new })
  }

  found
}

// A row as it goes into a `replace`, and as it comes out if it isn't mended.
pub data Row { given: Text, made: Text }

pub fn Row.is_changed(self) -> Bool { @given != @made }

pub fn Replace.rows(self) -> List<Row> {
  lines.split(@input).map(given => Row { given, made: given.replace(@sought, @new) })
}
