// Groups the lines of a recipe file by their indentation, and drops blank lines and comments.
import ./expressions { Place, Reader, SyntaxError, max_nesting }

pub data Entry { line: Int, text: Text, children: List<Entry> }

pub fn Entry.reader(self) -> Reader { Reader(@text, @line) }

pub fn Entry.error(self, message: Str) -> SyntaxError {
  SyntaxError { place: Place { line: @line, column: indentation(@text).size + 1 }, message }
}

pub fn Entry.expect_no_children(self) {
  if @children.first() is some(child) { fail child.error("this line is indented too far") }
}

pub fn parse(text: Str) -> List<Entry> {
  var pending = Deque<Entry>()
  for index, line in text.lines() {
    if line.is_blank() or line.trim_start().starts_with("#") { continue }
    pending.push_back(Entry { line: index + 1, text: line, children: [] })
  }

  entries = siblings(edit pending, "")
  if pending.first() is some(stray) {
    fail stray.error("this line's indentation doesn't match a line above it")
  }

  entries
}

// Indentation is compared as text, so tabs work as well as spaces, and no width is assumed.
fn siblings(edit pending: Deque<Entry>, margin: Str) -> List<Entry> {
  max_depth max_nesting

  var entries = List<Entry>()
  while pending.first() is some(next) and indentation(next.text) == margin {
    var entry = pending.pop_front() else panic("it has a first entry")
    inner: Text = indentation(pending.first()?.text else "")
    if inner.size > margin.size and inner.starts_with(margin) {
      entry.children = siblings(edit pending, inner)
    }

    entries.push(entry)
  }

  entries
}

fn indentation(line: Str) -> Str { line[..line.size - line.trim_start().size] }

test "lines are grouped, whatever they're indented with" {
  entries = parse("a\r\n\tb\n\n# note\n\t  c\n\td\ne")
  expect entries.map(entry => entry.text) == ["a", "e"]
  expect entries[0].children.map(entry => entry.line) == [2, 6]
  expect entries[0].children[0].children[0].text == "\t  c"
}

test "uneven indentation is refused" {
  expect parse(each("a\n    b\n  c", "a\n\tb\n  c", "\n\n a")) fails SyntaxError {
    place: Place { line: 3, .. },
    ..,
  }
}
