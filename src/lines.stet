// Every value in a recipe is text made of whole lines: it's empty, or it ends with a newline.

// The value that has these lines.
pub spec fn joined(lines: [[u8]]) -> [u8] { lines.flat_map(line => line + ['\n']) }

pub fn split(value: Str) -> List<Str> {
  claim every line in result { not line.has('\n') }
  claim if value.is_empty() or value.ends_with("\n") { joined(result) == value }

  if value.is_empty() { [] } else { inline_text(value).split('\n').list() }
}

pub fn join(lines: [Str]) -> Text {
  claim result == joined(lines)

  var value = ""
  for line in lines {
    value.add(line)
    value.push('\n')
  }

  value
}

// The value as it appears inside a string or as an argument, which is without its last newline.
pub fn inline_text(value: Str) -> Str { value.strip_suffix("\n") else value }

expect split("") == [] and split("\n") == [""] and split("a\n\nb\n") == ["a", "", "b"]
expect split("a\r\n") == ["a\r"]
expect inline_text("a\n\n") == "a\n"

test "splitting and joining loses no byte" (text: Text) {
  expect join(split("{text}\n")) == "{text}\n"
}
