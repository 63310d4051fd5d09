// Every value in a recipe is text made of whole lines: it's empty, or it ends with a newline.

pub fn split(value: Str) -> List<Str> {
  if value.is_empty() { [] } else { inline_text(value).split('\n').list() }
}

pub fn join(lines: [Str]) -> Text {
  var value = ""
  for line in lines {
    value.add(line)
    value.push('\n')
  }

  value
}

// The value as it appears inside a string or as an argument, which is without its last newline.
pub fn inline_text(value: Str) -> Str { value.strip_suffix("\n") else value }

expect split("") == [] and split("\n") == [""] and split("a\n\nb\n") == ["a", "", "b"]
expect split("a\r\n") == ["a\r"]
expect inline_text("a\n\n") == "a\n"

test "splitting and joining loses no byte" (text: Text) {
  expect join(split("{text}\n")) == "{text}\n"
}
