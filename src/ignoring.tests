fn of(prefixes: [Str]) -> Ignored { Ignored { prefixes: prefixes.map(each => copy each.bytes) } }

test "a row is ignored if it begins with a prefix, byte for byte" {
  expect of(["a ", "Z"]).other_rows("a 1\na\nA 2\n a 3\n\nZ\nb\r\n") == "a\nA 2\n a 3\n\nb\r\n"
  expect of(["a\n", "a\nb"]).other_rows("a\nb\n") == "a\nb\n"
  expect Ignored { prefixes: [[0xc3]] }.other_rows("é\ne\n") == "e\n"
}

test "an offset counts the ignored rows before it" (rows: List<(Bool, Text)>) {
  var output = "", positions = List<Int>()
  for (is_ignored, text) in rows {
    row = "{if is_ignored { "#" } else { " " }}{text.replace("\n", "")}\n"
    if not is_ignored {
      positions.append(List.filled_by(row.size, at => output.size + at))
    }

    output.add(row)
  }

  for offset, position in positions + [output.size] {
    expect of(["#"]).whole_offset(output, offset) == position
  }
}
