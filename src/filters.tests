import random

test "filters that rearrange lines" {
  expect Filter.sort.apply("b\nB\na\n", []) == "B\na\nb\n"
  expect Filter.reverse.apply("a\nb\n", []) == "b\na\n"
  expect Filter.unique.apply("b\na\nb\n", []) == "b\na\n"
  expect Filter.first.apply("a\nb\n", []) == "a\n"
  expect Filter.last.apply("a\nb\n", []) == "b\n"
  expect Filter.join.apply("a\nb\n", [", "]) == "a, b\n"
}

test "filters that choose lines" {
  expect Filter.keep.apply("ab\nc\n", ["b"]) == "ab\n"
  expect Filter.drop.apply("ab\nc\n", ["b"]) == "c\n"
  expect Filter.equals.apply("ab\nb\n", ["b"]) == "b\n"
  expect Filter.after.apply("use a\nabuse b\n", ["use "]) == "a\n"
}

test "filters that change lines" {
  expect Filter.upper.apply("aé\n", []) == "AÉ\n"
  expect Filter.lower.apply("AÉ\n", []) == "aé\n"
  expect Filter.before.apply("a.b.c\nd\n", ["."]) == "a\nd\n"
  expect Filter.replace.apply("aba\nc\n", ["a", "x"]) == "xbx\nc\n"
  expect Filter.replace.apply("a\n", ["", "x"]) == "a\n"
  expect Filter.overwrite.apply("On: 5\nNot On: 5\n", ["On: ", "0"]) == "On: 0\nNot On: 5\n"
}

test "filters that summarize" {
  expect Filter.count.apply("", []) == "0\n"
  expect Filter.count.apply("a\n\n", []) == "2\n"
  expect Filter.checksum.apply("", []) == "00000000\n"
  expect Filter.checksum.apply("hello\n", []) == "363a3020\n"
}

test "every filter gives whole lines" (filter: Filter, rows: List<Text>, a: Text, b: Text) {
  input = lines.join(rows.map(row => row[..]))
  arguments: List<Str> = [a, b]
  output = filter.apply(input, arguments[..filter.argument_count])
  expect output.is_empty() or output.ends_with("\n")
}

test "sorting erases any order" (text: Text, seed: u8) {
  input = "{text}\nb\na\nb\n"
  var rows = lines.split(input), rng = random.new(seed)
  rng.shuffle(edit rows)
  expect Filter.sort.apply(lines.join(rows), []) == Filter.sort.apply(input, [])
}
