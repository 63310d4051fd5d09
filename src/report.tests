test "printable only changes characters that aren't safe" (rows: List<Text>) {
  text = rows.map(row => "{row}\n").join("")
  kept = text.char_list().map(char => {
    if char is '\n' | '\t' or not char.is_unsafe_to_print() { char } else { '\u{fffd}' }
  })

  expect printable(text).char_list() == kept
}
