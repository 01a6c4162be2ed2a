fn wrapped(text: Str, max_width: Int) -> List<Text> {
  wrap(text, 10, max_width).map(line => "{text[line.start..line.end]}")
}

expect wrapped("a crack in the sole plate", 80) == ["a crack in the", "sole plate"]
expect wrapped("see 支承にひび割れ", 70) == ["see", "支承にひ", "び割れ"]
expect wrapped("支承にひび割れ at P", 70) == ["支承にひ", "び割れ", "at P"]

test "wrapping loses no letters, and keeps to the width" (text: Text) {
  lines = wrapped(text, 120)
  expect unicode.words(lines.join("")).join("") == unicode.words(text).join("")
  expect lines.all(line => width(line, 10) <= 120 or unicode.grapheme_count(line) == 1)
}
