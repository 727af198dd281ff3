// Writes the marks as brackets.
fn shown(words: Str) -> Text { words.replace(opening_mark, "[").replace(closing_mark, "]") }

test "a name is isolated just if it has a right-to-left letter" {
  name = each("חום", "بني", "2 dark חום", "\u{fb4f}", "\u{fefb}", "\u{10d00}", "\u{1e922}")
  expect shown(isolated(name)) == "[{name}]" and without_marks(isolated(name)) == name

  other = each("black", "2", "μαύρο", "серый", "սև", "काला", "黒", "x\u{5b8}")
  expect isolated(other) == other
}

test "a name that wraps is isolated in each of its rows" {
  rows: List<Text> = ["a {opening_mark}b", "c", "d{closing_mark} e {isolated("ו")}", "g"]
  expect isolated_in_each(rows).map(row => shown(row)) == ["a [b]", "[c]", "[d] e [ו]", "g"]
}
