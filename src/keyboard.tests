test "a blotter's letter is what the assistant types for it" {
  blotter = each(Blotter.all)
  expect Blotter.from_name(blotter.letter.lower_ascii()) == blotter
}

test "a fix is the word and one letter, with any spaces between them" {
  expect parse_fix(each("fix c", "fix   c", "fix\tc")) == :c
  expect parse_fix(each("", "c", "fix", "fixb", "fix d", "fix a b", "fix ab", "fixed a")) is none
}
