import ./helpers { mistake_of }

test "indented lines belong to the heading above them" {
  found = sections("f", "\u{feff}# note\r\ntrain  IC 1\r\n  a \r\n\r\n  # note\r\n  b\r\njourney")
  expect found.map(section => section.head.text) == ["train  IC 1", "journey"]
  expect found[0].head.keyword_and_rest() == ("train", "IC 1")
  expect found[0].body.map(line => "{line.number}{line.text}") == ["3  a", "6  b"]
}

expect sections("f", "Zu\u{308}rich")[0].head.text == "Zürich"
expect tidy_name("  Zürich   HB ") == "Zürich HB"

test "a line that can't be read is named" {
  expect mistake_of(() => sections("f", "\n  a"))
    == "f:2: an indented line needs a heading above it"
  expect mistake_of(() => sections("f", ['Z', 0xfc])) == "f:1: this line isn't UTF-8"
  expect mistake_of(() => sections("f", each("a\n\tb", "a\n b\u{1b}[2J", "a\n b\rc")))
    == "f:2: columns matter, so a line can't hold a tab or a control character"
}
