import random
import server/scenarios { run_command, write_file }
import ./helpers { draw_platforms, mistake_of }
import ./main { on_day, refusal, with_tool }

test "indented lines belong to the heading above them" {
  found = sections("f", "\u{feff}# note\r\ntrain  IC 1\r\n  a \r\n\r\n  # note\r\n  b\r\njourney")
  expect found.map(section => section.head.text) == ["train  IC 1", "journey"]
  expect found[0].head.keyword_and_rest() == ("train", "IC 1")
  expect found[0].body.map(line => "{line.number}{line.text}") == ["3  a", "6  b"]
}

expect sections("f", "Zu\u{308}rich")[0].head.text == "Zürich"
expect tidy_name("  Zürich   HB ") == "Zürich HB"

test "a line that can't be read is named" {
  expect mistake_of(() => sections("f", "\n  a"))
    == "f:2: an indented line needs a heading above it"
  expect mistake_of(() => sections("f", ['Z', 0xfc])) == "f:1: this line isn't UTF-8"
  expect mistake_of(() => sections("f", each("a\n\tb", "a\n b\u{1b}[2J", "a\n b\rc")))
    == "f:2: columns matter, so a line can't hold a tab or a control character"
}

// Besides the line feed, an editor may show any of these as the end of a line.
const other_endings: List<Text> = ["\r", "\u{b}", "\u{c}", "\u{85}", "\u{2028}", "\u{2029}"]

test "whatever its line endings, a file is refused or loses no line" (seed: u64) {
  var rng = random.new(seed), text = "head\n", expected: List<Text> = ["head"]
  endings = other_endings + ["\r\n", "\n\r", "\r\r\n"]
  for _ in 0..rng.below(6) {
    line = ["head", "  body", "# note", "  #", "#\ta\tb", ""][rng.below(6)]
    text += line + if rng.below(3) == 0 { endings[rng.below(endings.size)] } else { "\n" }
    if not line.is_empty() and not line.has('#') { expected.push(line) }
  }

  found = sections("f", text) catch _ { return }
  expect found.flat_map(section => [section.head] + section.body).map(line => line.text) == expected
}

test "a comment is refused at its line just if more text follows a line ending" (seed: u64) {
  // Some of these aren't UTF-8, and "…" and "Å" each have a byte in common with an ending.
  words: List<List<u8>> = [['a'], ['#'], copy "…Å".bytes, [0x1b], [0x85], [0xe2, 0x80]]
  var rng = random.new(seed), has_ended = false, hides_text = false
  var comment = concat([["", "  ", "\t", "\u{c}", "\r"][rng.below(5)], "#"])
  for _ in 0..rng.below(6) {
    match rng.below(3) {
      0 => {
        comment.extend(other_endings[rng.below(other_endings.size)])
        has_ended = true
      }
      1 => comment.extend([" ", "\t", "\u{a0}"][rng.below(3)])
      else => {
        comment.extend(words[rng.below(words.size)])
        hides_text = has_ended
      }
    }
  }

  file = concat(["head\n", comment, ["", "\n", "\r\n", "\n  body"][rng.below(4)]])
  expect mistake_of(() => sections("f", file))
    .starts_with(if hides_text { "f:2: more text follows " } else { "no mistake" })
}

test "a comment that would hide a reversal is refused" with scenarios {
  day = """
    train R 3
      <[: 11 1st :][: 12 2nd :]
       \\________ Spiez _______/
    journey R 3
      stop Olten, 1
      stop Bern, 1
      # The driver changes ends.\r  reverse
      stop Spiez, 1
    """
  with_tool(() => {
    expect on_day(draw_platforms(["Olten, 1", "Bern, 1", "Spiez, 1"]) + day, "-s Spiez", "")
      == refusal(
        1,
        "day.txt:13: more text follows U+000D in this comment, so end it with a line feed",
      )
  })
}

test "a file with only CR endings that begins with a comment is refused" with scenarios {
  with_tool(() => {
    write_file("extra", "# Extra trains\rtrain L 5\r  <[Loco]\rjourney L 5\r  stop Brig, 7\r")
    expect run_command("phrases trains extra")
      == refusal(1, "extra:1: more text follows U+000D in this comment, so end it with a line feed")
  })
}
