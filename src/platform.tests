import ./helpers { mistake_of, section_of }

fn drawn(ruler: Str) -> Platform {
  read(PlatformName { station: "Bern", number: "6" }, section_of("platform\n  {ruler}"))
}

test "an inner bar is in the sector on its right, and an outer bar is in none" {
  platform = drawn("< |-A-|B>|")
  letters = List.filled_by(12, at => "{platform.sector_at(at - 1) else '.'}").join("")
  expect letters == "....AAABBB.."
  expect platform.marks == [Mark { column: 0, heading: :left }, Mark { column: 8, heading: :right }]
}

test "a platform's number follows the last comma" {
  line = section_of("platform").head
  expect read_name("Biel,  Mett ,3 a", line)
    == PlatformName { station: "Biel, Mett", number: "3 a" }
  expect mistake_of(() => read_name(each("Bern", "Bern,", ", 6"), line))
    == "f:1: expected a station and a platform, as in 'Bern, 6'"
}

test "a faulty ruler is refused" {
  for (ruler, message) in [
    ("", "f:1: a platform needs one line, its ruler"),
    ("--A->|", "f:2: expected a ruler, as in '|-<--A----|----B----|'"),
    ("|<A|--B-", "f:2: only a stopping mark can be beyond the platform's ends"),
    ("|<A|--|", "f:2: a sector is dashes and one capital letter, not '|--|'"),
    ("|<A-B|", "f:2: a sector is dashes and one capital letter, not '|<A-B|'"),
    ("|<Ä|", "f:2: a sector is dashes and one capital letter, not '|<Ä|'"),
    ("|<A|A|", "f:2: there are two sectors A"),
    ("|<A<|", "f:2: there are two stopping marks '<'"),
    ("|-A-|", "f:2: the ruler needs a stopping mark, '<' or '>'"),
  ] {
    expect mistake_of(() => drawn(ruler)) == message
  }
}
