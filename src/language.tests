import ./helpers { mistake_of, phrases, section_of }

fn french() -> Language { read("fr", source.sections("f", phrases)[1]) }

test "blanks are filled with lists, and words agree with them" {
  expect french().say(:closed, [(:coaches, ["1"])]) == "Voiture 1: ne pas monter."
  expect french().say(:board, [(:offer, ["Vélos"]), (:sectors, ["A"]), (:coaches, ["1", "2", "3"])])
    == "Vélos: secteur A (voitures 1, 2 et 3)"
}

test "a name that looks like a blank is printed as it is" {
  expect french().say(:to, [(:stations, [`{stations}`, "Spiez"])]) == `Pour {stations} et Spiez`
}

expect french().station_name("Thun") == "Thoune"
expect french().station_name("Spiez") == "Spiez"

test "faulty phrases are refused" {
  for (lines, message) in [
    ("and", "f:2: expected a phrase, as in 'and = und'"),
    ("or = oder", "f:2: there's no phrase called 'or'"),
    ("and = und\n and = et", "f:3: 'and' is given twice"),
    ("station A = B\n station  A = C", "f:3: 'station A' is given twice"),
    (`to = {stations`, "f:2: the braces don't pair up"),
    (`to = {stations}}`, "f:2: the braces don't pair up"),
    (`to = {doors}`, `f:2: 'to' has no {doors}`),
    (`to = {stations:a}`, `f:2: expected a singular and a plural, as in {stations:one|many}`),
    (`beyond = {coach} {doors:door|doors}`, `f:2: 'beyond' has to show {doors}`),
    ("departs = Abfahrt", `f:2: 'departs' has to show {time}`),
    ("arrives = Ankunft", `f:2: 'arrives' has to show {time}`),
    (
      "1st = a\n 2nd = b\n bike = c\n ends = d",
      "f:1: these phrases are missing: title, to, board, none, beyond, closed, and",
    ),
  ] {
    expect mistake_of(() => read("de", section_of("language de\n {lines}"))) == message
  }
}
