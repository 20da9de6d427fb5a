// No name, abbreviation or cut name on a notice can mean two stations.
import random { Rng }
import unicode
import server/scenarios { run_command, write_file }
import ./helpers { draw_platforms, mistake_of, phrases, phrases_of }
import ./main { on_day, printed, refusal, with_tool }
import ./model { read_world }
import ./model/generator { random_world }
import ./model/world { stations }
import ./notice { notice_at }
import ./samples { loco_left_behind, three_stations }
import ./timetable { calls_of, with_network }

// Whole names and abbreviations

test "an abbreviation can't be the name of another station" {
  journey = "\njourney P; stop X, 1"
  expect mistake_of(() => with_network("abbreviation X = Z{journey}"))
    == "f:1: X is a station, so it can't stand for Z"
  expect calls_of("abbreviation X = X{journey}") == ["P X 2:123< ends"]
}

test "an abbreviation can't be a station's own name, even if every language translates that"
    with scenarios {
  with_tool(() => {
    write_file("phrases", phrases_of("en") + "\n  station Thun = Thoune")
    expect on_day("abbreviation Thun = Brig\n{loco_left_behind}", "", three_stations)
      == refusal(1, "day.txt:1: Thun is a station, so it can't stand for Brig")
  })
}

test "an abbreviation can't be another station's translated name" with scenarios {
  day = """
    abbreviation Berne = Berneck Dorf
    train R 4
      <[: 11 2nd :]
       \\__ Berne _/
    journey R 4
      stop Olten, 1
      stop Berneck Dorf, 1
    """
  with_tool(() => {
    expect on_day(
      day,
      each("", "-l fr -s Olten"),
      draw_platforms(["Olten, 1", "Bern, 1", "Berneck Dorf, 1"]),
    )
      == refusal(
        1,
        "phrases:18: in language fr, Berne is the name of Bern, so it can't stand for Berneck Dorf",
      )
  })
}

const two_towns = """
  train R 5
    <[: 11 2nd :][: 21 2nd    bike :]
     \\_Fribourg_/\\____ Freiburg ____/
  journey R 5
    stop Olten, 1
    stop Bern, 1
    split 21 as R 6
    stop Fribourg, 1
  journey R 6
    stop Freiburg, 1
  """

// The sample phrases, with these lines in German.
fn with_german(lines: [Str]) -> Text {
  phrases.replace("language de\n", "language de\n  {lines.join("\n  ")}\n")
}

test "two stations can't share a name, even in a language that isn't chosen" with scenarios {
  with_tool(() => {
    write_file("phrases", with_german(["station Fribourg = Freiburg"]))
    expect on_day(two_towns, "-s Olten", draw_platforms([
      "Olten, 1", "Bern, 1", "Fribourg, 1", "Freiburg, 1",
    ])) == refusal(1, "phrases:3: in language de, Fribourg and Freiburg are both called Freiburg")
  })
}

test "stations' names that only seem to clash are accepted" with scenarios {
  german = with_german([
    "station Fribourg = Freiburg",
    "station Freiburg = Freiburg (Brsg)",
    "station Genève = Genf",
    "station Berne = Bern",  // Berne has no platform.
  ])
  day = "# Two towns,\tand two names.\nabbreviation Genf = Genève\n"
    + draw_platforms(["Genève, 1", "Olten, 1", "Bern, 1", "Fribourg, 1", "Freiburg, 1"])
    + two_towns
  with_tool(() => {
    expect run_command("-l de -s Olten", input: german + day.replace("\n", "\r\n")) == printed([
      `R 5 in Olten, Gleis 1`,
      "",
      `  |<-----A------|------B------|----C----|`,
      `   <[: 11 2nd :][: 21 2nd    bike :]`,
      `    \ Freiburg /\ Freiburg (Brsg) _/`,
      "",
      `  Nach Bern`,
      `    2. Klasse: Sektoren A, B und C (Wagen 11 und 21)`,
      `    Velos: Sektoren B und C (Wagen 21)`,
      `  Nach Freiburg`,
      `    2. Klasse: Sektor A (Wagen 11)`,
      `    Velos: kein passender Wagen`,
      `  Nach Freiburg (Brsg)`,
      `    2. Klasse: Sektoren B und C (Wagen 21)`,
      `    Velos: Sektoren B und C (Wagen 21)`,
    ])
  })
}

// Each of these names has several spellings, which read alike on a notice.
fn spelling(edit rng: Rng, name: Int) -> Text {
  "N{[" ", " ", "  ", "\u{a0}"][rng.below(4)]}{name}"
}

test "names are refused just if one could mean two stations in some language" (seed: u64)
    with scenarios {
  // Stations 0 to 2 have a platform, and 3 has none. Station 1 is "N 1" unless it's translated.
  var rng = random.new(seed), text: Text = phrases, abbreviations = List<(Int, Int)>()
  for name in 3..6 {
    if rng.below(3) > 0 { continue }
    station = rng.below(4)
    abbreviations.push((name, station))
    text += "abbreviation {spelling(edit rng, name)} = N {station}\n"
  }

  var clashes = List<List<Text>>()
  for language in ["de", "fr", "it"] {
    var names = [0, 1, 2, 3]
    for station in 0..4 {
      if rng.below(3) > 0 { continue }
      names[station] = rng.below(8)
      heading = "language {language}\n"
      text = text.replace(
        heading,
        "{heading} station N {station} = {spelling(edit rng, names[station])}\n",
      )
    }

    for (name, station) in abbreviations + List.filled_by(4, at => (names[at], at)) {
      for other in 0..3 {
        if station < 3 and other != station and names[other] == name {
          clashes.push(["in language {language}, ", "N {station}", "N {other}"])
        }
      }
    }
  }

  text += draw_platforms(["N 0, 1", "N 1, 1", "N 2, 1"]) + "train P\n <[1]\njourney P\n stop N 0, 1"
  with_tool(() => {
    run = run_command(["", "-l en", "-l fr -s 'N 0'"][rng.below(3)], input: text)
    if clashes.is_empty() {
      expect run.exit_code == 0
    } else {
      expect (run.exit_code, run.stdout) == (1, "")
      expect clashes.any(mentions => mentions.all(mention => run.stderr.contains(mention)))
    }
  })
}

// The random brackets all give a station's name in full.
test "an abbreviation is refused, or leaves a bracket that names a station as it is" (seed: u64) {
  world = random_world(seed)
  calls = read_world(world).routes.calls
  for short in stations + ["V"] {
    for station in stations {
      plan = read_world(world, "abbreviation {short} = {station}\n{world.journeys}") catch mistake {
        expect mistake.message.starts_with("f:1: ") and short != "V"
        continue
      }

      expect plan.routes.calls == calls
    }
  }
}

// The label in a bracket

test "an abbreviation is printed only where the name doesn't fit" {
  lines = notice_at(
    3,
    [
      `stop Short; stop Z; stop W / abbreviation IO = Interlaken Ost`,
      `platform Interlaken Ost, 1; |<--------A---------|`,
      `train Q; <[:1 1st][:2 2nd][: 3 2nd bike    :]` + `;  \_ IO _/\_ Y __/\______ IO _______/`,
      `journey Q; stop X; stop Y; stop Interlaken Ost, 1`,
    ].join(" / "),
  )
  expect lines[4] == `    \_ IO _/\_ Y __/\ Interlaken Ost _/`
}

test "of a station's abbreviations, a bracket shows the first that fits" {
  lines = notice_at(
    3,
    [
      `stop X; stop Z; stop W / platform Interlaken Ost, 1; |<--------A---------|`,
      `abbreviation Interl. Ost = Interlaken Ost / abbreviation IO = Interlaken Ost`,
      `train Q; <[:1 1st][:2 2nd][: 3 2nd   :]` + `;  \_ IO _/\_ Y __/\___ IO ____/`,
      `journey Q; stop X; stop Y; stop Interlaken Ost, 1`,
    ].join(" / "),
  )
  expect lines[4] == `    \_ IO _/\_ Y __/\Interl. Ost/`
}

// A notice in French, which has this name for Z. The bracket has room for seven columns.
fn with_z_as(name: Str, abbreviated: Str = "X") -> List<Text> {
  journeys = [
    "stop X; stop Z; stop W / abbreviation Ab = {abbreviated}",
    `train Q; <[: 1 1st]; \_ Z _/ / journey Q; stop X; stop Z`,
  ]
  translated = phrases.replace("station Thun = Thoune", "station Z = {name}")
  notice_at(3, journeys.join(" / "), "fr", translated).map(line => Text(line.trim()))
}

test "a bracket has the same translation as the advice, and is as long as its coach" {
  for (name, bracket) in [
    ("Zoé", `\_ Zoé _/`),
    ("Zürch", `\ Zürch /`),
    ("Zénithé", `\Zénithé/`),
    ("Zofingue", `\Zofing…/`),
    ("苏黎", `\ 苏黎 _/`),
  ] {
    expect with_z_as(name)[4..7] == [bracket, "", "Pour {name}"]
  }
}

test "a name that just fits its bracket isn't abbreviated" {
  expect with_z_as("Zénithé", abbreviated: "Z")[4] == `\Zénithé/`
  expect with_z_as("Zofingue", abbreviated: "Z")[4] == `\_ Ab __/`
}

// Names that are cut short

const oberland: Text =
  draw_platforms(["Bern, 1", "Spiez, 1", "Interlaken Ost, 1", "Interlaken West, 1"], [12, 13])

test "a cut name that could stand for two stations is refused, if it would be printed"
    with scenarios {
  ic6 = """
    train IC 6
            <[: 11 2nd :][: 21 2nd :]
      \\_ Interlaken Ost_/\\_ Interlaken West _/
    journey IC 6
      stop Bern, 1
      stop Spiez, 1
      split 21 as R 6
      stop Interlaken Ost, 1
    journey R 6
      stop Interlaken West, 1
    """
  with_tool(() => {
    expect on_day(ic6, "-s Spiez -t 'IC 6'", oberland) == refusal(
      1,
      "in language en, the bracket for Interlaken Ost is cut to 'Interlake…', which could be taken"
        + " for Interlaken West, so give it an abbreviation of at most 10 columns",
    )
    expect on_day(ic6, "-s 'Interlaken Ost'", oberland).exit_code == 0
  })
}

test "an abbreviation that fits stands in for an unclear cut name, and other names are still cut"
    with scenarios {
  ic6 = """
    platform Zweisimmen, 1
      |<-----A-----|------B------|
    abbreviation IO = Interlaken Ost
    train IC 6
            <[: 11 2nd :][: 2 2nd :]
      \\_ Interlaken Ost_/\\_ Zweisimmen _/
    journey IC 6
      stop Bern, 1
      stop Spiez, 1
      split 2 as R 6
      stop Interlaken Ost, 1
    journey R 6
      stop Zweisimmen, 1
    """
  with_tool(() => {
    expect on_day(ic6, "-s Bern", oberland) == printed([
      `IC 6 at Bern, platform 1`,
      "",
      `  |<-----A-----|------B------|`,
      `   <[: 11 2nd :][: 2 2nd :]`,
      `    \___ IO ___/\Zweisimm…/`,
      "",
      `  To Spiez`,
      `    2nd class: sectors A and B (coaches 11 and 2)`,
      `  To Interlaken Ost`,
      `    2nd class: sector A (coach 11)`,
      `  To Zweisimmen`,
      `    2nd class: sector B (coach 2)`,
    ])
  })
}

test "the refusal of a cut name gives the editor's names as well as their translations"
    with scenarios {
  timetable = timetable_of([
    Terminus { name: "Genf", in_french: "Genève-Cornavin", abbreviation: none, room: 8 },
    Terminus { name: "Flughafen", in_french: "Genève-Aéroport", abbreviation: none, room: 16 },
  ])
  with_tool(() => {
    expect run_command("", input: timetable) == refusal(
      1,
      "in language fr, the bracket for Genf (Genève-Cornavin) is cut to 'Genève-…', which could be"
        + " taken for Flughafen (Genève-Aéroport), so give it an abbreviation of at most 8 columns",
    )
  })
}

// A station, and a train of one coach that goes there. Its bracket has `room` columns for a label.
data Terminus { name: Text, in_french: Text, abbreviation: Text?, room: Int }

// Names often begin alike, and one may be all of another's beginning.
fn random_name(edit rng: Rng) -> Text {
  ["Sankt", "Sänkt", "Sankt Gal", "Sankt\u{a0}Gal", "苏黎世"][rng.below(5)]
    + ["", "len", "len Ost", "lus", " West", "苏黎", "… Nord"][rng.below(7)]
}

fn random_termini(edit rng: Rng) -> List<Terminus> {
  names = Set.of(List.filled_by(4, _ => random_name(edit rng))).keys()
  List.filled_by(names.size, at => Terminus {
    name: names[at],
    in_french: if rng.below(3) == 0 { random_name(edit rng) } else { names[at] },
    abbreviation: if rng.below(3) == 0 { "{"S".repeat(1 + rng.below(12))}{at}" } else { none },
    room: 5 + rng.below(12),
  })
}

// Train T0 goes from Bern to the first terminus, and so on. Each terminus has two platforms.
fn timetable_of(termini: [Terminus]) -> Text {
  var text = "platform Bern, 1\n |<--A--|\n", translations = ""
  for at, to in termini {
    for number in 1..=2 { text += "platform {to.name}, {number}\n |<--A--|\n" }
    if to.abbreviation is some(short) { text += "abbreviation {short} = {to.name}\n" }
    text += "train T{at}\n <[{"1:1st".pad_end(to.room)}]\n \\{to.name}/\n"
    text += "journey T{at}\n stop Bern, 1\n stop {to.name}, 1\n"
    translations += "  station {to.name} = {to.in_french}\n"
  }

  phrases.replace("language fr\n", "language fr\n{translations}") + text
}

// The label below the train to this terminus, or none if a passenger could take it for another's.
fn expected_label(to: Terminus, termini: [Terminus], language: Str) -> Text? {
  names = termini.map(terminus => if language == "fr" { terminus.in_french } else { terminus.name })
  var label = if language == "fr" { copy to.in_french } else { copy to.name }
  if unicode.display_width(label) <= to.room { return label }
  if to.abbreviation is some(short) and short.size <= to.room { return short }

  while unicode.display_width("{label}…") > to.room { _ = label.pop() }
  seen = label.replace("\u{a0}", " ")
  if names.count(name => name.replace("\u{a0}", " ").starts_with(seen)) > 1 { return none }
  "{label}…"
}

fn share_a_name(termini: [Terminus]) -> Bool {
  [termini.map(to => to.name), termini.map(to => to.in_french)].any(
    names => Set.of(names.map(name => name.replace("\u{a0}", " "))).size < names.size
  )
}

test "notices are printed just if each cut label fits one station" (seed: u64) with scenarios {
  var rng = random.new(seed)
  termini = random_termini(edit rng)
  languages = ["en", "fr", "en fr"][rng.below(3)].words().list()
  train = rng.below(termini.size)
  (option, shown) = match rng.below(4) {
    0 => ("", termini[..])
    1 => ("-s '{termini[train].name}'", termini[..0])  // There's no bracket at a terminus.
    else => ("-t T{train}", termini[train..train + 1])
  }

  labels = languages.flat_map(language => shown.map(to => expected_label(to, termini, language)))
  with_tool(() => {
    run = run_command("-l {languages.join(" -l ")} {option}", input: timetable_of(termini))
    if share_a_name(termini) {
      expect (run.exit_code, run.stdout) == (1, "")
      expect run.stderr.contains(" are both called ")
    } else if labels.find(none) is some(first) {
      expect (run.exit_code, run.stdout) == (1, "")
      expect run.stderr.contains("the bracket for {shown[first % shown.size].name} ")
    } else {
      brackets = run.stdout.lines().filter(line => line.has('\\'))
      expect run.exit_code == 0
      expect brackets.map(line => Text(line.trim_chars(ascii_set("\\/_ "))))
        == labels.filter_map(label => label)
    }
  })
}
