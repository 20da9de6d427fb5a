// What the stations are called, and the three checks that no name could mean two of them. Each
// check compares names in the way that they're read:
//
// - `read`: the program looks up the label in a drawn bracket as it's spelled. So an abbreviation
//   is compared exactly with the editor's own names.
// - `check_whole_names`: a passenger reads a whole name without counting its spaces, or knowing
//   which kind they are. So whole names are compared by `key_of`.
// - `check_cut_names`: a passenger does see whether a space comes before the "…", which `key_of`
//   would drop. So what's left of a cut name is compared by `as_seen`.
//
// They run in that order. The last has to wait for the options, as only printed notices count.
import unicode
import ./diagram
import ./language { Language }
import ./routes { Routes }
import ./source { Line, Section, tidy_name }

pub type StationNames {
  pub readonly stations: Set<Text>,  // the editor's own names, for all that have a platform
  pub readonly abbreviations: Map<Text, Text>,  // the station that each one stands for
}

// Reads the `abbreviation` sections.
pub fn read(sections: [Section], take stations: Set<Text>) -> StationNames {
  var abbreviations = Map<Text, Text>()
  for section in sections {
    names = section.name().split('=').map(name => tidy_name(name))
    if names.size != 2 or names.has("") or not section.body.is_empty() {
      fail section.head.mistake("expected one line, as in 'abbreviation IO = Interlaken Ost'")
    }

    (short, station) = (names[0], names[1])
    if abbreviations.has(short) {
      fail section.head.mistake("there's already an abbreviation {short}")
    }

    // A bracket with this label could mean either station.
    if stations.has(short) and short != station {
      fail section.head.mistake("{short} is a station, so it can't stand for {station}")
    }

    abbreviations[short] = station
  }

  StationNames { stations, abbreviations }
}

// A passenger can't tell a no-break space, for one, from a space.
fn as_seen(name: Str) -> Text { unicode.nfkc(name) }

// Whole names that read alike have the same key.
fn key_of(name: Str) -> Text { tidy_name(as_seen(name)) }

// In this language, no station's name or abbreviation is another station's name.
pub spec fn StationNames.are_clear_in(self, language: Language) -> Bool {
  every one in @stations {
    every other in @stations {
      one == other
        or (language.station_name(one) != language.station_name(other)
          and @abbreviations.get(language.station_name(other)) != one)
    }
  }
}

// Fails at `head` if a whole name or an abbreviation could mean two stations in this language.
pub fn StationNames.check_whole_names(self, language: Language, head: Line) {
  claim if succeeds { @are_clear_in(language) }

  var owners = Map<Text, Text>()
  for station in @stations {
    invariant every done in @stations {
      _rest.has(done) or owners.get(key_of(language.station_name(done))) == done
    }

    name = language.station_name(station)
    if owners.get(key_of(name)) is some(other) {
      fail head.mistake("in language {language.name}, {other} and {station} are both called {name}")
    }

    owners[key_of(name)] = station
  }

  for short, station in @abbreviations {
    if @stations.has(station) and owners.get(key_of(short)) is some(other) and other != station {
      fail head.mistake(
        "in language {language.name}, {short} is the name of {other}, "
          + "so it can't stand for {station}"
      )
    }
  }
}

// A bracket shows a station's abbreviation only if there's no room for its name.
pub fn StationNames.label(self, station: Str, room: Int, language: Language) -> Text {
  // It's the station's name, or one of its abbreviations.
  claim result == language.station_name(station) or @abbreviations.get(result) == station

  // It's too long for its bracket only if the name and all of its abbreviations are.
  claim if unicode.display_width(result) > room {
    unicode.display_width(language.station_name(station)) > room
      and every abbreviation, meaning in @abbreviations {
        meaning != station or unicode.display_width(abbreviation) > room
      }
  }

  name = language.station_name(station)
  if unicode.display_width(name) <= room { return name }

  for abbreviation, meaning in @abbreviations {
    if meaning == station and unicode.display_width(abbreviation) <= room { return abbreviation }
  }

  name
}

pub data UnclearLabel { message: Text }

// Fails if one of these notices would cut a name down to how another station's begins too.
pub fn StationNames.check_cut_names(self, routes: Routes, calls: [Size], languages: [Language]) {
  // Most brackets come up again and again, so each is looked at once.
  var spaces = Set<(Text, Int)>()
  for index in calls {
    for bracket in diagram.brackets(routes, index) {
      spaces.add((bracket.station, bracket.room(routes.calls[index])))
    }
  }

  for language in languages {
    names = @stations.map(station => (station, as_seen(language.station_name(station))))
    for (station, room) in spaces {
      beginning = diagram.cut_short(@label(station, room, language), room) else continue
      seen = as_seen(beginning)
      (other, _) = names.first_where(((other, name)) => name.starts_with(seen) and other != station)
        else continue
      fail UnclearLabel {
        message: "in language {language.name}, the bracket for {both_names(station, language)} is "
          + "cut to '{beginning}…', which could be taken for {both_names(other, language)}, "
          + "so give it an abbreviation of at most {room} columns",
      }
    }
  }
}

// An abbreviation is given for the editor's own name, and not for its translation.
fn both_names(station: Str, language: Language) -> Text {
  translated = language.station_name(station)
  if translated == station { station } else { "{station} ({translated})" }
}
