// Writes what passengers read about one call: its diagram, the advice and the warnings.
import unicode
import ./advice { Choice }
import ./call { Call }
import ./clock
import ./coach { Offer }
import ./diagram
import ./language { Language, Phrase, as_seen }
import ./routes { Routes }
import ./timetable { Timetable }

table phrase_for(offer: Offer) -> Phrase {
  :first  => :first
  :second => :second
  :bike   => :bike
}

pub fn write(plan: Timetable, index: Size, language: Language) -> Text {
  require index < plan.routes.calls.size

  routes = plan.routes
  call = routes.calls[index]
  picture = diagram.draw(routes, index, (station, room) => label(station, room, plan, language))

  var text = "{title(call, language)}\n"
  if call.time() is some(time) {
    phrase: Phrase = if call.departs { :departs } else { :arrives }
    text += "  {language.say(phrase, [(:time, [clock.for_passenger(time)])])}\n"
  }

  for lines in [picture, directions(routes, index, language), warnings(call, language)] {
    if not lines.is_empty() { text += "\n" }
    for line in lines { text += "  {line}\n" }
  }

  text
}

// A bracket shows a station's abbreviation only if there's no room for its name.
fn label(station: Str, room: Int, plan: Timetable, language: Language) -> Text {
  // It's the station's name, or one of its abbreviations.
  claim result == language.station_name(station) or plan.abbreviations.get(result) == station

  // It's too long for its bracket only if the name and all of its abbreviations are.
  claim if unicode.display_width(result) > room {
    unicode.display_width(language.station_name(station)) > room
      and every abbreviation, meaning in plan.abbreviations {
        meaning != station or unicode.display_width(abbreviation) > room
      }
  }

  name = language.station_name(station)
  if unicode.display_width(name) <= room { return name }

  for abbreviation, meaning in plan.abbreviations {
    if meaning == station and unicode.display_width(abbreviation) <= room { return abbreviation }
  }

  name
}

// In no language is a bracket's label the name of another station.
pub proof fn label_names_no_other_station(plan: Timetable, station: Text, room: Int) {
  require plan.stations.has(station)
  claim every _, language in plan.languages {
    every other in plan.stations {
      other == station or label(station, room, plan, language) != language.station_name(other)
    }
  }
}

pub data UnclearLabel { message: Text }

// Fails if one of these notices would cut a name down to how another station's begins too.
pub fn check_labels(plan: Timetable, calls: [Size], languages: [Language]) {
  // Most brackets come up again and again, so each is looked at once.
  var spaces = Set<(Text, Int)>()
  for index in calls {
    for bracket in diagram.brackets(plan.routes, index) {
      spaces.add((bracket.station, bracket.room(plan.routes.calls[index])))
    }
  }

  for language in languages {
    names = plan.stations.map(station => (station, as_seen(language.station_name(station))))
    for (station, room) in spaces {
      beginning = diagram.cut_short(label(station, room, plan, language), room) else continue
      seen = as_seen(beginning)
      (other, _) = names.first_where(((other, name)) => name.starts_with(seen) and other != station)
        else continue
      fail UnclearLabel {
        message: "in language {language.name}, the bracket for {both_names(station, language)} is "
          + "cut to '{beginning}…', which could be taken for {both_names(other, language)}, "
          + "so give it an abbreviation of at most {room} columns",
      }
    }
  }
}

// An abbreviation is given for the editor's own name, and not for its translation.
fn both_names(station: Str, language: Language) -> Text {
  translated = language.station_name(station)
  if translated == station { station } else { "{station} ({translated})" }
}

fn title(call: Call, language: Language) -> Text {
  language.say(:title, [
    (:train, [call.name]),
    (:station, [language.station_name(call.station())]),
    (:platform, [call.platform.name.number]),
  ])
}

fn directions(routes: Routes, index: Size, language: Language) -> List<Text> {
  call = routes.calls[index]
  if not call.departs { return [language.say(:ends)] }

  var lines = List<Text>()
  for group in advice.advise(routes, index) {
    stations = group.stations.map(station => language.station_name(station))
    lines.push(language.say(:to, [(:stations, stations)]))
    for choice in group.choices { lines.push("  {word_choice(call, choice, language)}") }
  }

  closed = call.train.coaches.filter(
    coach => not coach.offers.is_empty() and not routes.leaves_open(coach, index)
  )
  if not closed.is_empty() {
    lines.push(language.say(:closed, [(:coaches, closed.map(coach => coach.id.number))]))
  }

  lines
}

fn word_choice(call: Call, choice: Choice, language: Language) -> Text {
  offer = language.say(phrase_for(choice.offer))
  if choice.positions.is_empty() { return language.say(:no_coach, [(:offer, [offer])]) }

  language.say(:board, [
    (:offer, [offer]),
    (:sectors, call.sectors_for(choice.positions).map(letter => "{letter}")),
    (:coaches, choice.positions.map(at => call.train.coaches[at].id.number)),
  ])
}

// These are for those who get off too, so they include closed coaches and the end of the line.
fn warnings(call: Call, language: Language) -> List<Text> {
  var lines = List<Text>()
  for at, coach in call.train.coaches {
    doors = call.doors_beyond(at).map(number => "{number}")
    if doors.is_empty() { continue }
    lines.push("! {language.say(:beyond, [(:coach, [coach.id.number]), (:doors, doors)])}")
  }

  lines
}
