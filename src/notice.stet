// Writes what passengers read about one call: its diagram, the advice and the warnings.
import ./advice { Choice }
import ./call { Call }
import ./clock
import ./coach { Offer }
import ./diagram
import ./language { Language, Phrase }
import ./routes { Routes }
import ./timetable { Timetable }

table phrase_for(offer: Offer) -> Phrase {
  :first  => :first
  :second => :second
  :bike   => :bike
}

pub fn write(plan: Timetable, index: Size, language: Language) -> Text {
  require index < plan.routes.calls.size

  routes = plan.routes
  call = routes.calls[index]
  picture =
    diagram.draw(routes, index, (station, room) => plan.names.label(station, room, language))

  var text = "{title(call, language)}\n"
  if call.time() is some(time) {
    phrase: Phrase = if call.departs { :departs } else { :arrives }
    text += "  {language.say(phrase, [(:time, [clock.for_passenger(time)])])}\n"
  }

  for lines in [picture, directions(routes, index, language), warnings(call, language)] {
    if not lines.is_empty() { text += "\n" }
    for line in lines { text += "  {line}\n" }
  }

  text
}

fn title(call: Call, language: Language) -> Text {
  language.say(:title, [
    (:train, [call.name]),
    (:station, [language.station_name(call.station())]),
    (:platform, [call.platform.name.number]),
  ])
}

fn directions(routes: Routes, index: Size, language: Language) -> List<Text> {
  call = routes.calls[index]
  if not call.departs { return [language.say(:ends)] }

  var lines = List<Text>()
  for group in advice.advise(routes, index) {
    stations = group.stations.map(station => language.station_name(station))
    lines.push(language.say(:to, [(:stations, stations)]))
    for choice in group.choices { lines.push("  {word_choice(call, choice, language)}") }
  }

  closed = call.train.coaches.filter(
    coach => not coach.offers.is_empty() and not routes.leaves_open(coach, index)
  )
  if not closed.is_empty() {
    lines.push(language.say(:closed, [(:coaches, closed.map(coach => coach.id.number))]))
  }

  lines
}

fn word_choice(call: Call, choice: Choice, language: Language) -> Text {
  offer = language.say(phrase_for(choice.offer))
  if choice.positions.is_empty() { return language.say(:no_coach, [(:offer, [offer])]) }

  language.say(:board, [
    (:offer, [offer]),
    (:sectors, call.sectors_for(choice.positions).map(letter => "{letter}")),
    (:coaches, choice.positions.map(at => call.train.coaches[at].id.number)),
  ])
}

// These are for those who get off too, so they include closed coaches and the end of the line.
fn warnings(call: Call, language: Language) -> List<Text> {
  var lines = List<Text>()
  for at, coach in call.train.coaches {
    doors = call.doors_beyond(at).map(number => "{number}")
    if doors.is_empty() { continue }
    lines.push("! {language.say(:beyond, [(:coach, [coach.id.number]), (:doors, doors)])}")
  }

  lines
}
