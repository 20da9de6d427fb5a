// Picks the notices that the command line asks for.
import unicode
import ./call { Call }
import ./language { Language }
import ./railway { FormerTrain }
import ./source
import ./timetable { Timetable }

pub data Selection { languages: List<Language>, calls: List<Size> }

pub data NoMatch { message: Text }

// Leaving a choice out selects everything.
pub fn select(plan: Timetable, languages: [Text], station: Text?, train: Text?) -> Selection {
  names = if languages.is_empty() { plan.languages.keys() } else { languages.map(as_in_files) }
  Selection {
    languages: names.map(name => find_language(plan, name)),
    calls: find_calls(plan, station.map(as_in_files), train.map(as_in_files)),
  }
}

fn as_in_files(typed: Text) -> Text { source.tidy_name(unicode.nfc(typed)) }

fn find_language(plan: Timetable, name: Str) -> Language {
  plan.languages.get(name) else fail NoMatch {
    message: "there's no language {name}, only {plan.languages.keys().join(", ")}",
  }
}

fn find_calls(plan: Timetable, station: Text?, train: Text?) -> List<Size> {
  joined = plan.former_trains.filter(former => train == former.name)
  var found = List<Size>()
  for index, call in plan.routes.calls {
    is_of_train = train is none or train == call.name or joined.any(former => shows(call, former))
    if is_of_train and (station is none or station == call.station()) { found.push(index) }
  }

  if found.is_empty() {
    subject = train.map(name => "train {name}") else "train"
    place = station.map(name => "at {name}") else "anywhere"

    // Its journey may well stop there, after the join.
    caveat =
      joined.first().map(former => " under that name, which it loses in a join at {former.station}")
    fail NoMatch { message: "no {subject} stops {place}{caveat else ""}" }
  }

  // Only the notices are sorted. The advice goes by the order of the calls, which times don't
  // change.
  found.sorted_by(index => plan.routes.calls[index].time() else 0)
}

// The call is at the stop where the train lost its name, and has one of its vehicles.
fn shows(call: Call, former: FormerTrain) -> Bool {
  call.stop_id == former.stop_id and call.train.coaches.any(coach => former.vehicles.has(coach.id))
}
