// Picks the notices that the command line asks for.
import unicode
import ./language { Language }
import ./source
import ./timetable { Timetable }

pub data Selection { languages: List<Language>, calls: List<Size> }

pub data NoMatch { message: Text }

// Leaving a choice out selects everything.
pub fn select(plan: Timetable, languages: [Text], station: Text?, train: Text?) -> Selection {
  names = if languages.is_empty() { plan.languages.keys() } else { languages.map(as_in_files) }
  Selection {
    languages: names.map(name => find_language(plan, name)),
    calls: find_calls(plan, station.map(as_in_files), train.map(as_in_files)),
  }
}

fn as_in_files(typed: Text) -> Text { source.tidy_name(unicode.nfc(typed)) }

fn find_language(plan: Timetable, name: Str) -> Language {
  plan.languages.get(name) else fail NoMatch {
    message: "there's no language {name}, only {plan.languages.keys().join(", ")}",
  }
}

fn find_calls(plan: Timetable, station: Text?, train: Text?) -> List<Size> {
  var found = List<Size>()
  for index, call in plan.routes.calls {
    if (station is none or station == call.station()) and (train is none or train == call.name) {
      found.push(index)
    }
  }

  if found.is_empty() {
    subject = train.map(name => "train {name}") else "train"
    place = station.map(name => "at {name}") else "anywhere"
    fail NoMatch { message: "no {subject} stops {place}" }
  }

  found
}
