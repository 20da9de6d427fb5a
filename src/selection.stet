// Picks the notices that the command line asks for.
import unicode
import ./call { Call }
import ./clock { Time, for_editor }
import ./language { Language }
import ./railway { Renaming }
import ./source
import ./timetable { Timetable }

pub data Selection { languages: List<Language>, calls: List<Size> }

pub data NoMatch { message: Text }

// Both ends are included.
pub data Period { from: Time? = none, until: Time? = none }

pub fn read_period(from: Text?, until: Text?) -> Period {
  Period { from: read_end("--from", from), until: read_end("--until", until) }
}

fn read_end(option: Str, typed: Text?) -> Time? {
  text = try typed
  time = clock.read(text)
    else fail NoMatch { message: "{option} '{text}' isn't a time: {clock.how_to_write}" }
  time
}

fn Period.has(self, time: Time) -> Bool { (@from else time) <= time <= (@until else time) }

// Leaving a choice out selects everything.
pub fn select(
  plan: Timetable,
  languages: [Text],
  station: Text?,
  train: Text?,
  period: Period = Period {},
) -> Selection {
  names = if languages.is_empty() { plan.languages.keys() } else { languages.map(as_in_files) }
  Selection {
    languages: names.map(name => find_language(plan, name)),
    calls: in_period(
      plan,
      find_calls(plan, station.map(as_in_files), train.map(as_in_files)),
      period,
    ),
  }
}

fn as_in_files(typed: Text) -> Text { source.tidy_name(unicode.nfc(typed)) }

fn find_language(plan: Timetable, name: Str) -> Language {
  plan.languages.get(name) else fail NoMatch {
    message: "there's no language {name}, only {plan.languages.keys().join(", ")}",
  }
}

fn find_calls(plan: Timetable, station: Text?, train: Text?) -> List<Size> {
  renamings = plan.renamings.filter(renaming => train == renaming.name)
  var found = List<Size>()
  for index, call in plan.routes.calls {
    is_of_train =
      train is none or train == call.name or renamings.any(renaming => shows(call, renaming))
    if is_of_train and (station is none or station == call.station()) { found.push(index) }
  }

  if found.is_empty() {
    subject = train.map(name => "train {name}") else "train"
    place = station.map(name => "at {name}") else "anywhere"

    // Its journey may well stop there, after the join.
    caveat = renamings
      .first_where(renaming => renaming.cause == :join)
      .map(join => " under that name, which it loses in a join at {join.station}")
    fail NoMatch { message: "no {subject} stops {place}{caveat else ""}" }
  }

  // Only the notices are sorted. The advice goes by the order of the calls, which times don't
  // change.
  found.sorted_by(index => plan.routes.calls[index].time() else 0)
}

// This comes after the other choices, so that a period never makes `-t` deny a stop.
fn in_period(plan: Timetable, calls: [Size], period: Period) -> List<Size> {
  if period == Period {} { return calls }

  var kept = List<Size>()
  for index in calls {
    time = plan.routes.calls[index].time()
      else fail NoMatch { message: "--from and --until need times, and the input has none" }
    if period.has(time) { kept.push(index) }
  }

  if kept.is_empty() {
    from = period.from.map(time => " from {for_editor(time)}") else ""
    until = period.until.map(time => " until {for_editor(time)}") else ""
    fail NoMatch { message: "the period{from}{until} leaves no notice" }
  }

  kept
}

// The call is at the stop where these vehicles lost their name, and has one of them.
fn shows(call: Call, renaming: Renaming) -> Bool {
  call.stop_id == renaming.stop_id
    and call.train.coaches.any(coach => renaming.vehicles.has(coach.id))
}
