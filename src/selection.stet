// Picks the notices that the command line asks for.
import unicode
import ./call { Call }
import ./clock { Time, for_editor }
import ./language { Language }
import ./railway { Renaming }
import ./source
import ./timetable { Timetable }

pub data Selection { languages: List<Language>, calls: List<Size> }

pub data NoMatch { message: Text }

// Both ends are included.
pub data Period { from: Time? = none, until: Time? = none }

pub fn read_period(from: Text?, until: Text?) -> Period {
  Period { from: read_end("--from", from), until: read_end("--until", until) }
}

fn read_end(option: Str, typed: Text?) -> Time? {
  text = try typed
  time = clock.read(text)
    else fail NoMatch { message: "{option} '{text}' isn't a time: {clock.how_to_write}" }
  time
}

fn Period.has(self, time: Time) -> Bool { (@from else time) <= time <= (@until else time) }

// Leaving a choice out selects everything.
pub fn select(
  plan: Timetable,
  typed_languages: [Text],
  typed_stations: [Text],
  typed_trains: [Text],
  period: Period = Period {},
) -> Selection {
  names = if typed_languages.is_empty() {
    plan.languages.keys()
  } else {
    typed_languages.map(as_in_files)
  }

  languages = names.map(name => find_language(plan, name))

  stations = Set.of(typed_stations.map(as_in_files))
  trains = Set.of(typed_trains.map(as_in_files))
  found = find_matches(plan, stations, trains)
  check_each_has_a_call(stations, trains, found, plan.renamings)
  Selection { languages, calls: in_period(plan, by_time(plan, found.calls), period) }
}

fn as_in_files(typed: Text) -> Text { source.tidy_name(unicode.nfc(typed)) }

fn find_language(plan: Timetable, name: Str) -> Language {
  plan.languages.get(name) else fail NoMatch {
    message: "there's no language {name}, only {plan.languages.keys().join(", ")}",
  }
}

// The calls that were chosen, and which of the stations and trains that were asked for have one.
data Matches { calls: List<Size> = [], stations: Set<Text> = Set(), trains: Set<Text> = Set() }

// Chooses the calls that match any of the stations and any of the trains.
fn find_matches(plan: Timetable, stations: Set<Text>, trains: Set<Text>) -> Matches {
  by_group = plan.renamings
    .filter(renaming => trains.has(renaming.name))
    .group_by(renaming => renaming.renaming_group)
  var found = Matches {}
  for index, call in plan.routes.calls {
    if not stations.is_empty() and not stations.has(call.station()) { continue }

    if not trains.is_empty() {
      names = names_of(call, by_group).filter(name => trains.has(name))
      if names.is_empty() { continue }
      found.trains.extend(names)
    }

    found.stations.add(call.station())
    found.calls.push(index)
  }

  found
}

// The call's own name, and those that any of its vehicles lost at this stop.
fn names_of(call: Call, by_group: Map<Int, List<Renaming>>) -> List<Text> {
  here = by_group.get(call.renaming_group) else return [call.name]
  shown = here.filter(renaming => call.train.coaches.any(coach => renaming.vehicles.has(coach.id)))
  [call.name] + shown.map(renaming => renaming.name)
}

// Either message has all of the names that lack a notice.
fn check_each_has_a_call(
  stations: Set<Text>,
  trains: Set<Text>,
  found: Matches,
  renamings: [Renaming],
) {
  if not found.trains.has_all(trains) {
    fail no_stop(trains.difference(found.trains), stations, renamings)
  }

  if not found.stations.has_all(stations) {
    fail no_stop(trains, stations.difference(found.stations), renamings)
  }
}

// Says that none of these trains stops at any of these stations.
fn no_stop(trains: Set<Text>, stations: Set<Text>, renamings: [Renaming]) -> NoMatch {
  subject = if trains.is_empty() { "train" } else { "train {trains.keys().join(" or ")}" }
  place = if stations.is_empty() { "anywhere" } else { "at {stations.keys().join(" or ")}" }

  // Its journey may well stop there, after the join.
  caveat = renamings
    .first_where(renaming => renaming.cause == :join and trains.has(renaming.name))
    .map(join => {
      train = if trains.size == 1 { "it" } else { join.name }
      " under that name, which {train} loses in a join at {join.station}"
    })

  NoMatch { message: "no {subject} stops {place}{caveat else ""}" }
}

// Only the notices are sorted. The advice goes by the order of the calls, which times don't change.
fn by_time(plan: Timetable, calls: [Size]) -> List<Size> {
  calls.sorted_by(index => plan.routes.calls[index].time() else 0)
}

// This comes after the other choices, so that a period never makes `-t` deny a stop.
fn in_period(plan: Timetable, calls: [Size], period: Period) -> List<Size> {
  if period == Period {} { return calls }

  var kept = List<Size>()
  for index in calls {
    time = plan.routes.calls[index].time()
      else fail NoMatch { message: "--from and --until need times, and the input has none" }
    if period.has(time) { kept.push(index) }
  }

  if kept.is_empty() {
    from = period.from.map(time => " from {for_editor(time)}") else ""
    until = period.until.map(time => " until {for_editor(time)}") else ""
    fail NoMatch { message: "the period{from}{until} leaves no notice" }
  }

  kept
}
