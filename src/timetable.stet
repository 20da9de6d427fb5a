// Puts the sections of the editor's files together, and runs the journeys.
import ./advice { advise }
import ./call { Call }
import ./coach { CoachId }
import ./drawing { have_own_ids }
import ./language { Language }
import ./platform { Platform, PlatformName }
import ./railway { Railway, Renaming, ends_at_last_call, is_drawn, runs_forward, stops_of }
import ./routes { Routes, gets_there }
import ./source { Section }
import ./station_names { StationNames }
import ./steps
import ./trail { Move, trail_of }
import ./train { Train, are_distinct }

pub type Timetable {
  pub readonly routes: Routes,
  pub readonly renamings: List<Renaming>,
  pub readonly languages: Map<Text, Language>,
  pub readonly names: StationNames,
  drawn: ProofOnly<Map<Text, Train>>,
  moves: ProofOnly<List<Move>>,  // the lines of all the journeys
}
  // The advice relies on this: a later index in the calls is a later stop of the coach. It's
  // also later by the clock, so no coach goes back in time.
  claim every id: CoachId {
    if is_drawn(@drawn, id) {
      stops_of(@routes.calls, id) == trail_of(id, @moves).platforms
        and ends_at_last_call(@routes.calls, id)
        and runs_forward(@routes.calls, id)
    } else {
      every call in @routes.calls { not call.train.has(id) }
    }
  }

  claim every call in @routes.calls { are_distinct(call.train.coaches) }
  claim every _, language in @languages { @names.are_clear_in(language) }

// A coach that I'm sent to is the only vehicle in its train with that number.
pub proof fn advice_names_one_vehicle(plan: Timetable, from: Size) {
  require from < plan.routes.calls.size

  spec coaches = plan.routes.calls[from].train.coaches
  claim every advice in advise(plan.routes, from) {
    every choice in advice.choices {
      every at in choice.positions {
        at < coaches.size and every other, vehicle in coaches {
          other == at or vehicle.id.number != coaches[at].id.number
        }
      }
    }
  }
}

// I can get off a coach that I'm sent to the first time that it reaches my station.
pub proof fn advice_carries_nobody_past(plan: Timetable, from: Size) {
  require from < plan.routes.calls.size

  spec calls = plan.routes.calls
  claim every advice in advise(plan.routes, from) {
    every station in advice.stations {
      every choice in advice.choices {
        every at in choice.positions {
          calls[from].train.coaches.get(at) is some(coach)
            and opens_at_first(calls[from + 1..], coach.id, station)
        }
      }
    }
  }
}

spec fn opens_at_first(calls: [Call], id: CoachId, station: Str) -> Bool {
  first = calls.first_where(call => call.train.has(id) and call.platform.name.station == station)
    else return false
  any at, coach in first.train.coaches { coach.id == id and first.opens(at) }
}

// In no language is a bracket's label the name of another station.
pub proof fn label_names_no_other_station(plan: Timetable, station: Text, room: Int) {
  require plan.names.stations.has(station)
  claim every _, language in plan.languages {
    every other in plan.names.stations {
      other == station or plan.names.label(station, room, language) != language.station_name(other)
    }
  }
}

type Kind = platform | train | journey | language | abbreviation

fn kind_of(section: Section) -> Kind? { Kind.from_name(section.head.keyword_and_rest().0) }

fn of_kind(sections: [Section], kind: Kind) -> List<Section> {
  sections.filter(section => kind_of(section) == kind)
}

pub fn read(sections: [Section]) -> Timetable {
  for section in sections {
    if kind_of(section) is none or section.name().is_empty() {
      kinds = Kind.all.map(kind => kind.name).join(", ")
      fail section.head.mistake("expected an indented line, or a name after one of: {kinds}")
    }
  }

  drawings = of_kind(sections, :train)
  platforms = read_platforms(of_kind(sections, :platform))
  platform_names = Set.of(platforms.keys())
  stations = Set.of(platforms.keys().map(name => name.station))
  names = station_names.read(of_kind(sections, :abbreviation), stations)
  trains = read_trains(drawings, names.abbreviations)
  var railway = Railway(platforms, trains)
  for journey in of_kind(sections, :journey) {
    invariant identical(railway.drawn, trains)
    invariant every id: CoachId { railway.has_coach(id) == is_drawn(trains, id) }

    railway.run(journey.name(), journey.head, steps.read(journey.body, platform_names))
  }

  if drawings.first_where(section => railway.is_in_depot(section.name())) is some(idle) {
    fail idle.head.mistake("{idle.name()} needs a journey with some stops")
  }

  railway.check_track()

  moves = railway.moves
  renamings = copy railway.renamings  // or into_calls would copy the whole railway
  routes = Routes(railway.into_calls())
  for section in drawings {
    train = trains.get(section.name()) else panic("every drawing was read")
    check_brackets(train, section, routes)
  }

  has_times = routes.calls.any(call => call.times is not none)
  Timetable {
    routes,
    renamings,
    languages: read_languages(of_kind(sections, :language), has_times, names),
    names,
    drawn: proof_only(trains),
    moves,
  }
}

fn check_brackets(train: Train, section: Section, routes: Routes) {
  claim fails == any coach in train.coaches {
    coach.destination is not none and not gets_there(routes.calls, coach)
  }

  for coach in train.coaches {
    if coach.destination is some(station) and not routes.reaches_destination(coach) {
      brackets = section.body[1]
      fail brackets.mistake(
        "coach {coach.id.number} is bracketed for {station}, but never gets there"
      )
    }
  }
}

fn read_platforms(sections: [Section]) -> Map<PlatformName, Frozen<Platform>> {
  claim if succeeds {
    every name, platform in result { platform.name == name }
  }

  var platforms = Map<PlatformName, Frozen<Platform>>()
  for section in sections {
    name = platform.read_name(section.name(), section.head)
    if platforms.has(name) {
      fail section.head.mistake("there's already a platform {name}")
    }

    platforms[name] = Frozen.of(platform.read(name, section))
  }

  platforms
}

fn read_trains(sections: [Section], abbreviations: Map<Text, Text>) -> Map<Text, Train> {
  claim if succeeds {
    every name, train in result { have_own_ids(train.coaches, name) }
  }

  var trains = Map<Text, Train>()
  for section in sections {
    name = section.name()
    if trains.has(name) { fail section.head.mistake("there's already a train {name}") }
    trains[name] = drawing.read(name, section, abbreviations)
  }

  trains
}

fn read_languages(
  sections: [Section],
  has_times: Bool,
  names: StationNames,
) -> Map<Text, Language> {
  claim if succeeds {
    every _, language in result { names.are_clear_in(language) }
  }

  var languages = Map<Text, Language>()
  for section in sections {
    name = section.name()
    if languages.has(name) {
      fail section.head.mistake("there's already a language {name}")
    }

    phrases = language.read(name, section, has_times)
    names.check_whole_names(phrases, section.head)
    languages[name] = phrases
  }

  languages
}
