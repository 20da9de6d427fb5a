// Compares the program with the model, on random journeys.
import random
import ./helpers { mistake_of, read_timetable }
import ./model/answers { exits, expected_clashes, expected_facts, is_chosen, ride_in, with_time }
import ./model/generator { random_world }
import ./model/parser { printed_facts, terse_phrases }
import ./model/world { World, stations }
import ./notice
import ./selection { Period }
import ./source
import ./timetable { Timetable }

// The program's reading of the world, with its own journeys or with these.
pub fn read_world(world: World, journeys: Str? = none) -> Timetable {
  read_timetable((journeys else world.journeys) + terse_phrases + world.drawings)
}

test "the notices agree with the model" (seed: u64) {
  world = random_world(seed)
  plan = read_world(world)
  terse = plan.languages.values()[0]
  printed =
    List.filled_by(plan.routes.calls.size, index => printed_facts(notice.write(plan, index, terse)))
  expected = List.filled_by(world.log.size, index => expected_facts(world, index))
  expect printed.sorted() == expected.sorted()
}

test "a join that repeats a passenger coach's number is refused at its line" (seed: u64) {
  world = random_world(seed)
  for journeys in world.bad_joins {
    expect mistake_of(() => read_world(world, journeys))
      .starts_with("f:{journeys.count("\n")}: both trains have a coach ")
  }
}

test "a split that fits both ends is refused at its line" (seed: u64) {
  world = random_world(seed)
  for journeys in world.unclear_splits {
    expect mistake_of(() => read_world(world, journeys))
      .starts_with("f:{journeys.count("\n")}: these vehicles are at both ends ")
  }
}

test "choosing a train gives its own notices, and those where it divides or loses its name" (
  seed: u64,
) {
  world = random_world(seed)
  plan = read_world(world)
  for name in Set.of((world.log + world.renamed).map(unit => unit.name)) {
    chosen = selection.select(plan, [], [], [name]).calls
    expect chosen.is_sorted()

    found = chosen.map(index => plan.routes.calls[index]).map(call => {
      (call.name, "{call.platform.name}", call.train.coaches.map(coach => coach.id.number).sorted())
    })

    expected = world.log.filter(unit => is_chosen(world, unit, name)).map(unit => {
      (unit.name, unit.platform.name(), world.names(unit.coaches()))
    })

    expect found.sorted() == expected.sorted()
  }
}

test "choosing a train reports every door that's beyond a platform as it arrives" (seed: u64) {
  world = random_world(seed)
  plan = read_world(world)
  for name in Set.of(world.hazards.map(hazard => hazard.train)) {
    chosen = selection.select(plan, [], [], [name])
    printed =
      chosen.calls.map(index => printed_facts(notice.write(plan, index, chosen.languages[0])))
    for hazard in world.hazards.filter(hazard => hazard.train == name) {
      place = " {stations[hazard.platform.station]} {hazard.platform.number}"
      expect printed.any(facts => {
        facts.any(fact => fact.starts_with("title ") and fact.ends_with(place))
          and facts.has("! at {hazard.column}")
          and facts.any(fact => fact.starts_with("beyond {world.cars[hazard.coach].number} "))
      })
    }
  }
}

test "no stop that's written in a train's journey is denied" (seed: u64) {
  world = random_world(seed)
  plan = read_world(world)
  for journey in source.sections("f", world.journeys) {
    train = journey.head.keyword_and_rest().1
    var has_joined = false
    for line in journey.body {
      (keyword, rest) = line.keyword_and_rest()
      if keyword == "join" { has_joined = true }
      if keyword != "stop" { continue }

      _ = selection.select(plan, [], [Text(rest.cut(',').0)], [Text(train)]) catch refusal {
        expect has_joined and refusal.message.contains(" under that name")
      }
    }
  }
}

test "times are refused just if the model finds a clash, and that's one of them" (seed: u64) {
  // One clash hides any other, so this needs more timetables than the other tests.
  for next in 0..10 {
    world = random_world(seed +% u64(next), has_times: true)
    clashes = expected_clashes(world)
    _ = read_world(world) catch mistake {
      expect clashes.any(
        ((who, place)) => mistake.message.starts_with(who) and mistake.message.contains(place)
      )
      continue
    }

    expect clashes == []
  }
}

// The first timetable from this seed on that has no clash.
fn sound_seed(seed: u64) -> u64 {
  var next = seed
  while not expected_clashes(random_world(next, has_times: true)).is_empty() { next +%= 1 }
  next
}

fn notices(plan: Timetable, period: Period = Period {}) -> List<Text> {
  chosen = selection.select(plan, [], [], [], period) catch _ { return [] }
  chosen.calls.map(index => notice.write(plan, index, chosen.languages[0]))
}

test "times add a line to each notice, sort them and choose a period, and change nothing else" (
  first: u64,
) {
  seed = sound_seed(first)
  world = random_world(seed, has_times: true)
  untimed = random_world(seed)

  // Each notice without times, in its order, with the place in the log that it shows.
  var facts = List.filled_by(world.log.size, index => expected_facts(world, index))
  var expected = List<(Int, Text)>()
  for printed in notices(read_world(untimed)) {
    wanted = printed_facts(printed)
    from = facts.find(wanted) else panic("the model has every notice")
    facts[from] = []
    expected.push((world.log[from].time, with_time(world, printed, from)))
  }

  expected.sort_by(((time, _)) => time)
  plan = read_world(world)
  expect notices(plan) == expected.map(((_, text)) => text)

  var rng = random.new(first)
  from = expected[rng.below(expected.size)].0 + rng.below(2)
  until = expected[rng.below(expected.size)].0 - rng.below(2)
  expect notices(plan, Period { from, until })
    == expected.filter(((time, _)) => from <= time <= until).map(((_, text)) => text)
}

test "in a timetable that's accepted, two coaches are never in one place" (seed: u64) {
  world = random_world(seed, has_times: true)
  _ = read_world(world) catch _ { return }

  var taken = Set<(Text, Int, Int)>()
  for unit in world.log {
    for at, cell in unit.cells {
      for minute in cell.since..=unit.time {
        expect taken.add((unit.platform.name(), unit.column(at), minute))
      }
    }
  }
}

// The random brackets all give a station's name in full.
test "an abbreviation is refused, or leaves a bracket that names a station as it is" (seed: u64) {
  world = random_world(seed)
  calls = read_world(world).routes.calls
  for short in stations + ["V"] {
    for station in stations {
      plan = read_world(world, "abbreviation {short} = {station}\n{world.journeys}") catch mistake {
        expect mistake.message.starts_with("f:1: ") and short != "V"
        continue
      }

      expect plan.routes.calls == calls
    }
  }
}

// A change to the generator could lose one of these, and the comparison would still pass.
test "the random journeys include the awkward cases" {
  worlds = List.filled_by(20, seed => random_world(u64(seed)))
  expect worlds.any(world => not world.bad_joins.is_empty())

  journeys = worlds.map(world => world.journeys).join("")
  after_joins = journeys.split_text(" join ")[1..].map(rest => rest.cut('\n'))
  expect after_joins.any(
    ((join, next)) => join.contains(" as ") and (next else "").starts_with(" ")
  )

  calls = worlds.flat_map(world => read_world(world).routes.calls)
  platforms = calls.map(call => call.platform)
  expect platforms.any(platform => platform.sectors[0].letter != 'A')
  expect platforms.any(platform => platform.sector_at(platform.marks[0].column) is none)
  expect platforms.any(platform => platform.sector_at(platform.marks[0].column) is not none)

  coaches = calls.flat_map(call => call.train.coaches)
  expect coaches.any(coach => coach.doors.is_empty())
  expect coaches.any(coach => coach.doors.size > 2)
  expect coaches.any(coach => coach.offers.is_empty() and not coach.doors.is_empty())
  expect calls.any(
    call => call.departs and call.train.coaches.all(coach => coach.offers.is_empty())
  )
}

test "the random coaches come back to stations where their doors do otherwise" {
  var seen = Set<List<Bool>>()
  for world in List.filled_by(20, seed => random_world(u64(seed))) {
    for coach in 0..world.cars.size {
      for to in 0..stations.size { seen.add(exits(ride_in(world, coach, 0), coach, to)) }
    }
  }

  expect seen.has([false, true]) and seen.has([true, false])
}

test "the random trains share names in each of the ways" {
  worlds = List.filled_by(40, seed => random_world(u64(seed)))
  expect worlds.any(world => not world.unclear_splits.is_empty())

  calls = worlds.flat_map(world => read_world(world).routes.calls)
  locos = calls
    .map(call => call.train.coaches.filter(coach => coach.id.number == "Loco"))
    .filter(row => row.size > 1)
  expect locos.any(row => row[0].id.drawn_in == row[1].id.drawn_in)
  expect locos.any(row => row[0].id.drawn_in != row[1].id.drawn_in)
  expect locos.any(row => row[0].length != row[1].length)
  expect locos.any(row => row.all(loco => not loco.doors.is_empty()))
}

test "the random times include the awkward cases" {
  worlds = List.filled_by(100, seed => random_world(u64(seed), has_times: true))
  expect worlds.count(world => expected_clashes(world).size == 1) >= 10

  sound = worlds.filter(world => expected_clashes(world).is_empty())
  expect sound.any(
    world => world.journeys.contains(" join ") and world.journeys.contains(" split ")
  )
  expect sound.any(
    world => world.log.any(unit => unit.time < 24 * 60)
      and world.log.any(unit => unit.time >= 24 * 60)
  )
  expect sound.any(world => Set.of(world.log.map(unit => unit.time)).size < world.log.size)
}
