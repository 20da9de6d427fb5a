// Compares whole notices with those of the model in model/, and checks that its random worlds are
// awkward enough. A test that uses the model for one subject is with that subject's other tests.
import ./helpers { read_timetable }
import ./model/answers { exits, expected_clashes, expected_facts, ride_in }
import ./model/generator { random_world }
import ./model/parser { printed_facts, terse_phrases }
import ./model/world { World, stations }
import ./notice
import ./timetable { Timetable }

// The program's reading of the world, with its own journeys or with these.
pub fn read_world(world: World, journeys: Str? = none) -> Timetable {
  read_timetable((journeys else world.journeys) + terse_phrases + world.drawings)
}

test "the notices agree with the model" (seed: u64) {
  world = random_world(seed)
  plan = read_world(world)
  terse = plan.languages.values()[0]
  printed =
    List.filled_by(plan.routes.calls.size, index => printed_facts(notice.write(plan, index, terse)))
  expected = List.filled_by(world.log.size, index => expected_facts(world, index))
  expect printed.sorted() == expected.sorted()
}

// A change to the generator could lose one of these, and the comparison would still pass.
test "the random journeys include the awkward cases" {
  worlds = List.filled_by(20, seed => random_world(u64(seed)))
  expect worlds.any(world => not world.bad_joins.is_empty())

  journeys = worlds.map(world => world.journeys).join("")
  after_joins = journeys.split_text(" join ")[1..].map(rest => rest.cut('\n'))
  expect after_joins.any(
    ((join, next)) => join.contains(" as ") and (next else "").starts_with(" ")
  )

  calls = worlds.flat_map(world => read_world(world).routes.calls)
  platforms = calls.map(call => call.platform)
  expect platforms.any(platform => platform.sectors[0].letter != 'A')
  expect platforms.any(platform => platform.sector_at(platform.marks[0].column) is none)
  expect platforms.any(platform => platform.sector_at(platform.marks[0].column) is not none)

  coaches = calls.flat_map(call => call.train.coaches)
  expect coaches.any(coach => coach.doors.is_empty())
  expect coaches.any(coach => coach.doors.size > 2)
  expect coaches.any(coach => coach.offers.is_empty() and not coach.doors.is_empty())
  expect calls.any(
    call => call.departs and call.train.coaches.all(coach => coach.offers.is_empty())
  )
}

test "the random coaches come back to stations where their doors do otherwise" {
  var seen = Set<List<Bool>>()
  for world in List.filled_by(20, seed => random_world(u64(seed))) {
    for coach in 0..world.cars.size {
      for to in 0..stations.size { seen.add(exits(ride_in(world, coach, 0), coach, to)) }
    }
  }

  expect seen.has([false, true]) and seen.has([true, false])
}

test "the random trains share names in each of the ways" {
  worlds = List.filled_by(40, seed => random_world(u64(seed)))
  expect worlds.any(world => not world.unclear_splits.is_empty())

  calls = worlds.flat_map(world => read_world(world).routes.calls)
  locos = calls
    .map(call => call.train.coaches.filter(coach => coach.id.number == "Loco"))
    .filter(row => row.size > 1)
  expect locos.any(row => row[0].id.drawn_in == row[1].id.drawn_in)
  expect locos.any(row => row[0].id.drawn_in != row[1].id.drawn_in)
  expect locos.any(row => row[0].length != row[1].length)
  expect locos.any(row => row.all(loco => not loco.doors.is_empty()))
}

test "the random times include the awkward cases" {
  worlds = List.filled_by(100, seed => random_world(u64(seed), has_times: true))
  expect worlds.count(world => expected_clashes(world).size == 1) >= 10

  sound = worlds.filter(world => expected_clashes(world).is_empty())
  expect sound.any(
    world => world.journeys.contains(" join ") and world.journeys.contains(" split ")
  )
  expect sound.any(
    world => world.log.any(unit => unit.time < 24 * 60)
      and world.log.any(unit => unit.time >= 24 * 60)
  )
  expect sound.any(world => Set.of(world.log.map(unit => unit.time)).size < world.log.size)
}
