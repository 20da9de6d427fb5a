// What the program should make of a world. Nothing here calls the program.
import ./parser { words_in }
import ./world { Passage, Unit, World, offers, stations, written }

// What the notice for this place in the log should say, sorted.
pub fn expected_facts(world: World, from: Int) -> List<Text> {
  here = world.log[from]
  coaches = if here.step == 1 { here.coaches().reversed() } else { here.coaches() }
  rides = List.filled_by(world.cars.size, coach => ride_in(world, coach, from))
  var facts: List<Text> = [
    "title {here.name} {stations[here.platform.station]} {here.platform.number}",
  ]
  for to, name in stations {
    if to == here.platform.station
        or not coaches.any(coach => rides[coach].any(unit => unit.platform.station == to)) {
      continue
    }

    for offer in offers {
      offering = coaches.filter(
        coach => world.cars[coach].drawing.contains(offer) and not rides[coach].is_empty()
      )
      good = offering
        .filter(coach => not here.ways_in(coach).is_empty())
        .filter(coach => exits(rides[coach], coach, to).first() == true)
      sectors = Set.of(good.flat_map(coach => here.ways_in(coach))).keys().sorted()
      if not good.is_empty() {
        facts.push("{name} board {offer} {sectors.join(" ")} / {world.listed(good)}")
      } else if not offering.is_empty() {
        facts.push("{name} none {offer}")
      }
    }
  }

  for coach in coaches {
    var door = 0
    for at, cell in here.cells {
      if cell.coach != coach or not (cell.opens_left or cell.opens_right) { continue }
      door += 1
      if here.sector(at) is none { facts.push("beyond {world.cars[coach].number} {door}") }
    }
  }

  closed = coaches.filter(coach => world.cars[coach].takes_passengers() and rides[coach].is_empty())
  if here.ends {
    facts.push("ends")
  } else if not closed.is_empty() {
    facts.push("closed {world.listed(closed)}")
  }

  (facts + expected_diagram(world, from)).sorted()
}

// Columns are counted from the start of the ruler.
fn expected_diagram(world: World, from: Int) -> List<Text> {
  here = world.log[from]
  arrow = if here.step == 1 { ">" } else { "<" }
  var facts: List<Text> = ["ruler {here.platform.ruler}", "{arrow} at {here.nose}"]
  for at in 0..here.cells.size {
    if here.door_symbol(at) is some(symbol) { facts.push("{symbol} at {here.column(at)}") }
  }

  for coach in here.coaches() {
    facts.push("vehicle {words_in(world.cars[coach].drawing)} at {here.span([coach])}")
  }

  labeled = here.coaches()
    .filter(coach => world.cars[coach].takes_passengers())
    .map(coach => (coach, bracket_below(world, coach, from)))
  for run in labeled.chunks_by(((_, station)) => station) {
    to = run[0].1 else continue  // These coaches have no bracket.
    facts.push("bracket {stations[to]} at {here.span(run.map(((coach, _)) => coach))}")
  }

  facts
}

// The trains that someone who stays in the coach is in, at each station until it's closed.
pub fn ride_in(world: World, coach: Int, from: Int) -> List<Unit> {
  var ride = world.log[from + 1..].filter(unit => unit.coaches().has(coach))
  while ride.last() is some(last) and last.platform.station != world.cars[coach].destination {
    _ = ride.pop()
  }

  ride
}

// Whether a door of the coach opens on to the platform at each of the ride's calls at the station.
pub fn exits(ride: [Unit], coach: Int, station: Int) -> List<Bool> {
  ride
    .filter(unit => unit.platform.station == station)
    .map(unit => not unit.ways_in(coach).is_empty())
}

// The coach's destination, if someone who stays in it can get off when it next calls there.
fn bracket_below(world: World, coach: Int, from: Int) -> Int? {
  to = try world.cars[coach].destination
  if exits(ride_in(world, coach, from), coach, to).first() == true { to } else { none }
}

// The model's line for the time of this notice, which was printed without one.
pub fn with_time(world: World, printed: Str, from: Int) -> Text {
  (title, rest) = printed.cut('\n')
  verb = if world.log[from].ends { "arrives" } else { "departs" }
  "{title}\n  {verb} {written(world.log[from].time % (24 * 60))}\n{rest else ""}"
}

// Whether -t with this name chooses the notice.
pub fn is_chosen(world: World, here: Unit, name: Str) -> Bool {
  here.name == name or (world.renamed + world.divided).any(former => {
    former.name == name
      and former.stop == here.stop
      and former.coaches().any(coach => here.coaches().has(coach))
  })
}

// How the message would begin for each passage that finds another train's coach in its way.
pub fn expected_clashes(world: World) -> List<(Text, Text)> {
  world.passages
    .filter(passage => world.log.any(other => is_in_the_way(other, passage)))
    .map(
      passage => (
        "f:{passage.line}: {passage.unit.name} can't ",
        " {passage.unit.platform.name()} at {written(passage.time)}, ",
      )
    )
}

fn is_in_the_way(other: Unit, passage: Passage) -> Bool {
  if other.platform != passage.unit.platform { return false }

  own = passage.unit.coaches()
  for at, cell in other.cells {
    is_there = cell.since <= passage.time <= other.time
    if is_there and not own.has(cell.coach) and passage.needs(other.column(at)) { return true }
  }

  false
}
