// Compares whole notices with a plain model's, on random journeys. The model shares no code with
// the program, and sees a train another way: as a list of columns from the driver backward, with
// doors on the driver's left and right.
import random { Rng }
import ./helpers { mistake_of, read_timetable }
import ./notice
import ./selection { Period }
import ./source
import ./timetable { Timetable }

const stations: List<Text> = ["W", "X", "Y", "Z"]
const offers: List<Text> = ["1st", "2nd", "bike"]

// `since` is the minute in which the coach itself came to the platform.
data Cell { coach: Int, opens_left: Bool, opens_right: Bool, since: Int = 0 }

// `letters` has the sector of each column of the ruler, or a space where there's no platform.
data Platform { station: Int = 0, number: Int = 0, ruler: Text = "", letters: Text = "" }

fn Platform.name(self) -> Text { "{stations[@station]}, {@number}" }

// Sectors vary in length, and are lettered either way. A mark may be anywhere that has room.
fn random_platform(edit rng: Rng, station: Int, number: Int) -> Platform {
  var alphabet = copy "ABCDE"[..1 + rng.below(5)].bytes
  if rng.below(2) == 0 { alphabet.reverse() }

  var sectors = "", letters = ""
  for letter in alphabet {
    sector = "|{"-".repeat(rng.below(10))}{Char(letter)}{"-".repeat(rng.below(10))}"
    sectors += sector
    letters += "{Char(letter)}".repeat(sector.size)
  }

  var cells = "    {sectors}|    ".into_bytes()
  for arrow in ["<", ">", "<>", "<>"][rng.below(4)].bytes {
    var free = List.filled_by(cells.size, at => at).filter(at => " -".has(cells[at]))
    if arrow == '>' { free.reverse() }

    // Most marks are near the far end, or few doors would meet the platform.
    cells[free[rng.below(if rng.below(4) == 0 { free.size } else { 7 })]] = arrow
  }

  Platform {
    station,
    number,
    ruler: cells.trim().utf8_lossy(),
    letters: "     {letters[1..]}"[cells.skip(0, " ")..],
  }
}

// `step` is 1 for a train that heads right, and -1 for one that heads left.
data Unit {
  name: Text,
  cells: List<Cell>,
  platform: Platform = Platform {},
  nose: Int = 0,
  step: Int = 0,
  stop: Int = 0,       // where the stop that it's standing at is written in the journeys
  time: Int = 0,       // when it counts as arriving, and once it has left, when it did
  ends: Bool = false,  // The train ends here, and doesn't leave.
}

fn Unit.column(self, cell: Int) -> Int { @nose - @step * (cell + 1) }

fn Unit.coaches(self) -> List<Int> { Set.of(@cells.map(cell => cell.coach)).keys() }

fn Unit.change_ends(edit self) {
  @nose = @column(@cells.size)
  @step = -@step
  @cells.reverse()
  for edit cell in @cells { swap(edit cell.opens_left, edit cell.opens_right) }
}

fn Unit.sector(self, cell: Int) -> Text? {
  letter = @platform.letters.get(@column(cell)) else ' '
  if letter == ' ' { none } else { "{Char(letter)}" }
}

// The platform is drawn above the train, so it's on the left of a driver who's heading right.
fn Unit.ways_in(self, coach: Int) -> List<Text> {
  var sectors = List<Text>()
  for at, cell in @cells {
    opens = if @step == 1 { cell.opens_left } else { cell.opens_right }
    if cell.coach == coach and opens and @sector(at) is some(letter) { sectors.push(letter) }
  }

  sectors
}

fn Unit.door_symbol(self, at: Int) -> Text? {
  cell = @cells[at]
  if not (cell.opens_left or cell.opens_right) { return none }
  if @sector(at) is none { return "!" }
  if cell.opens_left and cell.opens_right { return ":" }
  if cell.opens_left == (@step == 1) { "'" } else { "." }
}

// The first and last columns of these coaches.
fn Unit.span(self, coaches: [Int]) -> (Int, Int) {
  var columns = List<Int>()
  for at, cell in @cells {
    if coaches.has(cell.coach) { columns.push(@column(at)) }
  }

  columns.sort()
  (columns[0], columns[columns.size - 1])
}

data Car { number: Text, drawing: Text, destination: Int? = none }

fn Car.takes_passengers(self) -> Bool { offers.any(offer => @drawing.contains(offer)) }

fn Car.rules_out(self, other: Car) -> Bool {
  @number == other.number and (@takes_passengers() or other.takes_passengers())
}

fn Car.bracket(self) -> Text {
  to = @destination else return " ".repeat(@drawing.size)
  "\\{stations[to].pad_end(@drawing.size - 2, '_')}/"
}

// Doors may come before, between and after the words. A vehicle with no offer needs none.
fn random_drawing(edit rng: Rng, number: Str, may_offer: Bool) -> Text {
  if rng.below(8) == 0 { return "[{number}]" }

  choices = ["", "1st", "2nd", "bike", "1st 2nd", "2nd bike", "bike 2nd 1st"]
  offered = if may_offer { choices[rng.below(7)] } else { "" }
  var inside = ["", " ", ":", ":", "'", ".", " :"][rng.below(7)] + number
  for word in offered.words() {
    inside += [" ", " ", " ", ":", " . ", "'."][rng.below(6)] + word
  }

  inside += ["", "  ", ":", ":", "'", ". ", " ::"][rng.below(7)]
  if not offered.is_empty() and not inside.bytes.any(byte => ":'.".has(byte)) { inside += ":" }
  "[{inside}]"
}

// A train comes or goes by this line. It needs the columns in `span`, and all that lie beyond them
// in the direction `onward`, which is 0 if there are none.
data Passage { unit: Unit, time: Int, span: (Int, Int), onward: Int, line: Int }

fn Passage.needs(self, column: Int) -> Bool {
  @span.0 <= column <= @span.1 or (column - @span.0) * @onward > 0
}

// A door that stops beyond the platform, and the name of the train that it arrives in.
data Hazard { train: Text, platform: Platform, coach: Int, column: Int }

fn written(time: Int) -> Text { "{(time / 60).zero_pad(2)}:{(time % 60).zero_pad(2)}" }

// A random timetable: its text, and all that happens in it.
data World {
  drawings: Text = "",  // the platforms and the trains
  journeys: Text = "",
  cars: List<Car> = [],
  log: List<Unit> = [],      // each train as it left each station, and then each as it ended
  renamed: List<Unit> = [],  // each train that lost its name, as it was just before the join
  divided: List<Unit> = [],  // each portion, under the name of the train that it was split from
  passages: List<Passage> = [],
  hazards: List<Hazard> = [],
  bad_joins: List<Text> = [],  // other journeys, which end by repeating a passenger coach's number
  unclear_splits: List<Text> = [],  // and others, which end with a split that fits both ends
}

fn World.read(self, journeys: Str) -> Timetable {
  read_timetable(journeys + terse_phrases + @drawings)
}

fn World.listed(self, coaches: [Int]) -> Text {
  coaches.map(coach => @cars[coach].number).join(" ")
}

fn World.names(self, coaches: [Int]) -> List<Text> {
  coaches.map(coach => @cars[coach].number).sorted()
}

// What's needed only while a world is being made.
type Generator {
  rng: Rng,
  clock: Rng,  // Times are drawn apart, so a seed makes the same moves with and without them.
  has_times: Bool,
  pace: Int,  // A wait is shorter than this, and a trip no longer.
  platforms: List<Platform> = [],
  units: List<Unit> = [],  // the trains, where they're standing now
  moving: Text = "",       // the train that the last journey would move next
  world: World = World {},
}

// Makes random moves, and writes them down as an editor would.
fn random_world(seed: u64, has_times: Bool = false) -> World {
  // Some timetables are crowded, and some run past midnight.
  var clock = random.new(~seed)
  pace = [2, 4, 12, 40][clock.below(4)]
  start = random_start(edit clock, pace)

  var generator = Generator { rng: random.new(seed), clock, has_times, pace }
  generator.add_platforms()
  var trains = List<DrawnTrain>()
  for name in ["P", "Q", "R"] { trains.push(generator.start_train(name, start)) }
  for _ in 0..generator.rng.below(25) { generator.make_move() }
  generator.end_journeys()

  // A bracket has to agree with its coach's journey, so the trains are drawn last.
  generator.choose_destinations()
  for train in trains {
    generator.world.drawings += train.drawing(generator.world.cars)
  }

  generator.world
}

// This leaves time for 30 stops, and no timetable has more.
fn random_start(edit clock: Rng, pace: Int) -> Int {
  latest = 48 * 60 - 61 * pace
  if clock.below(4) == 0 { min(24 * 60 - 2 * pace, latest) } else { clock.below(latest) }
}

fn Generator.add_platforms(edit self) {
  for station in 0..stations.size {
    for number in 1..=2 {
      platform = random_platform(edit @rng, station, number)
      @world.drawings += "\nplatform {platform.name()}\n {platform.ruler}"
      @platforms.push(platform)
    }
  }
}

// The coaches are listed from left to right.
data DrawnTrain { name: Text, heads_left: Bool, coaches: List<Int> }

fn DrawnTrain.drawing(self, cars: [Car]) -> Text {
  row = @coaches.map(coach => cars[coach].drawing).join("")
  brackets = @coaches.map(coach => cars[coach].bracket()).join("")
  "\ntrain {@name}\n {if @heads_left { "<{row}" } else { " {row}>" }}\n  {brackets}"
}

// A new train makes two stops at once, so each of its coaches has somewhere to be bracketed for.
fn Generator.start_train(edit self, name: Str, start: Int) -> DrawnTrain {
  heads_left = @rng.below(2) == 0
  var unit = Unit { name, cells: [], time: start }
  for number in random_numbers(edit @rng) { unit.cells.append(@new_car(number, heads_left)) }
  coaches = if heads_left { unit.coaches() } else { unit.coaches().reversed() }

  for _ in 0..2 { @stop_anywhere(edit unit) }
  @units.push(unit)
  DrawnTrain { name, heads_left, coaches }
}

fn random_numbers(edit rng: Rng) -> List<Text> {
  first = 4 + rng.below(10)  // The trains often share a number.
  var numbers = List.filled_by(1 + rng.below(4), at => "{first + at}")
  for _ in 0..rng.below(4) {
    at = [0, numbers.size, rng.below(numbers.size)][rng.below(3)]
    numbers.insert(at, ["Loco", "Loco", "Van"][rng.below(3)])
  }

  numbers
}

fn Generator.make_move(edit self) {
  next = if @rng.below(2) == 0 { @units.size - 1 } else { @rng.below(@units.size) }
  var unit = @units.remove(next)
  match @rng.below(5) {
    0 => {
      unit.change_ends()
      @write(unit.name, "reverse")
    }
    1 if unit.coaches().size > 1 => @split(edit unit)
    2 if not @units.is_empty() => @join(edit unit)
    else => @stop_anywhere(edit unit)
  }

  @units.push(unit)
}

// Each train ends where it's standing.
fn Generator.end_journeys(edit self) {
  for unit in @units { @world.log.push(Unit { ..unit, ends: true }) }
}

// A passenger coach goes to any of its stops but the first.
fn Generator.choose_destinations(edit self) {
  for coach in 0..@world.cars.size {
    if not @world.cars[coach].takes_passengers() { continue }
    seen = @world.log.filter(unit => unit.coaches().has(coach))
    @world.cars[coach].destination = seen[1 + @rng.below(seen.size - 1)].platform.station
  }
}

fn Generator.new_car(edit self, number: Str, heads_left: Bool) -> List<Cell> {
  coach = @world.cars.size
  drawing = random_drawing(edit @rng, number, may_offer: number[0].is_digit())
  @world.cars.push(Car { number, drawing })

  from_front = if heads_left { copy drawing.bytes } else { drawing.bytes.reversed() }
  from_front.map(symbol => Cell {
    coach,
    opens_left: symbol == ':' or symbol == (if heads_left { '.' } else { '\'' }),
    opens_right: symbol == ':' or symbol == (if heads_left { '\'' } else { '.' }),
  })
}

// A journey often carries on without a new heading, even after a join has renamed its train.
fn Generator.write(edit self, name: Str, line: Str) {
  if @moving != name or @rng.below(4) == 0 { @world.journeys += "journey {name}\n" }
  @world.journeys += " {line}\n"
  @moving = name
}

// Any name that no train in `units` has, and so perhaps one that an earlier train had.
fn Generator.free_name(edit self, except: Str = "") -> Text {
  free = "H I J K L M N O P Q R S T".words()
    .map(name => Text(name))
    .filter(name => name != except and not @units.any(unit => unit.name == name))
  free[@rng.below(free.size)]
}

// A train that joins another needs no mark.
fn Generator.stop(edit self, edit unit: Unit, platform: Platform, joins: Unit? = none) {
  is_first = unit.step == 0
  writes_leave = @has_times and not is_first and @clock.below(4) > 0
  if writes_leave { unit.time += @clock.below(@pace) }
  leaving = copy unit
  unit.time = max(unit.time, joins?.time else 0) + 1 + @clock.below(@pace)
  for edit cell in unit.cells { cell.since = unit.time }

  arrows = platform.ruler.bytes.filter(byte => "<>".has(byte))
  arrow = if joins is not none { "<>"[@rng.below(2)] } else { arrows[@rng.below(arrows.size)] }
  unit.platform = platform
  unit.stop = @world.journeys.size
  unit.step = if arrow == '<' { -1 } else { 1 }
  unit.nose = platform.ruler.bytes.find_or_end(arrow)

  heading = if arrows == [arrow] and @rng.below(2) == 0 { "" } else { "{Char(arrow)}" }
  leave = if writes_leave { "leave {written(leaving.time)}\n " } else { "" }
  at = if @has_times { " at {written(unit.time)}" } else { "" }
  @write(unit.name, "{leave}stop {platform.name()} {heading}{at}")

  line = @world.journeys.count("\n")
  if not is_first {
    @world.log.push(leaving)
    @world.passages.push(Passage {
      unit: leaving,
      time: leaving.time,
      span: (leaving.nose, leaving.nose),
      onward: leaving.step,
      line: if writes_leave { line - 1 } else { line },
    })
  }

  onward = if is_first { 0 } else { -unit.step }
  @world.passages.push(Passage {
    unit,
    time: unit.time,
    span: unit.span(unit.coaches()),
    onward,
    line,
  })
}

fn Generator.stop_anywhere(edit self, edit unit: Unit) {
  at = @rng.below(@platforms.size)
  @stop(edit unit, @platforms[at])
  @note_hazards(unit, unit)
}

// The train that arrived has come to rest as all or part of `standing`.
fn Generator.note_hazards(edit self, arrived: Unit, standing: Unit) {
  for at, cell in standing.cells {
    if standing.door_symbol(at) == "!" and arrived.coaches().has(cell.coach) {
      column = standing.column(at)
      @world.hazards.push(Hazard {
        train: arrived.name,
        platform: standing.platform,
        coach: cell.coach,
        column,
      })
    }
  }
}

fn Generator.split(edit self, edit unit: Unit) {
  name = @free_name(except: unit.name)
  first_of_rear = unit.coaches()[1 + @rng.below(unit.coaches().size - 1)]
  cut = unit.cells.find_where(cell => cell.coach == first_of_rear) else panic("it's in the train")
  front = Unit { ..unit, cells: unit.cells[..cut] }
  rear = Unit { ..unit, cells: unit.cells[cut..], nose: unit.column(cut - 1) }
  (portion, rest) = if @rng.below(2) == 0 { (front, rear) } else { (rear, front) }
  var listed = portion.coaches()
  @rng.shuffle(edit listed)

  // The arrow is needed if as many vehicles at the other end have the same names.
  is_front = portion.nose == unit.nose
  from_other_end = if is_front { unit.coaches().reversed() } else { unit.coaches() }
  is_unclear = @world.names(from_other_end[..listed.size]) == @world.names(listed)
  if is_unclear {
    @world.unclear_splits.push(
      "{@world.journeys}journey {unit.name}\n split {@world.listed(listed)} as {name}\n"
    )
  }

  arrow = if is_front == (unit.step == 1) { " >" } else { " <" }
  end = if is_unclear or @rng.below(4) == 0 { arrow } else { "" }
  @write(unit.name, "split {@world.listed(listed)}{end} as {name}")
  @world.divided.push(portion)
  @units.push(Unit { ..portion, name })
  unit = rest
}

fn Generator.join(edit self, edit unit: Unit) {
  var standing = @units.remove(@rng.below(@units.size))
  if unit.coaches()
      .any(a => standing.coaches().any(b => @world.cars[a].rules_out(@world.cars[b]))) {
    @world.bad_joins.push(
      "{@world.journeys}journey {unit.name}\n stop {standing.platform.name()} <\n join {standing.name}\n"
    )
    @units.push(standing)
    return
  }

  @stop(edit unit, standing.platform, joins: standing)
  unit.stop = standing.stop
  standing.time = unit.time
  name = if @rng.below(2) == 0 { standing.name } else { @free_name() }
  @world.renamed.extend([unit, standing].filter(train => train.name != name))
  @world.journeys += " join {standing.name}{if name == standing.name { "" } else { " as {name}" }}\n"
  @moving = name
  standing.name = name
  if unit.step == standing.step {
    unit = Unit { ..standing, cells: standing.cells + unit.cells }
  } else {
    unit.change_ends()
    nose = standing.nose + standing.step * unit.cells.size
    unit = Unit { ..standing, cells: unit.cells + standing.cells, nose }
  }

  // It has come to rest against the standing train, and not at a mark.
  edit arrival = @world.passages[@world.passages.size - 1]
  arrival.span = unit.span(arrival.unit.coaches())
  @note_hazards(copy arrival.unit, unit)
}

// The trains that someone who stays in the coach is in, at each station until it's closed.
fn World.ride(self, coach: Int, from: Int) -> List<Unit> {
  var ride = @log[from + 1..].filter(unit => unit.coaches().has(coach))
  while ride.last() is some(last) and last.platform.station != @cars[coach].destination {
    _ = ride.pop()
  }

  ride
}

// Whether a door of the coach opens on to the platform at each of the ride's calls at the station.
fn exits(ride: [Unit], coach: Int, station: Int) -> List<Bool> {
  ride
    .filter(unit => unit.platform.station == station)
    .map(unit => not unit.ways_in(coach).is_empty())
}

// The coach's destination, if someone who stays in it can get off when it next calls there.
fn World.bracket_below(self, coach: Int, from: Int) -> Int? {
  to = try @cars[coach].destination
  if exits(@ride(coach, from), coach, to).first() == true { to } else { none }
}

fn World.expected_facts(self, from: Int) -> List<Text> {
  here = @log[from]
  coaches = if here.step == 1 { here.coaches().reversed() } else { here.coaches() }
  rides = List.filled_by(@cars.size, coach => @ride(coach, from))
  var facts: List<Text> = [
    "title {here.name} {stations[here.platform.station]} {here.platform.number}",
  ]
  for to, name in stations {
    if to == here.platform.station
        or not coaches.any(coach => rides[coach].any(unit => unit.platform.station == to)) {
      continue
    }

    for offer in offers {
      offering = coaches.filter(
        coach => @cars[coach].drawing.contains(offer) and not rides[coach].is_empty()
      )
      good = offering
        .filter(coach => not here.ways_in(coach).is_empty())
        .filter(coach => exits(rides[coach], coach, to).first() == true)
      sectors = Set.of(good.flat_map(coach => here.ways_in(coach))).keys().sorted()
      if not good.is_empty() {
        facts.push("{name} board {offer} {sectors.join(" ")} / {@listed(good)}")
      } else if not offering.is_empty() {
        facts.push("{name} none {offer}")
      }
    }
  }

  for coach in coaches {
    var door = 0
    for at, cell in here.cells {
      if cell.coach != coach or not (cell.opens_left or cell.opens_right) { continue }
      door += 1
      if here.sector(at) is none { facts.push("beyond {@cars[coach].number} {door}") }
    }
  }

  closed = coaches.filter(coach => @cars[coach].takes_passengers() and rides[coach].is_empty())
  if here.ends {
    facts.push("ends")
  } else if not closed.is_empty() {
    facts.push("closed {@listed(closed)}")
  }

  (facts + @expected_diagram(from)).sorted()
}

// Columns are counted from the start of the ruler.
fn World.expected_diagram(self, from: Int) -> List<Text> {
  here = @log[from]
  arrow = if here.step == 1 { ">" } else { "<" }
  var facts: List<Text> = ["ruler {here.platform.ruler}", "{arrow} at {here.nose}"]
  for at in 0..here.cells.size {
    if here.door_symbol(at) is some(symbol) { facts.push("{symbol} at {here.column(at)}") }
  }

  for coach in here.coaches() {
    facts.push("vehicle {words_in(@cars[coach].drawing)} at {here.span([coach])}")
  }

  labeled = here.coaches()
    .filter(coach => @cars[coach].takes_passengers())
    .map(coach => (coach, @bracket_below(coach, from)))
  for run in labeled.chunks_by(((_, station)) => station) {
    to = run[0].1 else continue  // These coaches have no bracket.
    facts.push("bracket {stations[to]} at {here.span(run.map(((coach, _)) => coach))}")
  }

  facts
}

// The words are sorted, because a flip may change their order.
fn words_in(drawn: Str) -> Text {
  drawn.split_in(filling).filter(word => not word.is_empty()).sorted().join(" ")
}

const filling = ascii_set("[]\\/:'.!_ ")

const terse_phrases = """
  language terse
    title = title \{train} \{station} \{platform}
    to = to \{stations}
    1st = 1st
    2nd = 2nd
    bike = bike
    board = board \{offer} \{sectors} / \{coaches}
    none = none \{offer}
    beyond = \{coach} \{doors}
    closed = closed \{coaches}
    ends = ends
    and = ,
    departs = departs \{time}
    arrives = arrives \{time}
  """

fn printed_diagram(diagram: Str) -> List<Text> {
  lines = diagram.lines()
  origin = lines[0].bytes.skip(0, " ")
  var facts: List<Text> = ["ruler {lines[0][origin..]}"]
  for line in lines[1..] {
    var start = 0
    for at, symbol in line.bytes {
      match symbol {
        '[' | '\\' => start = at
        ']' | '/' => {
          kind = if symbol == ']' { "vehicle" } else { "bracket" }
          facts.push("{kind} {words_in(line[start..at])} at {(start - origin, at - origin)}")
        }
        '<' | '>' | ':' | '\'' | '.' | '!' => facts.push("{Char(symbol)} at {at - origin}")
        else => {}
      }
    }
  }

  facts
}

fn printed_facts(printed: Str) -> List<Text> {
  var paragraphs = printed.split_text("\n\n")
  var facts = printed_diagram(paragraphs.remove(1)), destinations = List<Text>()
  without_commas = paragraphs.join("\n").replace(",", "")
  for line in without_commas.lines() {
    words = line.words().map(word => Text(word))
    match words {
      ["title" | "closed" | "ends", ..] => facts.push(words.join(" "))
      ["to", ..] => destinations = words[1..]
      ["board" | "none", ..] => facts.extend(destinations.map(to => "{to} {words.join(" ")}"))
      ["!", coach, ..] => facts.extend(words[2..].map(door => "beyond {coach} {door}"))
      else => facts.push("unexpected: {line}")
    }
  }

  facts.sorted()
}

test "the notices agree with the model" (seed: u64) {
  world = random_world(seed)
  plan = world.read(world.journeys)
  terse = plan.languages.values()[0]
  printed =
    List.filled_by(plan.routes.calls.size, index => printed_facts(notice.write(plan, index, terse)))
  expected = List.filled_by(world.log.size, index => world.expected_facts(index))
  expect printed.sorted() == expected.sorted()
}

test "a join that repeats a passenger coach's number is refused at its line" (seed: u64) {
  world = random_world(seed)
  for journeys in world.bad_joins {
    expect mistake_of(() => world.read(journeys))
      .starts_with("f:{journeys.count("\n")}: both trains have a coach ")
  }
}

test "a split that fits both ends is refused at its line" (seed: u64) {
  world = random_world(seed)
  for journeys in world.unclear_splits {
    expect mistake_of(() => world.read(journeys))
      .starts_with("f:{journeys.count("\n")}: these vehicles are at both ends ")
  }
}

fn World.is_chosen(self, here: Unit, name: Str) -> Bool {
  here.name == name or (@renamed + @divided).any(former => {
    former.name == name
      and former.stop == here.stop
      and former.coaches().any(coach => here.coaches().has(coach))
  })
}

test "choosing a train gives its own notices, and those where it divides or loses its name" (
  seed: u64,
) {
  world = random_world(seed)
  plan = world.read(world.journeys)
  for name in Set.of((world.log + world.renamed).map(unit => unit.name)) {
    chosen = selection.select(plan, [], [], [name]).calls
    expect chosen.is_sorted()

    found = chosen.map(index => plan.routes.calls[index]).map(call => {
      (call.name, "{call.platform.name}", call.train.coaches.map(coach => coach.id.number).sorted())
    })

    expected = world.log.filter(unit => world.is_chosen(unit, name)).map(unit => {
      (unit.name, unit.platform.name(), world.names(unit.coaches()))
    })

    expect found.sorted() == expected.sorted()
  }
}

test "choosing a train reports every door that's beyond a platform as it arrives" (seed: u64) {
  world = random_world(seed)
  plan = world.read(world.journeys)
  for name in Set.of(world.hazards.map(hazard => hazard.train)) {
    chosen = selection.select(plan, [], [], [name])
    printed =
      chosen.calls.map(index => printed_facts(notice.write(plan, index, chosen.languages[0])))
    for hazard in world.hazards.filter(hazard => hazard.train == name) {
      place = " {stations[hazard.platform.station]} {hazard.platform.number}"
      expect printed.any(facts => {
        facts.any(fact => fact.starts_with("title ") and fact.ends_with(place))
          and facts.has("! at {hazard.column}")
          and facts.any(fact => fact.starts_with("beyond {world.cars[hazard.coach].number} "))
      })
    }
  }
}

test "no stop that's written in a train's journey is denied" (seed: u64) {
  world = random_world(seed)
  plan = world.read(world.journeys)
  for journey in source.sections("f", world.journeys) {
    train = journey.head.keyword_and_rest().1
    var has_joined = false
    for line in journey.body {
      (keyword, rest) = line.keyword_and_rest()
      if keyword == "join" { has_joined = true }
      if keyword != "stop" { continue }

      _ = selection.select(plan, [], [Text(rest.cut(',').0)], [Text(train)]) catch refusal {
        expect has_joined and refusal.message.contains(" under that name")
      }
    }
  }
}

// How the message would begin for each passage that finds another train's coach in its way.
fn World.clashes(self) -> List<(Text, Text)> {
  @passages
    .filter(passage => @log.any(other => is_in_the_way(other, passage)))
    .map(
      passage => (
        "f:{passage.line}: {passage.unit.name} can't ",
        " {passage.unit.platform.name()} at {written(passage.time)}, ",
      )
    )
}

fn is_in_the_way(other: Unit, passage: Passage) -> Bool {
  if other.platform != passage.unit.platform { return false }

  own = passage.unit.coaches()
  for at, cell in other.cells {
    is_there = cell.since <= passage.time <= other.time
    if is_there and not own.has(cell.coach) and passage.needs(other.column(at)) { return true }
  }

  false
}

test "times are refused just if the model finds a clash, and that's one of them" (seed: u64) {
  // One clash hides any other, so this needs more timetables than the other tests.
  for next in 0..10 {
    world = random_world(seed +% u64(next), has_times: true)
    clashes = world.clashes()
    _ = world.read(world.journeys) catch mistake {
      expect clashes.any(
        ((who, place)) => mistake.message.starts_with(who) and mistake.message.contains(place)
      )
      continue
    }

    expect clashes == []
  }
}

// The first timetable from this seed on that has no clash.
fn sound_seed(seed: u64) -> u64 {
  var next = seed
  while not random_world(next, has_times: true).clashes().is_empty() { next +%= 1 }
  next
}

fn notices(plan: Timetable, period: Period = Period {}) -> List<Text> {
  chosen = selection.select(plan, [], [], [], period) catch _ { return [] }
  chosen.calls.map(index => notice.write(plan, index, chosen.languages[0]))
}

// The model's line for the time of this notice, which was printed without one.
fn World.with_time(self, printed: Str, from: Int) -> Text {
  (title, rest) = printed.cut('\n')
  verb = if @log[from].ends { "arrives" } else { "departs" }
  "{title}\n  {verb} {written(@log[from].time % (24 * 60))}\n{rest else ""}"
}

test "times add a line to each notice, sort them and choose a period, and change nothing else" (
  first: u64,
) {
  seed = sound_seed(first)
  world = random_world(seed, has_times: true)
  untimed = random_world(seed)

  // Each notice without times, in its order, with the place in the log that it shows.
  var facts = List.filled_by(world.log.size, index => world.expected_facts(index))
  var expected = List<(Int, Text)>()
  for printed in notices(untimed.read(untimed.journeys)) {
    wanted = printed_facts(printed)
    from = facts.find(wanted) else panic("the model has every notice")
    facts[from] = []
    expected.push((world.log[from].time, world.with_time(printed, from)))
  }

  expected.sort_by(((time, _)) => time)
  plan = world.read(world.journeys)
  expect notices(plan) == expected.map(((_, text)) => text)

  var rng = random.new(first)
  from = expected[rng.below(expected.size)].0 + rng.below(2)
  until = expected[rng.below(expected.size)].0 - rng.below(2)
  expect notices(plan, Period { from, until })
    == expected.filter(((time, _)) => from <= time <= until).map(((_, text)) => text)
}

test "in a timetable that's accepted, two coaches are never in one place" (seed: u64) {
  world = random_world(seed, has_times: true)
  _ = world.read(world.journeys) catch _ { return }

  var taken = Set<(Text, Int, Int)>()
  for unit in world.log {
    for at, cell in unit.cells {
      for minute in cell.since..=unit.time {
        expect taken.add((unit.platform.name(), unit.column(at), minute))
      }
    }
  }
}

// The random brackets all give a station's name in full.
test "an abbreviation is refused, or leaves a bracket that names a station as it is" (seed: u64) {
  world = random_world(seed)
  calls = world.read(world.journeys).routes.calls
  for short in stations + ["V"] {
    for station in stations {
      plan = world.read("abbreviation {short} = {station}\n{world.journeys}") catch mistake {
        expect mistake.message.starts_with("f:1: ") and short != "V"
        continue
      }

      expect plan.routes.calls == calls
    }
  }
}

// A change to the generator could lose one of these, and the comparison would still pass.
test "the random journeys include the awkward cases" {
  worlds = List.filled_by(20, seed => random_world(u64(seed)))
  expect worlds.any(world => not world.bad_joins.is_empty())

  journeys = worlds.map(world => world.journeys).join("")
  after_joins = journeys.split_text(" join ")[1..].map(rest => rest.cut('\n'))
  expect after_joins.any(
    ((join, next)) => join.contains(" as ") and (next else "").starts_with(" ")
  )

  calls = worlds.flat_map(world => world.read(world.journeys).routes.calls)
  platforms = calls.map(call => call.platform)
  expect platforms.any(platform => platform.sectors[0].letter != 'A')
  expect platforms.any(platform => platform.sector_at(platform.marks[0].column) is none)
  expect platforms.any(platform => platform.sector_at(platform.marks[0].column) is not none)

  coaches = calls.flat_map(call => call.train.coaches)
  expect coaches.any(coach => coach.doors.is_empty())
  expect coaches.any(coach => coach.doors.size > 2)
  expect coaches.any(coach => coach.offers.is_empty() and not coach.doors.is_empty())
  expect calls.any(
    call => call.departs and call.train.coaches.all(coach => coach.offers.is_empty())
  )
}

test "the random coaches come back to stations where their doors do otherwise" {
  var seen = Set<List<Bool>>()
  for world in List.filled_by(20, seed => random_world(u64(seed))) {
    for coach in 0..world.cars.size {
      for to in 0..stations.size { seen.add(exits(world.ride(coach, 0), coach, to)) }
    }
  }

  expect seen.has([false, true]) and seen.has([true, false])
}

test "the random trains share names in each of the ways" {
  worlds = List.filled_by(40, seed => random_world(u64(seed)))
  expect worlds.any(world => not world.unclear_splits.is_empty())

  calls = worlds.flat_map(world => world.read(world.journeys).routes.calls)
  locos = calls
    .map(call => call.train.coaches.filter(coach => coach.id.number == "Loco"))
    .filter(row => row.size > 1)
  expect locos.any(row => row[0].id.drawn_in == row[1].id.drawn_in)
  expect locos.any(row => row[0].id.drawn_in != row[1].id.drawn_in)
  expect locos.any(row => row[0].length != row[1].length)
  expect locos.any(row => row.all(loco => not loco.doors.is_empty()))
}

test "the random times include the awkward cases" {
  worlds = List.filled_by(100, seed => random_world(u64(seed), has_times: true))
  expect worlds.count(world => world.clashes().size == 1) >= 10

  sound = worlds.filter(world => world.clashes().is_empty())
  expect sound.any(
    world => world.journeys.contains(" join ") and world.journeys.contains(" split ")
  )
  expect sound.any(
    world => world.log.any(unit => unit.time < 24 * 60)
      and world.log.any(unit => unit.time >= 24 * 60)
  )
  expect sound.any(world => Set.of(world.log.map(unit => unit.time)).size < world.log.size)
}
