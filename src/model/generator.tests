// Makes random worlds.
import random { Rng }
import ./world { Car, Cell, Hazard, Passage, Platform, Unit, World, stations, written }

// What's needed only while a world is being made.
type Generator {
  rng: Rng,
  clock: Rng,  // Times are drawn apart, so a seed makes the same moves with and without them.
  has_times: Bool,
  pace: Int,  // A wait is shorter than this, and a trip no longer.
  platforms: List<Platform> = [],
  units: List<Unit> = [],  // the trains, where they're standing now
  moving: Text = "",       // the train that the last journey would move next
  world: World = World {},
}

// Makes random moves, and writes them down as an editor would.
pub fn random_world(seed: u64, has_times: Bool = false) -> World {
  // Some timetables are crowded, and some run past midnight.
  var clock = random.new(~seed)
  pace = [2, 4, 12, 40][clock.below(4)]
  start = random_start(edit clock, pace)

  var generator = Generator { rng: random.new(seed), clock, has_times, pace }
  generator.add_platforms()
  var trains = List<DrawnTrain>()
  for name in ["P", "Q", "R"] { trains.push(generator.start_train(name, start)) }
  for _ in 0..generator.rng.below(25) { generator.make_move() }
  generator.end_journeys()

  // A bracket has to agree with its coach's journey, so the trains are drawn last.
  generator.choose_destinations()
  for train in trains {
    generator.world.drawings += train.drawing(generator.world.cars)
  }

  generator.world
}

// This leaves time for 30 stops, and no timetable has more.
fn random_start(edit clock: Rng, pace: Int) -> Int {
  latest = 48 * 60 - 61 * pace
  if clock.below(4) == 0 { min(24 * 60 - 2 * pace, latest) } else { clock.below(latest) }
}

fn Generator.add_platforms(edit self) {
  for station in 0..stations.size {
    for number in 1..=2 {
      platform = random_platform(edit @rng, station, number)
      @world.drawings += "\nplatform {platform.name()}\n {platform.ruler}"
      @platforms.push(platform)
    }
  }
}

// Sectors vary in length, and are lettered either way. A mark may be anywhere that has room.
fn random_platform(edit rng: Rng, station: Int, number: Int) -> Platform {
  var alphabet = copy "ABCDE"[..1 + rng.below(5)].bytes
  if rng.below(2) == 0 { alphabet.reverse() }

  var sectors = "", letters = ""
  for letter in alphabet {
    sector = "|{"-".repeat(rng.below(10))}{Char(letter)}{"-".repeat(rng.below(10))}"
    sectors += sector
    letters += "{Char(letter)}".repeat(sector.size)
  }

  var cells = "    {sectors}|    ".into_bytes()
  for arrow in ["<", ">", "<>", "<>"][rng.below(4)].bytes {
    var free = List.filled_by(cells.size, at => at).filter(at => " -".has(cells[at]))
    if arrow == '>' { free.reverse() }

    // Most marks are near the far end, or few doors would meet the platform.
    cells[free[rng.below(if rng.below(4) == 0 { free.size } else { 7 })]] = arrow
  }

  Platform {
    station,
    number,
    ruler: cells.trim().utf8_lossy(),
    letters: "     {letters[1..]}"[cells.skip(0, " ")..],
  }
}

// The coaches are listed from left to right.
data DrawnTrain { name: Text, heads_left: Bool, coaches: List<Int> }

fn DrawnTrain.drawing(self, cars: [Car]) -> Text {
  row = @coaches.map(coach => cars[coach].drawing).join("")
  brackets = @coaches.map(coach => cars[coach].bracket()).join("")
  "\ntrain {@name}\n {if @heads_left { "<{row}" } else { " {row}>" }}\n  {brackets}"
}

// A new train makes two stops at once, so each of its coaches has somewhere to be bracketed for.
fn Generator.start_train(edit self, name: Str, start: Int) -> DrawnTrain {
  heads_left = @rng.below(2) == 0
  var unit = Unit { name, cells: [], time: start }
  for number in random_numbers(edit @rng) { unit.cells.append(@new_car(number, heads_left)) }
  coaches = if heads_left { unit.coaches() } else { unit.coaches().reversed() }

  for _ in 0..2 { @stop_anywhere(edit unit) }
  @units.push(unit)
  DrawnTrain { name, heads_left, coaches }
}

fn random_numbers(edit rng: Rng) -> List<Text> {
  first = 4 + rng.below(10)  // The trains often share a number.
  var numbers = List.filled_by(1 + rng.below(4), at => "{first + at}")
  for _ in 0..rng.below(4) {
    at = [0, numbers.size, rng.below(numbers.size)][rng.below(3)]
    numbers.insert(at, ["Loco", "Loco", "Van"][rng.below(3)])
  }

  numbers
}

fn Generator.new_car(edit self, number: Str, heads_left: Bool) -> List<Cell> {
  coach = @world.cars.size
  drawing = random_drawing(edit @rng, number, may_offer: number[0].is_digit())
  @world.cars.push(Car { number, drawing })

  from_front = if heads_left { copy drawing.bytes } else { drawing.bytes.reversed() }
  from_front.map(symbol => Cell {
    coach,
    opens_left: symbol == ':' or symbol == (if heads_left { '.' } else { '\'' }),
    opens_right: symbol == ':' or symbol == (if heads_left { '\'' } else { '.' }),
  })
}

// Doors may come before, between and after the words. A vehicle with no offer needs none.
fn random_drawing(edit rng: Rng, number: Str, may_offer: Bool) -> Text {
  if rng.below(8) == 0 { return "[{number}]" }

  choices = ["", "1st", "2nd", "bike", "1st 2nd", "2nd bike", "bike 2nd 1st"]
  offered = if may_offer { choices[rng.below(7)] } else { "" }
  var inside = ["", " ", ":", ":", "'", ".", " :"][rng.below(7)] + number
  for word in offered.words() {
    inside += [" ", " ", " ", ":", " . ", "'."][rng.below(6)] + word
  }

  inside += ["", "  ", ":", ":", "'", ". ", " ::"][rng.below(7)]
  if not offered.is_empty() and not inside.bytes.any(byte => ":'.".has(byte)) { inside += ":" }
  "[{inside}]"
}

fn Generator.make_move(edit self) {
  next = if @rng.below(2) == 0 { @units.size - 1 } else { @rng.below(@units.size) }
  var unit = @units.remove(next)
  match @rng.below(5) {
    0 => {
      unit.change_ends()
      @write(unit.name, "reverse")
    }
    1 if unit.coaches().size > 1 => @split(edit unit)
    2 if not @units.is_empty() => @join(edit unit)
    else => @stop_anywhere(edit unit)
  }

  @units.push(unit)
}

fn Generator.stop_anywhere(edit self, edit unit: Unit) {
  at = @rng.below(@platforms.size)
  @stop(edit unit, @platforms[at])
  @note_hazards(unit, unit)
}

// A train that joins another needs no mark.
fn Generator.stop(edit self, edit unit: Unit, platform: Platform, joins: Unit? = none) {
  is_first = unit.step == 0
  writes_leave = @has_times and not is_first and @clock.below(4) > 0
  if writes_leave { unit.time += @clock.below(@pace) }
  leaving = copy unit
  unit.time = max(unit.time, joins?.time else 0) + 1 + @clock.below(@pace)
  for edit cell in unit.cells { cell.since = unit.time }

  arrows = platform.ruler.bytes.filter(byte => "<>".has(byte))
  arrow = if joins is not none { "<>"[@rng.below(2)] } else { arrows[@rng.below(arrows.size)] }
  unit.platform = platform
  unit.stop = @world.journeys.size
  unit.step = if arrow == '<' { -1 } else { 1 }
  unit.nose = platform.ruler.bytes.find_or_end(arrow)

  heading = if arrows == [arrow] and @rng.below(2) == 0 { "" } else { "{Char(arrow)}" }
  leave = if writes_leave { "leave {written(leaving.time)}\n " } else { "" }
  at = if @has_times { " at {written(unit.time)}" } else { "" }
  @write(unit.name, "{leave}stop {platform.name()} {heading}{at}")

  line = @world.journeys.count("\n")
  if not is_first {
    @world.log.push(leaving)
    @world.passages.push(Passage {
      unit: leaving,
      time: leaving.time,
      span: (leaving.nose, leaving.nose),
      onward: leaving.step,
      line: if writes_leave { line - 1 } else { line },
    })
  }

  onward = if is_first { 0 } else { -unit.step }
  @world.passages.push(Passage {
    unit,
    time: unit.time,
    span: unit.span(unit.coaches()),
    onward,
    line,
  })
}

// The train that arrived has come to rest as all or part of `standing`.
fn Generator.note_hazards(edit self, arrived: Unit, standing: Unit) {
  for at, cell in standing.cells {
    if standing.door_symbol(at) == "!" and arrived.coaches().has(cell.coach) {
      column = standing.column(at)
      @world.hazards.push(Hazard {
        train: arrived.name,
        platform: standing.platform,
        coach: cell.coach,
        column,
      })
    }
  }
}

fn Generator.split(edit self, edit unit: Unit) {
  name = @free_name(except: unit.name)
  first_of_rear = unit.coaches()[1 + @rng.below(unit.coaches().size - 1)]
  cut = unit.cells.find_where(cell => cell.coach == first_of_rear) else panic("it's in the train")
  front = Unit { ..unit, cells: unit.cells[..cut] }
  rear = Unit { ..unit, cells: unit.cells[cut..], nose: unit.column(cut - 1) }
  (portion, rest) = if @rng.below(2) == 0 { (front, rear) } else { (rear, front) }
  var listed = portion.coaches()
  @rng.shuffle(edit listed)

  // The arrow is needed if as many vehicles at the other end have the same names.
  is_front = portion.nose == unit.nose
  from_other_end = if is_front { unit.coaches().reversed() } else { unit.coaches() }
  is_unclear = @world.names(from_other_end[..listed.size]) == @world.names(listed)
  if is_unclear {
    @world.unclear_splits.push(
      "{@world.journeys}journey {unit.name}\n split {@world.listed(listed)} as {name}\n"
    )
  }

  arrow = if is_front == (unit.step == 1) { " >" } else { " <" }
  end = if is_unclear or @rng.below(4) == 0 { arrow } else { "" }
  @write(unit.name, "split {@world.listed(listed)}{end} as {name}")
  @world.divided.push(portion)
  @units.push(Unit { ..portion, name })
  unit = rest
}

fn Generator.join(edit self, edit unit: Unit) {
  var standing = @units.remove(@rng.below(@units.size))
  if unit.coaches()
      .any(a => standing.coaches().any(b => @world.cars[a].rules_out(@world.cars[b]))) {
    @world.bad_joins.push(
      "{@world.journeys}journey {unit.name}\n stop {standing.platform.name()} <\n join {standing.name}\n"
    )
    @units.push(standing)
    return
  }

  @stop(edit unit, standing.platform, joins: standing)
  unit.stop = standing.stop
  standing.time = unit.time
  name = if @rng.below(2) == 0 { standing.name } else { @free_name() }
  @world.renamed.extend([unit, standing].filter(train => train.name != name))
  @world.journeys += " join {standing.name}{if name == standing.name { "" } else { " as {name}" }}\n"
  @moving = name
  standing.name = name
  if unit.step == standing.step {
    unit = Unit { ..standing, cells: standing.cells + unit.cells }
  } else {
    unit.change_ends()
    nose = standing.nose + standing.step * unit.cells.size
    unit = Unit { ..standing, cells: unit.cells + standing.cells, nose }
  }

  // It has come to rest against the standing train, and not at a mark.
  edit arrival = @world.passages[@world.passages.size - 1]
  arrival.span = unit.span(arrival.unit.coaches())
  @note_hazards(copy arrival.unit, unit)
}

// A journey often carries on without a new heading, even after a join has renamed its train.
fn Generator.write(edit self, name: Str, line: Str) {
  if @moving != name or @rng.below(4) == 0 { @world.journeys += "journey {name}\n" }
  @world.journeys += " {line}\n"
  @moving = name
}

// Any name that no train in `units` has, and so perhaps one that an earlier train had.
fn Generator.free_name(edit self, except: Str = "") -> Text {
  free = "H I J K L M N O P Q R S T".words()
    .map(name => Text(name))
    .filter(name => name != except and not @units.any(unit => unit.name == name))
  free[@rng.below(free.size)]
}

// Each train ends where it's standing.
fn Generator.end_journeys(edit self) {
  for unit in @units { @world.log.push(Unit { ..unit, ends: true }) }
}

// A passenger coach goes to any of its stops but the first.
fn Generator.choose_destinations(edit self) {
  for coach in 0..@world.cars.size {
    if not @world.cars[coach].takes_passengers() { continue }
    seen = @world.log.filter(unit => unit.coaches().has(coach))
    @world.cars[coach].destination = seen[1 + @rng.below(seen.size - 1)].platform.station
  }
}
