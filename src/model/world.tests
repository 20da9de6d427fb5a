// A plain model of a timetable, for the tests to compare the program with. generator.tests makes
// random worlds, answers.tests says what the program should make of them, and parser.tests reads
// what it did print.
//
// The model shares no code with the program, and sees a train another way: as a list of columns
// from the driver backward, with doors on the driver's left and right.

pub const stations: List<Text> = ["W", "X", "Y", "Z"]
pub const offers: List<Text> = ["1st", "2nd", "bike"]

// `letters` has the sector of each column of the ruler, or a space where there's no platform.
pub data Platform { station: Int = 0, number: Int = 0, ruler: Text = "", letters: Text = "" }

pub fn Platform.name(self) -> Text { "{stations[@station]}, {@number}" }

// `since` is the minute in which the coach itself came to the platform.
pub data Cell { coach: Int, opens_left: Bool, opens_right: Bool, since: Int = 0 }

// `step` is 1 for a train that heads right, and -1 for one that heads left.
pub data Unit {
  name: Text,
  cells: List<Cell>,
  platform: Platform = Platform {},
  nose: Int = 0,
  step: Int = 0,
  stop: Int = 0,       // where the stop that it's standing at is written in the journeys
  time: Int = 0,       // when it counts as arriving, and once it has left, when it did
  ends: Bool = false,  // The train ends here, and doesn't leave.
}

pub fn Unit.column(self, cell: Int) -> Int { @nose - @step * (cell + 1) }

pub fn Unit.coaches(self) -> List<Int> { Set.of(@cells.map(cell => cell.coach)).keys() }

pub fn Unit.change_ends(edit self) {
  @nose = @column(@cells.size)
  @step = -@step
  @cells.reverse()
  for edit cell in @cells { swap(edit cell.opens_left, edit cell.opens_right) }
}

pub fn Unit.sector(self, cell: Int) -> Text? {
  letter = @platform.letters.get(@column(cell)) else ' '
  if letter == ' ' { none } else { "{Char(letter)}" }
}

// The platform is drawn above the train, so it's on the left of a driver who's heading right.
pub fn Unit.ways_in(self, coach: Int) -> List<Text> {
  var sectors = List<Text>()
  for at, cell in @cells {
    opens = if @step == 1 { cell.opens_left } else { cell.opens_right }
    if cell.coach == coach and opens and @sector(at) is some(letter) { sectors.push(letter) }
  }

  sectors
}

pub fn Unit.door_symbol(self, at: Int) -> Text? {
  cell = @cells[at]
  if not (cell.opens_left or cell.opens_right) { return none }
  if @sector(at) is none { return "!" }
  if cell.opens_left and cell.opens_right { return ":" }
  if cell.opens_left == (@step == 1) { "'" } else { "." }
}

// The first and last columns of these coaches.
pub fn Unit.span(self, coaches: [Int]) -> (Int, Int) {
  var columns = List<Int>()
  for at, cell in @cells {
    if coaches.has(cell.coach) { columns.push(@column(at)) }
  }

  columns.sort()
  (columns[0], columns[columns.size - 1])
}

pub data Car { number: Text, drawing: Text, destination: Int? = none }

pub fn Car.takes_passengers(self) -> Bool { offers.any(offer => @drawing.contains(offer)) }

pub fn Car.rules_out(self, other: Car) -> Bool {
  @number == other.number and (@takes_passengers() or other.takes_passengers())
}

pub fn Car.bracket(self) -> Text {
  to = @destination else return " ".repeat(@drawing.size)
  "\\{stations[to].pad_end(@drawing.size - 2, '_')}/"
}

// A train comes or goes by this line. It needs the columns in `span`, and all that lie beyond them
// in the direction `onward`, which is 0 if there are none.
pub data Passage { unit: Unit, time: Int, span: (Int, Int), onward: Int, line: Int }

pub fn Passage.needs(self, column: Int) -> Bool {
  @span.0 <= column <= @span.1 or (column - @span.0) * @onward > 0
}

// A door that stops beyond the platform, and the name of the train that it arrives in.
pub data Hazard { train: Text, platform: Platform, coach: Int, column: Int }

// A random timetable: its text, and all that happens in it.
pub data World {
  drawings: Text = "",  // the platforms and the trains
  journeys: Text = "",
  cars: List<Car> = [],
  log: List<Unit> = [],      // each train as it left each station, and then each as it ended
  renamed: List<Unit> = [],  // each train that lost its name, as it was just before the join
  divided: List<Unit> = [],  // each portion, under the name of the train that it was split from
  passages: List<Passage> = [],
  hazards: List<Hazard> = [],
  bad_joins: List<Text> = [],  // other journeys, which end by repeating a passenger coach's number
  unclear_splits: List<Text> = [],  // and others, which end with a split that fits both ends
}

pub fn World.listed(self, coaches: [Int]) -> Text {
  coaches.map(coach => @cars[coach].number).join(" ")
}

pub fn World.names(self, coaches: [Int]) -> List<Text> {
  coaches.map(coach => @cars[coach].number).sorted()
}

pub fn written(time: Int) -> Text { "{(time / 60).zero_pad(2)}:{(time % 60).zero_pad(2)}" }
