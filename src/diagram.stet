// Draws a train beneath its platform's ruler.
import unicode
import ./call { Call }
import ./coach { Coach }
import ./routes { Routes, carries }

// A bracket is under the coaches at the positions from `first` to `last`.
pub data Bracket { station: Text, first: Size, last: Size }

// The columns between the bracket's two ends.
pub fn Bracket.room(self, call: Call) -> Int {
  call.train.left_of(@last + 1) - call.train.left_of(@first) - 2
}

// Among the coaches before this position, a door is drawn as "!" just if it's beyond the platform.
// `indent` is where the ruler begins, on the line above.
spec fn shows_doors(row: [u8], indent: Int, call: Call, before: Int) -> Bool {
  every at, coach in call.train.coaches {
    at >= before or every door in coach.doors {
      row.get(indent + call.train.column_of(at) + door.offset) is some(cell)
        and (cell == '!') == call.is_beyond(at, door)
    }
  }
}

// `label` gives the words for a station, and is told how many columns there's room for.
pub fn draw(routes: Routes, index: Size, label: fn(Str, Int) -> Text) -> List<Text> {
  require index < routes.calls.size
  spec here = routes.calls[index]
  claim result.size >= 2 and result[0].ends_with(here.platform.ruler)
  claim shows_doors(
    result[1],
    result[0].size - here.platform.ruler.size,
    here,
    here.train.coaches.size,
  )

  call = routes.calls[index]

  // The ruler is indented by as much as the train reaches further left than it.
  row_start = min(call.train.nose(), call.train.left)
  indent = max(-row_start, 0)
  var lines: List<Text> = [" ".repeat(indent) + call.platform.ruler, draw_row(call, indent)]

  var below = "", column = 0
  for bracket in brackets(routes, index) {
    start = indent + call.train.left_of(bracket.first)
    room = bracket.room(call)
    below += " ".repeat(start - column) + draw_bracket(label(bracket.station, room), room)
    column = start + room + 2
  }

  if not below.is_empty() { lines.push(below) }
  lines
}

fn draw_row(call: Call, indent: Int) -> Text {
  claim shows_doors(result, indent, call, call.train.coaches.size)

  train = call.train
  var row = List.filled(indent + train.left, u8(' '))
  if train.heading == :left { row[row.size - 1] = '<' }
  for at in 0..train.coaches.size {
    invariant row.size == indent + train.column_of(at)

    row.extend(draw_coach(call, at))
  }

  if train.heading == :right { row.push('>') }
  row.into_text() else panic("a coach's lettering is ASCII")
}

// The "!" doors come from the same list as the warnings below the diagram.
fn draw_coach(call: Call, at: Size) -> List<u8> {
  require at < call.train.coaches.size
  claim result.size == call.train.coaches[at].length
  claim every door in call.train.coaches[at].doors {
    result.get(door.offset) is some(cell) and (cell == '!') == call.is_beyond(at, door)
  }

  coach = call.train.coaches[at]
  var cells = "[{" ".repeat(coach.length - 2)}]".into_bytes()
  for run in coach.lettering {
    for index, byte in run.text.bytes { cells[run.offset + index] = byte }
  }

  beyond = call.doors_beyond(at)
  for index, door in coach.doors {
    invariant every earlier in coach.doors[..index] {
      cells.get(earlier.offset) is some(cell) and (cell == '!') == call.is_beyond(at, earlier)
    }

    is_listed = beyond.has(call.door_number(at, index))
    cells[door.offset] = if is_listed { '!' } else { door.side.symbol }
  }

  cells
}

// A passenger coach has a bracket just if someone who stays in it can get off at its destination,
// and that's the only station named below it.
spec fn is_bracketed(brackets: [Bracket], at: Int, coach: Coach, calls: [Call], from: Int) -> Bool {
  station = coach.destination else return true
  can_get_off = carries(calls, coach, from, station)
  (every bracket in brackets {
    if bracket.first <= at <= bracket.last { can_get_off and bracket.station == station }
  }) and (not can_get_off or any bracket in brackets { bracket.first <= at <= bracket.last })
}

// Neighbors with one destination share a bracket. It runs on under a dining car, but not under a
// coach that's closed, or that nobody could get off there.
pub fn brackets(routes: Routes, index: Size) -> List<Bracket> {
  require index < routes.calls.size
  claim every at, coach in routes.calls[index].train.coaches {
    is_bracketed(result, at, coach, routes.calls, index)
  }

  coaches = routes.calls[index].train.coaches
  var found = List<Bracket>(), previous: Text? = none
  for at, coach in coaches {
    invariant every bracket in found { bracket.first <= bracket.last < at }

    invariant if previous is some(station) {
      found.last() is some(bracket)
        and bracket.station == station
        and every since in bracket.last + 1..at { coaches[since].destination is none }
    }

    station = coach.destination else continue
    if not routes.serves(coach, index, station) {
      previous = none
    } else if previous == station {
      found[found.size - 1].last = at
    } else {
      found.push(Bracket { station, first: at, last: at })
      previous = station
    }
  }

  found
}

// What's left before the "…", if the label is too long for its bracket.
pub fn cut_short(label: Str, room: Int) -> Text? {
  if unicode.display_width(label) <= room { return none }
  unicode.truncate(label, room - 1, ellipsis: "")
}

fn draw_bracket(label: Str, room: Int) -> Text {
  fitted: Text = if cut_short(label, room) is some(beginning) {
    "{beginning}…"
  } else if unicode.display_width(label) + 2 <= room {
    " {label} "
  } else {
    label
  }

  "\\{unicode.center(fitted, room, '_')}/"
}
