// Draws a train beneath its platform's ruler.
import unicode
import ./call { Call }
import ./routes { Routes }

data Bracket { station: Text, start: Int, end: Int }

// `label` gives the words for a station, and is told how many columns there's room for.
pub fn draw(routes: Routes, index: Size, label: fn(Str, Int) -> Text) -> List<Text> {
  call = routes.calls[index]
  train = call.train
  row_start = min(train.nose(), train.left)
  margin = min(row_start, 0)  // The train may reach further left than the ruler.

  boxes = List.filled_by(train.coaches.size, at => draw_coach(call, at)).join("")
  row = if train.heading == :left { "<{boxes}" } else { "{boxes}>" }
  var lines: List<Text> = [
    " ".repeat(-margin) + call.platform.ruler,
    " ".repeat(row_start - margin) + row,
  ]

  var below = "", column = margin
  for bracket in brackets(routes, index) {
    room = bracket.end - bracket.start - 2
    below += " ".repeat(bracket.start - column) + draw_bracket(label(bracket.station, room), room)
    column = bracket.end
  }

  if not below.is_empty() { lines.push(below) }
  lines
}

// A door that's beyond the platform is drawn as "!".
fn draw_coach(call: Call, at: Size) -> Text {
  coach = call.train.coaches[at]
  var cells = "[{" ".repeat(coach.length - 2)}]".into_bytes()
  for run in coach.lettering {
    for index, byte in run.text.bytes { cells[run.offset + index] = byte }
  }

  left = call.train.left_of(at)
  for door in coach.doors {
    is_beyond = call.platform.sector_at(left + door.offset) is none
    cells[door.offset] = if is_beyond { '!' } else { door.side.symbol }
  }

  cells.into_text() else panic("a coach's lettering is ASCII")
}

// Neighbors with one destination share a bracket. It runs on under a dining car, but not under a
// coach that's closed.
fn brackets(routes: Routes, index: Size) -> List<Bracket> {
  train = routes.calls[index].train
  var found = List<Bracket>(), previous: Text? = none
  for at, coach in train.coaches {
    station = coach.destination else continue
    if not routes.leaves_open(coach, index) {
      previous = none
    } else if previous == station {
      found[found.size - 1].end = train.left_of(at + 1)
    } else {
      found.push(Bracket { station, start: train.left_of(at), end: train.left_of(at + 1) })
      previous = station
    }
  }

  found
}

fn draw_bracket(label: Str, room: Int) -> Text {
  fitted = if unicode.display_width(label) + 2 <= room {
    " {label} "
  } else {
    unicode.truncate(label, room)
  }

  "\\{unicode.center(fitted, room, '_')}/"
}
