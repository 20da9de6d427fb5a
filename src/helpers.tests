import ./routes { Routes }
import ./source { Mistake, Section }
import ./timetable { Timetable }

pub const phrases: Str = embed "../examples/phrases.txt"

// One language's section of the sample phrases.
pub fn phrases_of(language: Str) -> Text {
  phrases.split_text("\n\n").first_where(section => section.starts_with("language {language}\n"))
    else panic("the sample phrases have that language")
}

pub fn mistake_of<T>(attempt: fn() -> T fails Mistake) -> Text {
  _ = attempt() catch mistake { return mistake.message }
  "no mistake"
}

// The first section of a file named f.
pub fn section_of(text: Str) -> Section { source.sections("f", text)[0] }

// Reads the text as a file named f. The network comes before it, in a file of its own.
pub fn read_timetable(text: Str, network: Str = "") -> Timetable {
  timetable.read(source.sections("network", network) + source.sections("f", text))
}

// In the tests' shorthand, ";" starts an indented line, and " / " starts a section.
pub fn longhand(shorthand: Str) -> Text { shorthand.replace(";", "\n ").replace(" / ", "\n") }

// Train P, and a platform for each station. Short has room for a coach and a half.
//
// `journeys` is shorthand that begins with P's steps. These stations' platforms need no number.
pub fn small_world(journeys: Str) -> Text {
  var text = """
    train P
      <[: 1 1st   :][: 2 2nd   :][:3 2nd bike:]
       \\___________ Z __________/\\_____ W ____/
    journey P; {journeys}
    platform Short, 1
      |<----A------|--B--|
    """
  for station in ["W", "X", "Y", "Z"] {
    text += " / platform {station}, 1; |<----A------|-----B------|------C------|"
  }

  for station in ["W", "X", "Y", "Z", "Short"] {
    text = text.replace("stop {station}", "stop {station}, 1")
  }

  longhand(text)
}

pub fn routes_of(journeys: Str) -> Routes { read_timetable(small_world(journeys)).routes }

// A platform for each name. Its sectors run from A, and have these widths between their bars. The
// first column has a "<", and a two-way platform has one more column at the far end, for its ">".
pub fn draw_platforms(names: [Str], widths: [Int] = [13, 13, 9], is_two_way: Bool = false) -> Text {
  var ruler: List<u8> = ['|']
  for at, width in widths {
    var sector = List.filled(width, u8('-'))
    sector[width / 2] = u8('A' + at)
    ruler.extend(sector + ['|'])
  }

  ruler[1] = '<'
  if is_two_way { ruler.insert(ruler.size - 1, '>') }
  names.map(name => "platform {name}\n  {ruler.utf8_lossy()}\n").join("")
}

expect draw_platforms(["Bern, 1"])
  == "platform Bern, 1\n  |<-----A------|------B------|----C----|\n"

expect draw_platforms(["X, 2"], [4, 5], is_two_way: true) == "platform X, 2\n  |<-A-|--B-->|\n"
