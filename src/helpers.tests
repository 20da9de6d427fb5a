import ./routes { Routes }
import ./source { Mistake, Section }
import ./timetable { Timetable }

pub const phrases: Str = embed "../examples/phrases.txt"

pub fn mistake_of<T>(attempt: fn() -> T fails Mistake) -> Text {
  _ = attempt() catch mistake { return mistake.message }
  "no mistake"
}

// The first section of a file named f.
pub fn section_of(text: Str) -> Section { source.sections("f", text)[0] }

// Reads the text as a file named f. The network comes before it, in a file of its own.
pub fn read_timetable(text: Str, network: Str = "") -> Timetable {
  timetable.read(source.sections("network", network) + source.sections("f", text))
}

// In the tests' shorthand, ";" starts an indented line, and " / " starts a section.
pub fn longhand(shorthand: Str) -> Text { shorthand.replace(";", "\n ").replace(" / ", "\n") }

// Train P, and a platform for each station. Short has room for a coach and a half.
//
// `journeys` is shorthand that begins with P's steps. These stations' platforms need no number.
pub fn small_world(journeys: Str) -> Text {
  var text = """
    train P
      <[: 1 1st   :][: 2 2nd   :][:3 2nd bike:]
       \\___________ Z __________/\\_____ W ____/
    journey P; {journeys}
    platform Short, 1
      |<----A------|--B--|
    """
  for station in ["W", "X", "Y", "Z"] {
    text += " / platform {station}, 1; |<----A------|-----B------|------C------|"
  }

  for station in ["W", "X", "Y", "Z", "Short"] {
    text = text.replace("stop {station}", "stop {station}, 1")
  }

  longhand(text)
}

pub fn routes_of(journeys: Str) -> Routes { read_timetable(small_world(journeys)).routes }
