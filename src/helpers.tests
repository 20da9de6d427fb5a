import ./routes { Routes }
import ./source { Mistake, Section }
import ./timetable

pub const phrases: Str = embed "../examples/phrases.txt"

pub fn mistake_of<T>(attempt: fn() -> T fails Mistake) -> Text {
  _ = attempt() catch mistake { return mistake.message }
  "no mistake"
}

// The first section of a file named f.
pub fn section_of(text: Str) -> Section { source.sections("f", text)[0] }

// Train P, and a platform for each station. Short has room for a coach and a half.
//
// `journeys` begins with P's steps. In it, ";" starts an indented line, " / " starts a section,
// and a stop names only its station.
pub fn small_world(journeys: Str) -> Text {
  var text = """
    train P
      <[: 1 1st   :][: 2 2nd   :][:3 2nd bike:]
       \\___________ Z __________/\\_____ W ____/
    journey P; {journeys}
    platform Short, 1
      |<----A------|--B--|
    """
  for station in ["W", "X", "Y", "Z"] {
    text += " / platform {station}, 1; |<----A------|-----B------|------C------|"
  }

  for station in ["W", "X", "Y", "Z", "Short"] {
    text = text.replace("stop {station}", "stop {station}, 1")
  }

  text.replace(";", "\n ").replace(" / ", "\n")
}

pub fn routes_of(journeys: Str) -> Routes {
  timetable.read(source.sections("f", small_world(journeys))).routes
}
