import unicode
import ./call { Call }
import ./helpers { longhand, mistake_of, read_timetable }

const network = """
  platform X, 1
    |<---A----|
  platform Y, 1
    |<---A--->|
  platform Z, 1
    |----A--->|
  train P
    <[1][2][3]
  """

pub fn with_network(shorthand: Str) -> Timetable { read_timetable(longhand(shorthand), network) }

pub fn calls_of(text: Str) -> List<Text> {
  with_network(text).routes.calls.map(call => {
    numbers = call.train.coaches.map(coach => coach.id.number).join("")
    ending = if call.departs { "" } else { " ends" }
    "{call.name} {call.station()} {call.train.left}:{numbers}{Char(call.train.heading.arrow)}{ending}"
  })
}

test "a train reverses, and arrives the other way round" {
  expect calls_of("journey P; stop X, 1; stop Y, 1 <; reverse; stop X, 1")
    == ["P X 2:123<", "P Y 2:123>", "P X 2:321< ends"]
}

test "a train divides, and its portions meet again under a new name" {
  journeys = """
    journey P; stop X, 1; split 1 as Q
    journey Q; stop Y, 1 >; stop Z, 1
    journey P; stop Z, 1 <; join Q as R; stop X, 1
    """
  expect calls_of(journeys)
    == ["Q X 2:1<", "P X 5:23<", "Q Y 6:1>", "R Z 6:123>", "R X 2:321< ends"]
}

test "a train may join another at its first stop, and give both its own name" {
  expect calls_of(
    "train Q; <[9]\njourney P; stop X, 1\njourney Q; stop X, 1; join P as Q; stop Z, 1"
  ) == ["Q X 2:1239<", "Q Z -3:9321> ends"]
}

test "a portion with no journey ends where it was split off" {
  expect calls_of("journey P; stop X, 1; split 3 as Q; stop Z, 1")
    == ["P X 2:12<", "Q X 8:3< ends", "P Z 3:21> ends"]
}

test "a journey that can't be made is refused" {
  for (steps, message) in [
    ("", "network:7: P needs a journey with some stops"),
    ("; halt X, 1", "f:2: expected 'stop …', 'leave …', 'reverse', 'split …' or 'join …'"),
    ("; stop X, 2", "f:2: there's no ruler for platform X, 2"),
    ("; stop X, 1 >", "f:2: X, 1 has no stopping mark '>'"),
    ("; stop Y, 1", "f:2: Y, 1 has two stopping marks, so end this line with '<' or '>'"),
    ("; reverse", "f:2: P has to stop before it can reverse"),
    ("; split 1 as Q", "f:2: P has to stop before it can split"),
    ("; split 1", "f:2: expected coaches and a name for them, as in 'split 21 22 as R 11'"),
    ("; split < as Q", "f:2: expected coaches and a name for them, as in 'split 21 22 as R 11'"),
    ("; stop X, 1; split 1 > as Q", "f:3: these vehicles are at the left end of the train here"),
    ("; stop X, 1; split 3 < as Q", "f:3: these vehicles are at the right end of the train here"),
    ("; stop X, 1; split 1 as P", "f:3: there's already a train P"),
    ("; stop X, 1; split 4 as Q", "f:3: the train has no coach 4 here"),
    (
      "; stop X, 1; split 2 as Q",
      "f:3: the coaches to split off have to be together at one end of the train",
    ),
    ("; stop X, 1; split 1 2 3 as Q", "f:3: a split has to leave some of the train behind"),
    ("; stop X, 1; join", "f:3: expected a train, as in 'join RE 1'"),
    ("; stop X, 1; join P", "f:3: no other train P has stopped at X, 1 above this line"),
    ("; stop X, 1; reverse; join Q", "f:4: a join has to come straight after its stop"),
    ("; stop X, 1; join Q; join R", "f:4: a train can join only one other at a stop"),
    ("; stop X, 1; split 1 as Q; stop Z, 1; join Q", "f:5: by now Q is at X, 1, and not at Z, 1"),
    (
      "; stop X, 1\ntrain Q; <[:3 2nd]; \\_ Z _/\njourney Q; stop X, 1; join P",
      "f:8: both trains have a coach 3",
    ),
    ("\njourney Q", "f:2: there's no train Q at this point"),
  ] {
    expect mistake_of(() => with_network("journey P{steps}")) == message
  }
}

test "a split or a join can't take the name of a train that's standing, or yet to start" {
  other = "\ntrain R; <[9]"
  taken = "there's already a train R"
  expect mistake_of(() => with_network("journey P; stop X, 1; split 1 as R{other}"))
    == "f:3: {taken}"

  rejoin = "split 1 as Q; stop X, 1; join Q as R"
  expect mistake_of(() => with_network("journey P; stop X, 1; {rejoin}{other}")) == "f:5: {taken}"
  expect mistake_of(() => with_network("journey P; stop X, 1; split 3 as R; {rejoin}"))
    == "f:6: {taken}"
}

test "a faulty or repeated heading is refused" {
  expect mistake_of(() => with_network("train P")) == "f:1: there's already a train P"
  expect mistake_of(() => with_network("platform X,1")) == "f:1: there's already a platform X, 1"
  expect mistake_of(() => with_network("abbreviation A = X\nabbreviation A=Y"))
    == "f:2: there's already an abbreviation A"
  expect mistake_of(() => with_network("abbreviation {each("A", "A =", "A = X; Y")}"))
    == "f:1: expected one line, as in 'abbreviation IO = Interlaken Ost'"
  expect mistake_of(() => with_network(each("stop X, 1", "train")))
    .starts_with("f:1: expected an indented line, or a name after one of: platform, train, journey")
}

// Coach 2 is above just one column of its bracket, so the brackets can't move unnoticed.
const pictures = """
  platform X, 1
    <  |---A---|---B---| >
  platform Y, 1
    |<--A---|
  train P
    <[ : 1 2nd : ][: 2 : : 2nd .][' 3 1st :]
     \\____ X ____/             \\____ Y ____/
  """

fn calls_with_pictures(text: Str) -> List<Call> {
  journey = longhand(" / journey P; stop Y, 1; stop X, 1 >; stop Y, 1")
  read_timetable(text + journey).routes.calls
}

// Every blank that isn't ASCII, and some other characters of no, one and two columns.
fn odd_characters() -> List<Text> {
  all = List.filled_by(0x10000, code => Char.of(u32(code))).filter_map(char => char)
  all
    .map(char => "{char}")
    .filter(text => text.size > 1 and (text.is_blank() or "\u{ad}\u{301}é—苏".contains(text)))
}

test "a character in a drawing is refused, or takes just the columns that it's seen to" {
  expect calls_with_pictures(pictures).size == 3

  for odd in odd_characters() {
    spaces = " ".repeat(unicode.display_width(odd))
    for at in 0..pictures.size {
      for rest in [pictures[at..], pictures[at + 1..]] {
        calls = calls_with_pictures("{pictures[..at]}{odd}{rest}") catch _ { continue }
        expect calls == calls_with_pictures("{pictures[..at]}{spaces}{rest}")
      }
    }
  }
}
