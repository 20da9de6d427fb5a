import server/scenarios
import ./helpers { longhand, mistake_of, read_timetable }
import ./main { on_day, printed, refusal, with_tool }
import ./model { read_world }
import ./model/answers { expected_clashes }
import ./model/generator { random_world }
import ./samples { dividing, late_night, lengthened }

// At X, P stops on columns 2 to 7 or 10 to 15, and Q and R on 2 to 4 or 13 to 15. At Tight, the two
// ends have no column between P and Q, and at Short they have one too few.
const network = """
  platform X, 1
    |<------A------->|
  platform Tight, 1
    |<---A----->|
  platform Short, 1
    |<---A---->|
  platform Nose, 1
    |<A->|
  platform Y, 1
    |<--A--|
  train P
    <[1][2]
  train Q
    <[8]
  train R
    <[9]
  """

// Each journey is a train's name and its steps, in shorthand. R keeps away unless it has a journey.
fn clash_in(journeys: [Str]) -> Text {
  text = journeys.map(journey => "journey {journey} / ").join("")
  idle = if text.contains("journey R") { "" } else { "journey R; stop Y, 1 at 0:00" }
  mistake_of(() => read_timetable(longhand(text + idle), network))
}

const clear = "no mistake"

const p_waits = "P; stop X, 1 < at 9:00; leave 9:10; stop Y, 1 at 12:00"

test "a train stands from the minute that it arrives through the minute that it leaves" {
  expect clash_in([p_waits, "Q; stop X, 1 < at {each("8:59", "9:11")}"]) == clear
  expect clash_in([p_waits, "Q; stop X, 1 < at 9:10"])
    == "f:6: Q can't start from X, 1 at 09:10, because P is in the way"
  expect clash_in([p_waits, "Q; stop X, 1 < at 9:00"]).contains(" at 09:00, because ")
}

test "trains may stand end to end, but can't share a column" {
  expect clash_in(["P; stop Tight, 1 < at 9:00", "Q; stop Tight, 1 > at 9:00"]) == clear
  expect clash_in(["P; stop Short, 1 < at 9:00", "Q; stop Short, 1 > at 9:00"]) != clear
}

test "a train needs the track behind it to arrive, but not to be put in place" {
  expect clash_in([p_waits, "Q; stop X, 1 > at 9:05"]) == clear
  expect clash_in([p_waits, "Q; stop Y, 1 at 8:00; stop X, 1 > at 9:05"])
    == "f:7: Q can't arrive at X, 1 at 09:05, because P is in the way"
}

test "a train leaves by the arrow on its notice" {
  expect clash_in([p_waits, "Q; stop X, 1 > at 9:05; stop Y, 1 at 10:00"]) == clear
  expect clash_in([p_waits, "Q; stop X, 1 > at 9:05; reverse; stop Y, 1 at 10:00"])
    == "f:8: Q can't leave X, 1 at 09:05, because P is in the way"
}

// Q covers the column of P's arrow and none further ahead, so it also stands on P.
test "a train that leaves needs the column that its arrow is in" {
  expect clash_in([
    "Q; stop Nose, 1 < at 9:05; leave 9:20; stop Y, 1 at 10:00",
    "P; stop Nose, 1 > at 9:00; leave 9:10; stop Y, 1 at 11:00",
  ]) == "f:7: P can't leave Nose, 1 at 09:10, because Q is in the way"
}

test "a rear portion can leave only after the front one has gone" {
  q = "Q; stop Y, 1 at 1:00"
  divides = "P; stop X, 1 < at 24:00; split 2 as S; leave 24:10; stop Y, 1 at 25:00"
  expect clash_in([divides, "S; leave 24:11; stop Y, 1 at 26:00", q]) == clear
  expect clash_in([divides, "S; leave 24:10; stop Y, 1 at 26:00", q])
    == "f:7: S can't leave X, 1 at 24:10, because P is in the way"

  // A portion that ends is taken away after the minute that it arrives.
  front_ends = "P; stop X, 1 < at 9:00; split 1 as S"
  expect clash_in(["{front_ends}; leave 9:01; stop Y, 1 at 10:00", q]) == clear
  expect clash_in(["{front_ends}; stop Y, 1 at 10:00", q])
    == "f:4: P can't leave X, 1 at 09:00, because S is in the way"
}

test "a train that waits for a join stands there, and the one that joins it doesn't yet" {
  waits = "P; stop X, 1 < at 9:00"
  joins = "Q; stop Y, 1 at 8:00; stop X, 1 < at 9:10; join P as J"
  expect clash_in([waits, joins, "R; stop X, 1 < at 9:09"])
    == "f:8: R can't start from X, 1 at 09:09, because P is in the way"
  expect clash_in([waits, joins, "R; stop X, 1 < at 9:10"])
    == "f:8: R can't start from X, 1 at 09:10, because J is in the way"
  expect clash_in([waits, joins, "R; stop X, 1 < at 9:11"]) == clear

  // At Tight, R stands just where Q will.
  tight = [waits, joins].map(journey => journey.replace("X", "Tight"))
  expect clash_in([tight[0], tight[1], "R; stop Tight, 1 > at 9:09"]) == clear
}

test "a join needs the track behind it, unless it's at the train's first stop" {
  waits = "P; stop X, 1 < at 9:00"
  behind = "R; stop X, 1 > at 9:10"
  expect clash_in([waits, behind, "Q; stop Y, 1 at 8:00; stop X, 1 < at 9:10; join P"])
    == "f:7: Q can't arrive at X, 1 at 09:10, because R is in the way"
  expect clash_in([waits, behind, "Q; stop Y, 1 at 8:00; stop X, 1 > at 9:10; join P"]) == clear
  expect clash_in([waits, behind, "Q; stop X, 1 < at 9:10; join P"]) == clear
}

test "a train can't join a portion through the other one" {
  divides = "P; stop X, 1 < at 9:00; split 1 as S; reverse; leave 9:10; stop Y, 1 at 10:00"
  expect clash_in([divides, "Q; stop Y, 1 at 8:00; stop X, 1 < at 9:11; join S"]) == clear
  expect clash_in([divides, "Q; stop Y, 1 at 8:00; stop X, 1 < at 9:05; join S"])
    == "f:9: Q can't arrive at X, 1 at 09:05, because P is in the way"
}

test "a train that's put in place for a join needs its own columns, at either end" {
  arrow = each("<", ">")
  other_end = if arrow == "<" { ">" } else { "<" }
  expect clash_in([
    "R; stop Tight, 1 {other_end} at 9:00; leave 9:20; stop Y, 1 at 10:00",
    "P; stop Tight, 1 {arrow} at 9:00{each("", "; reverse")}",
    "Q; stop Tight, 1 {arrow} at 9:10; join P",
  ]).ends_with("Q can't start from Tight, 1 at 09:10, because R is in the way")
}

test "a drawn train whose first stop is a join needs only its own columns" with scenarios {
  day = """
    train S 1
      <[: 11 2nd :]
       \\__ Thun __/
    train S 2
      <[: 21 2nd :]
       \\__ Thun __/
    train S 3
      [: 31 2nd :]>
      \\__ Brig __/
    journey S 3
      stop Bern, 1 > at 5:50
      leave 6:20
      stop Brig, 7 at 7:20
    journey S 1
      stop Bern, 1 < at 6:00
    journey S 2
      stop Bern, 1 < at 6:05
      join S 1
      leave 6:10
      stop Thun, 2 at 6:30
    """
  with_tool(() => {
    expect on_day(day, "-s Bern", lengthened) == printed([
      `S 1 at Bern, platform 1`,
      `  Departs 06:10`,
      "",
      `  |<-----A------|------B------|------C------|------D------|------E------>|`,
      `   <[: 11 2nd :][: 21 2nd :]`,
      `    \________ Thun ________/`,
      "",
      `  To Thun`,
      `    2nd class: sectors A and B (coaches 11 and 21)`,
      "",
      `S 3 at Bern, platform 1`,
      `  Departs 06:20`,
      "",
      `  |<-----A------|------B------|------C------|------D------|------E------>|`,
      `                                                            [: 31 2nd :]>`,
      `                                                            \__ Brig __/`,
      "",
      `  To Brig`,
      `    2nd class: sector E (coach 31)`,
    ])
  })
}

test "a train can't run through another to the far end of the platform" with scenarios {
  day = """
    train S 1
      <[: 11 2nd :]
       \\__ Thun __/
    train S 2
      <[: 21 2nd :]
       \\__ Bern __/
    journey S 1
      stop Bern, 1 < at 6:00
      leave 6:10
      stop Thun, 2 at 6:30
    journey S 2
      stop Spiez, 3 < at 5:35
      stop Bern, 1 > at 6:05
    """
  with_tool(() => {
    expect on_day(day)
      == refusal(1, "day.txt:13: S 2 can't arrive at Bern, 1 at 06:05, because S 1 is in the way")
  })
}

test "a clash is refused, whichever notices are chosen" with scenarios {
  with_tool(() => {
    expect on_day(dividing.replace("  reverse\n", ""), "-s Bern")
      == refusal(1, "day.txt:12: R 11 can't leave Spiez, 3 at 10:35, because RE 1 is in the way")
    expect on_day(late_night.replace("24:10", "23:50"), each("", "--until 9:05"))
      == refusal(1, "day.txt:15: R 3 can't arrive at Thun, 2 at 23:50, because R 5 is in the way")
  })
}

test "times are refused just if the model finds a clash, and that's one of them" (seed: u64) {
  // One clash hides any other, so this needs more timetables than the other tests.
  for next in 0..10 {
    world = random_world(seed +% u64(next), has_times: true)
    clashes = expected_clashes(world)
    _ = read_world(world) catch mistake {
      expect clashes.any(
        ((who, place)) => mistake.message.starts_with(who) and mistake.message.contains(place)
      )
      continue
    }

    expect clashes == []
  }
}

test "in a timetable that's accepted, two coaches are never in one place" (seed: u64) {
  world = random_world(seed, has_times: true)
  _ = read_world(world) catch _ { return }

  var taken = Set<(Text, Int, Int)>()
  for unit in world.log {
    for at, cell in unit.cells {
      for minute in cell.since..=unit.time {
        expect taken.add((unit.platform.name(), unit.column(at), minute))
      }
    }
  }
}
