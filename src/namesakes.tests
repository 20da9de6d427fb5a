// Vehicles with no offer may share a name, as two Locos do.
import server/scenarios
import ./helpers { mistake_of }
import ./main { on_day, printed, refusal, with_tool }
import ./model { read_world }
import ./model/generator { random_world }
import ./samples { lengthened, loco_left_behind, three_stations }
import ./timetable { calls_of, with_network }

test "a train may have any number of Locos" with scenarios {
  day = """
    train RE 1
      <[Loco][Loco][: 11 1st :][: 21 2nd :][Loco]
                   \\__ Brig __/\\__ Brig __/
    journey RE 1
      stop Bern, 1 >
      stop Brig, 7
    """
  with_tool(() => {
    expect on_day(day, "-s Bern", lengthened) == printed([
      `RE 1 at Bern, platform 1`,
      "",
      `  |<-----A------|------B------|------C------|------D------|------E------>|`,
      `                              [Loco][: 21 2nd :][: 11 1st :][Loco][Loco]>`,
      `                                    \________ Brig ________/`,
      "",
      `  To Brig`,
      `    1st class: sectors D and E (coach 11)`,
      `    2nd class: sectors C and D (coach 21)`,
    ])
  })
}

test "any vehicles with no offer may share a name" with scenarios {
  day = """
    train IC 8
      <[: 1 1st :][Bistro][: 2 2nd :][Bistro][: 3 2nd :]
       \\_____________________ Brig ____________________/
    journey IC 8
      stop Bern, 1 <
      stop Brig, 7
    """
  with_tool(() => {
    expect on_day(day, "-s Bern", lengthened) == printed([
      `IC 8 at Bern, platform 1`,
      "",
      `  |<-----A------|------B------|------C------|------D------|------E------>|`,
      `   <[: 1 1st :][Bistro][: 2 2nd :][Bistro][: 3 2nd :]`,
      `    \____________________ Brig _____________________/`,
      "",
      `  To Brig`,
      `    1st class: sector A (coach 1)`,
      `    2nd class: sectors B, C and D (coaches 2 and 3)`,
    ])
  })
}

test "a train with a Loco at each end reverses, and each keeps its length" with scenarios {
  day = """
    train IC 1
      <[Loco][: 11 1st :][: 12 2nd bike :][ Loco ]
             \\___________ Brig __________/
    journey IC 1
      stop Bern, 1 <
      stop Spiez, 3 <
      reverse
      stop Brig, 7
    """
  with_tool(() => {
    expect on_day(day, "", lengthened) == printed([
      `IC 1 at Bern, platform 1`,
      "",
      `  |<-----A------|------B------|------C------|------D------|------E------>|`,
      `   <[Loco][: 11 1st :][: 12 2nd bike :][ Loco ]`,
      `          \__________ Brig ___________/`,
      "",
      `  To Spiez and Brig`,
      `    1st class: sectors A and B (coach 11)`,
      `    2nd class: sectors B and C (coach 12)`,
      `    Bicycles: sectors B and C (coach 12)`,
      "",
      `IC 1 at Spiez, platform 3`,
      "",
      `  |<-----A------|------B------|------C------|------D------|------E------>|`,
      `    [Loco][: 11 1st :][: 12 2nd bike :][ Loco ]>`,
      `          \__________ Brig ___________/`,
      "",
      `  To Brig`,
      `    1st class: sectors A and B (coach 11)`,
      `    2nd class: sectors B and C (coach 12)`,
      `    Bicycles: sectors B and C (coach 12)`,
      "",
      `IC 1 at Brig, platform 7`,
      "",
      `  |<-----A------|------B------|------C------|------D------|------E------|`,
      `   <[ Loco ][: 12 2nd bike :][: 11 1st :][Loco]`,
      "",
      `  This train ends here. Do not board.`,
    ])
  })
}

test "a drawing can't give a passenger coach's number to a vehicle with no offer" with scenarios {
  day = """
    train IC 1
      <[Loco][11][: 11 1st :]
                 \\__ Brig __/
    journey IC 1
      stop Bern, 1 <
      stop Brig, 7
    """
  with_tool(() => {
    expect on_day(day, "", lengthened) == refusal(1, "day.txt:2: there are two coaches 11")
  })
}

test "two trains that each have a Loco can join" with scenarios {
  day = """
    train RE 2
      <[Loco][: 11 1st :][: 12 2nd :]
             \\________ Bern ________/
    train R 12
      <[Loco][: 21 2nd bike :]
             \\_____ Bern ____/
    journey RE 2
      stop Brig, 7 at 9:00
      stop Spiez, 3 < at 9:30
    journey R 12
      stop Thun, 2 at 9:20
      stop Spiez, 3 < at 9:33
      join RE 2
      leave 9:38
      stop Bern, 1 > at 10:05
    """
  with_tool(() => {
    expect on_day(day, "--from 9:30", lengthened) == printed([
      `RE 2 at Spiez, platform 3`,
      `  Departs 09:38`,
      "",
      `  |<-----A------|------B------|------C------|------D------|------E------>|`,
      `   <[Loco][: 11 1st :][: 12 2nd :][Loco][: 21 2nd bike :]`,
      `          \___________________ Bern ____________________/`,
      "",
      `  To Bern`,
      `    1st class: sectors A and B (coach 11)`,
      `    2nd class: sectors B, C and D (coaches 12 and 21)`,
      `    Bicycles: sectors C and D (coach 21)`,
      "",
      `RE 2 at Bern, platform 1`,
      `  Arrives 10:05`,
      "",
      `  |<-----A------|------B------|------C------|------D------|------E------>|`,
      `                   [: 21 2nd bike :][Loco][: 12 2nd :][: 11 1st :][Loco]>`,
      "",
      `  This train ends here. Do not board.`,
    ])
  })
}

test "a join can't give a passenger coach's number to a vehicle with no offer" with scenarios {
  day = """
    train RE 2
      <[Loco][: 11 1st :]
             \\__ Bern __/
    train R 12
      <[Loco][11][: 21 2nd :]
                 \\__ Bern __/
    journey RE 2
      stop Brig, 7
      stop Spiez, 3 <
    journey R 12
      stop Thun, 2
      stop Spiez, 3 <
      join RE 2
      stop Bern, 1 <
    """
  with_tool(() => {
    expect on_day(day, "", lengthened) == refusal(1, "day.txt:13: both trains have a coach 11")
  })
}

test "a train with two Locos divides" with scenarios {
  day = """
    train RE 1
      <[Loco][Loco][: 11 1st :][: 12 2nd :][: 21 2nd :]
                   \\________ Brig ________/\\__ Thun __/
    journey RE 1
      stop Bern, 1 <
      stop Spiez, 3 <
      split 21 as R 11
      stop Brig, 7
    journey R 11
      reverse
      stop Thun, 2
    """
  with_tool(() => {
    expect on_day(day, "-s Spiez", lengthened) == printed([
      `RE 1 at Spiez, platform 3`,
      "",
      `  |<-----A------|------B------|------C------|------D------|------E------>|`,
      `   <[Loco][Loco][: 11 1st :][: 12 2nd :]`,
      `                \________ Brig ________/`,
      "",
      `  To Brig`,
      `    1st class: sector B (coach 11)`,
      `    2nd class: sectors B and C (coach 12)`,
      "",
      `R 11 at Spiez, platform 3`,
      "",
      `  |<-----A------|------B------|------C------|------D------|------E------>|`,
      `                                        [: 21 2nd :]>`,
      `                                        \__ Thun __/`,
      "",
      `  To Thun`,
      `    2nd class: sectors C and D (coach 21)`,
    ])
  })
}

const top_and_tail = "journey P; stop X, 1\ntrain Q; <[L][7][L]\njourney Q; stop Y, 1 <"

test "a split that's unclear about a shared name is refused, with the way to mend it" {
  expect mistake_of(() => with_network("{top_and_tail}; split L as R"))
    == "f:7: these vehicles are at both ends of the train, so put '<' or '>' before 'as'"
  expect mistake_of(() => with_network("{top_and_tail}; split L L as R"))
    == "f:7: the coaches to split off have to be together at one end of the train, "
      + "and each L in this line stands for one vehicle"
}

test "an arrow in a split chooses the left or the right end, whichever way the train heads" {
  expect calls_of("{top_and_tail}; split {each("L <", "L<", "L  < ")} as R")[1..]
    == ["Q Y 5:7L< ends", "R Y 2:L< ends"]
  expect calls_of("{top_and_tail}; split L 7 > as R")[1..] == ["Q Y 2:L< ends", "R Y 5:7L< ends"]
  expect calls_of("{top_and_tail}; reverse; split L > as R")[1..]
    == ["Q Y 2:L7> ends", "R Y 8:L> ends"]
}

test "an arrow says which of two Locos is left behind, and a split without one is refused"
    with scenarios {
  with_tool(() => {
    expect on_day(loco_left_behind, "-s Thun", three_stations) == printed([
      `IC 1 at Thun, platform 1`,
      "",
      `  |<-----A------|------B------|------C------|`,
      `   <[Loco][: 11 2nd :]`,
      `          \__ Brig __/`,
      "",
      `  To Brig`,
      `    2nd class: sectors A and B (coach 11)`,
      "",
      `L 1 at Thun, platform 1`,
      "",
      `  |<-----A------|------B------|------C------|`,
      `                     <[Loco]`,
      "",
      `  This train ends here. Do not board.`,
    ])
    expect on_day(loco_left_behind.replace("Loco >", "Loco"), "", three_stations) == refusal(
      1,
      "day.txt:7: these vehicles are at both ends of the train, so put '<' or '>' before 'as'",
    )
  })
}

test "a random join that repeats a passenger coach's number is refused at its line" (seed: u64) {
  world = random_world(seed)
  for journeys in world.bad_joins {
    expect mistake_of(() => read_world(world, journeys))
      .starts_with("f:{journeys.count("\n")}: both trains have a coach ")
  }
}

test "a random split that fits both ends is refused at its line" (seed: u64) {
  world = random_world(seed)
  for journeys in world.unclear_splits {
    expect mistake_of(() => read_world(world, journeys))
      .starts_with("f:{journeys.count("\n")}: these vehicles are at both ends ")
  }
}
