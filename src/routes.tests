import server/scenarios
import ./helpers { draw_platforms, mistake_of, routes_of }
import ./main { on_day, printed, with_tool }

// The stations served by each coach of the first call.
fn served(journeys: Str) -> List<Text> {
  routes = routes_of(journeys)
  routes.calls[0].train.coaches.map(coach => routes.stations_served(coach, 0).keys().join(" "))
}

test "each coach follows its own portion" {
  expect served("stop X; stop Y; split 3 as Q; stop Z / journey Q; stop W") == ["Y Z", "Y Z", "Y W"]
}

test "a coach doesn't serve a station where its doors miss the platform" {
  expect served("stop X; stop Short; stop Z; stop W") == ["Short Z", "Short Z", "Z W"]
  expect served("stop X; reverse; stop Short; stop Z; stop W") == ["Z", "Short Z", "Short Z W"]
}

test "a coach is open until its last call at its destination" {
  expect served("stop X; stop Z; stop W; stop Z; stop Y") == ["Z W", "Z W", "Z W"]
}

test "a bracket has to agree with the journey" {
  expect mistake_of(() => routes_of("stop X; split 2 3 as Q; stop Z / journey Q; stop W"))
    == "f:3: coach 2 is bracketed for Z, but never gets there"
  expect mistake_of(() => routes_of("stop W; stop Z"))
    == "f:3: coach 3 is bracketed for W, but never gets there"
}

test "a coach may be bracketed for the station that it starts at, if it comes back" {
  expect served("stop W; stop Z; stop W") == ["Z", "Z", "Z W"]
}

test "a bracket isn't borne out by another train's coach with the same number" {
  journeys = `stop X; stop Z; stop W / train Q; <[:1 1st]; \_ Z _/ / journey Q; stop X; stop Y`
  expect mistake_of(() => routes_of(journeys))
    == "f:10: coach 1 is bracketed for Z, but never gets there"
}

test "a coach isn't mistaken for another train's coach with the same number" {
  expect served(`stop X; stop Z; stop W / train Q; <[:1 1st]; \_ Z _/ / journey Q; stop Y; stop Z`)
    == ["Z", "Z", "Z W"]
}

test "on a round trip, I'm sent only to a coach that lets me off on the way out" with scenarios {
  day = """
    platform Mülenen, 1
      |<-----A------|
    train R 1
      <[: 11 2nd :][  : 12 2nd bike :]
       \\____________ Bern ___________/
    journey R 1
      stop Bern, 1 at 8:00
      stop Mülenen, 1 at 8:30
      stop Brig, 1 at 9:30
      reverse
      leave 17:00
      stop Mülenen, 1 at 18:00
      stop Bern, 1 at 18:30
    """
  with_tool(() => {
    expect on_day(day, "", draw_platforms(["Bern, 1", "Brig, 1"])) == printed([
      `R 1 at Bern, platform 1`,
      `  Departs 08:00`,
      "",
      `  |<-----A------|------B------|----C----|`,
      `   <[: 11 2nd :][  : 12 2nd bike :]`,
      `    \___________ Bern ____________/`,
      "",
      `  To Mülenen`,
      `    2nd class: sector A (coach 11)`,
      `    Bicycles: no suitable coach`,
      `  To Brig`,
      `    2nd class: sectors A, B and C (coaches 11 and 12)`,
      `    Bicycles: sectors B and C (coach 12)`,
      "",
      `R 1 at Mülenen, platform 1`,
      `  Departs 08:30`,
      "",
      `  |<-----A------|`,
      `   <[: 11 2nd :][  ! 12 2nd bike !]`,
      `    \___________ Bern ____________/`,
      "",
      `  To Brig and Bern`,
      `    2nd class: sector A (coach 11)`,
      `    Bicycles: no suitable coach`,
      "",
      `  ! Coach 12: doors 1 and 2 (from the front) stop beyond the platform.`,
      "",
      `R 1 at Brig, platform 1`,
      `  Departs 17:00`,
      "",
      `  |<-----A------|------B------|----C----|`,
      `    [: 11 2nd :][  : 12 2nd bike :]>`,
      `    \___________ Bern ____________/`,
      "",
      `  To Mülenen`,
      `    2nd class: sectors B and C (coach 12)`,
      `    Bicycles: sectors B and C (coach 12)`,
      `  To Bern`,
      `    2nd class: sectors A, B and C (coaches 11 and 12)`,
      `    Bicycles: sectors B and C (coach 12)`,
      "",
      `R 1 at Mülenen, platform 1`,
      `  Departs 18:00`,
      "",
      `  |<-----A------|`,
      `   <[: 12 2nd bike !  ][! 11 2nd !]`,
      `    \___________ Bern ____________/`,
      "",
      `  To Bern`,
      `    2nd class: sector A (coach 12)`,
      `    Bicycles: sector A (coach 12)`,
      "",
      `  ! Coach 12: door 2 (from the front) stops beyond the platform.`,
      `  ! Coach 11: doors 1 and 2 (from the front) stop beyond the platform.`,
      "",
      `R 1 at Bern, platform 1`,
      `  Arrives 18:30`,
      "",
      `  |<-----A------|------B------|----C----|`,
      `   <[: 12 2nd bike :  ][: 11 2nd :]`,
      "",
      `  This train ends here. Do not board.`,
    ])
  })
}

test "a bracket goes by the next call at its station, whichever platform that's at" with scenarios {
  day = """
    platform Thun, 2
      |<-----A------|------B------|----C----|
    platform Thun, 1
      |<-----A------|
    train R 2
      <[: 11 2nd :][  : 12 2nd :]
       \\_________ Thun _________/
    journey R 2
      stop Bern, 1
      stop Thun, 1
      stop Spiez, 1
      stop Thun, 2
    """
  with_tool(() => {
    expect on_day(day, "", draw_platforms(["Bern, 1", "Spiez, 1"])) == printed([
      `R 2 at Bern, platform 1`,
      "",
      `  |<-----A------|------B------|----C----|`,
      `   <[: 11 2nd :][  : 12 2nd :]`,
      `    \__ Thun __/`,
      "",
      `  To Thun`,
      `    2nd class: sector A (coach 11)`,
      `  To Spiez`,
      `    2nd class: sectors A and B (coaches 11 and 12)`,
      "",
      `R 2 at Thun, platform 1`,
      "",
      `  |<-----A------|`,
      `   <[: 11 2nd :][  ! 12 2nd !]`,
      `    \_________ Thun _________/`,
      "",
      `  To Spiez`,
      `    2nd class: sector A (coach 11)`,
      "",
      `  ! Coach 12: doors 1 and 2 (from the front) stop beyond the platform.`,
      "",
      `R 2 at Spiez, platform 1`,
      "",
      `  |<-----A------|------B------|----C----|`,
      `   <[: 11 2nd :][  : 12 2nd :]`,
      `    \_________ Thun _________/`,
      "",
      `  To Thun`,
      `    2nd class: sectors A and B (coaches 11 and 12)`,
      "",
      `R 2 at Thun, platform 2`,
      "",
      `  |<-----A------|------B------|----C----|`,
      `   <[: 11 2nd :][  : 12 2nd :]`,
      "",
      `  This train ends here. Do not board.`,
    ])
  })
}
