import server/scenarios
import ./helpers { draw_platforms, read_timetable, routes_of }
import ./main { on_day, printed, with_tool }

fn picture(routes: Routes, index: Size) -> List<Text> {
  draw(routes, index, (station, _) => Text(station))
}

const shuttle = """
  platform Bern, 1
    |<---A----|----B----|----C----|----D----|----E----|
  platform Thun, 1
    |----A----|----B----|----C----|  >
  platform Zürich Flughafen, 1
    < |----A----|----B----|----C----|----D----|
  train P
    <[Re][' 1 1st  ][WR][2 2nd :  bike][:3 2nd.]
         \\____________ Thun __________/\\Zürich Flughafen/
  journey P
    stop Bern, 1
    stop Thun, 1
    reverse
    stop Zürich Flughafen, 1
  """

test "a train is drawn to scale at each platform" {
  routes = read_timetable(shuttle).routes
  expect picture(routes, 0) == [
    `|<---A----|----B----|----C----|----D----|----E----|`,
    ` <[Re][' 1 1st  ][WR][2 2nd :  bike][:3 2nd.]`,
    `                     \___ Thun ____/\Zürich…/`,  // At Thun, coach 1's door is on the far side.
  ]
  expect picture(routes, 1) == [
    `           |----A----|----B----|----C----|  >`,
    `<[!3 2nd!][bike  : 2 2nd][WR][  1 1st .][Re]`,
    ` \Zürich…/`,
  ]
  expect picture(routes, 2) == [
    `< |----A----|----B----|----C----|----D----|`,
    `<[!3 2nd:][bike  : 2 2nd][WR][  1 1st .][Re]`,
  ]
}

test "a portion is drawn where it stood in the whole train" {
  expect picture(routes_of("stop X; split 3 as Q; stop Z / journey Q; stop W"), 1) == [
    `|<----A------|-----B------|------C------|`,
    `                           <[:3 2nd bike!]`,  // The last door is under the last bar.
    `                            \____ W _____/`,
  ]
}

// With sector A a column short, some doors below stop just under an inner bar.
const narrow_a: List<Int> = [12, 13, 13, 13, 13]

test "a coach whose doors all miss the platform at its destination has no bracket" with scenarios {
  r5 = """
    platform Faulensee, 1
      |<-----A-----|----B---|
    train R 5
      <[: 11 1st :][: 12 2nd :][: 13 2nd bike :]
       \\______________ Faulensee ______________/
    journey R 5
      stop Bern, 1
      stop Thun, 1
      stop Faulensee, 1
    """
  network = draw_platforms(["Bern, 1", "Brig, 1", "Thun, 1"], narrow_a)
  with_tool(() => {
    expect on_day(r5, "-s Bern", network) == printed([
      `R 5 at Bern, platform 1`,
      "",
      `  |<-----A-----|------B------|------C------|------D------|------E------|`,
      `   <[: 11 1st :][: 12 2nd :][: 13 2nd bike :]`,
      `    \_____ Faulensee ______/`,
      "",
      `  To Thun`,
      `    1st class: sector A (coach 11)`,
      `    2nd class: sectors B, C and D (coaches 12 and 13)`,
      `    Bicycles: sectors C and D (coach 13)`,
      `  To Faulensee`,
      `    1st class: sector A (coach 11)`,
      `    2nd class: sector B (coach 12)`,
      `    Bicycles: no suitable coach`,
    ])
  })
}

test "a bracket doesn't run on under a coach whose doors are on the far side" with scenarios {
  ic6 = """
    train IC 6
      <[: 1 1st :][WR][: 2 1st :][Van][. 3 2nd .][: 4 2nd :]
       \\______________________ Brig _______________________/
    journey IC 6
      stop Bern, 1
      stop Brig, 1
    """
  network = draw_platforms(["Bern, 1", "Brig, 1"], narrow_a)
  with_tool(() => {
    expect on_day(ic6, "-s Bern", network) == printed([
      `IC 6 at Bern, platform 1`,
      "",
      `  |<-----A-----|------B------|------C------|------D------|------E------|`,
      `   <[: 1 1st :][WR][: 2 1st :][Van][. 3 2nd .][: 4 2nd :]`,
      `    \_________ Brig _________/                \_ Brig __/`,
      "",
      `  To Brig`,
      `    1st class: sectors A and B (coaches 1 and 2)`,
      `    2nd class: sector D (coach 4)`,
    ])
  })
}

test "a coach that can't be boarded keeps its bracket, and an empty row is left out"
    with scenarios {
  r7 = """
    platform Thun, 1
      |------A------|--B-->|
    platform Visp, 1
      |<-A-|
    train R 7
      <[: 1 2nd :][: 2 2nd :][: 3 2nd :]
       \\_ Brig __/\\_ Visp __/\\_ Brig __/
    journey R 7
      stop Thun, 1
      stop Brig, 1
      stop Visp, 1
    """
  network = draw_platforms(["Bern, 1", "Brig, 1"], narrow_a)
  with_tool(() => {
    expect on_day(r7, "", network) == printed([
      `R 7 at Thun, platform 1`,
      "",
      `               |------A------|--B-->|`,
      `  [! 3 2nd !][! 2 2nd :][: 1 2nd :]>`,
      `  \_ Brig __/           \_ Brig __/`,
      "",
      `  To Brig`,
      `    2nd class: sectors A and B (coaches 2 and 1)`,
      `  To Visp`,
      `    2nd class: no suitable coach`,
      "",
      `  ! Coach 3: doors 1 and 2 (from the front) stop beyond the platform.`,
      `  ! Coach 2: door 2 (from the front) stops beyond the platform.`,
      "",
      `R 7 at Brig, platform 1`,
      "",
      `  |<-----A-----|------B------|------C------|------D------|------E------|`,
      `   <[: 1 2nd :][: 2 2nd :][: 3 2nd :]`,
      "",
      `  To Visp`,
      `    2nd class: no suitable coach`,
      `  Do not board coaches 1 and 3.`,
      "",
      `R 7 at Visp, platform 1`,
      "",
      `  |<-A-|`,
      `   <[: 1 2nd !][! 2 2nd !][! 3 2nd !]`,
      "",
      `  This train ends here. Do not board.`,
      "",
      `  ! Coach 1: door 2 (from the front) stops beyond the platform.`,
      `  ! Coach 2: doors 1 and 2 (from the front) stop beyond the platform.`,
      `  ! Coach 3: doors 1 and 2 (from the front) stop beyond the platform.`,
    ])
  })
}
