import server/scenarios
import ./helpers { phrases, read_timetable, small_world }
import ./main { on_day, printed, with_tool }
import ./samples { three_stations }

// The lines of one notice in the small world.
pub fn notice_at(
  index: Size,
  journeys: Str,
  in_language: Str = "en",
  wording: Str = phrases,
) -> List<Text> {
  plan = read_timetable(wording + small_world(journeys))
  chosen = plan.languages.get(in_language) else panic("the sample phrases have that language")
  write(plan, index, chosen).lines().map(line => Text(line))
}

test "a notice has a diagram, advice, and a warning for each door beyond the platform" {
  expect notice_at(0, "stop Short; stop Z; stop W") == [
    `P at Short, platform 1`,
    "",
    `  |<----A------|--B--|`,
    `   <[: 1 1st   :][: 2 2nd   !][!3 2nd bike!]`,
    `    \__________ Z ___________/\____ W _____/`,
    "",
    `  To Z`,
    `    1st class: sectors A and B (coach 1)`,
    `    2nd class: sector B (coach 2)`,
    `    Bicycles: no suitable coach`,
    `  To W`,
    `    1st class: no suitable coach`,
    `    2nd class: no suitable coach`,
    `    Bicycles: no suitable coach`,
    "",
    `  ! Coach 2: door 2 (from the front) stops beyond the platform.`,
    `  ! Coach 3: doors 1 and 2 (from the front) stop beyond the platform.`,
  ]
}

test "doors are reported on closed coaches, and at the end of the line" {
  journeys = "stop X; stop Z; stop Short; stop W; stop Short"
  warning = "  ! Coach 2: door 2 (from the front) stops beyond the platform."
  expect notice_at(2, journeys).has("  Do not board coaches 1 and 2.")
  expect notice_at(4, journeys).has("  This train ends here. Do not board.")
  expect notice_at(each(2, 4), journeys).has(warning)
}

test "a reversal brings far-side doors to the platform, and takes the others away" with scenarios {
  day = """
    train R 1
      <[' 11 2nd '][. 12 2nd .][: 13 2nd :]
       \\______________ Brig ______________/
    journey R 1
      stop Bern, 1
      stop Thun, 1
      reverse
      stop Brig, 1
    """
  with_tool(() => {
    expect on_day(day, "", three_stations) == printed([
      `R 1 at Bern, platform 1`,
      "",
      `  |<-----A------|------B------|------C------|`,
      `   <[' 11 2nd '][. 12 2nd .][: 13 2nd :]`,
      `                \________ Brig ________/`,
      "",
      `  To Thun`,
      `    2nd class: sectors A, B and C (coaches 11 and 13)`,
      `  To Brig`,
      `    2nd class: sectors B and C (coach 13)`,
      "",
      `R 1 at Thun, platform 1`,
      "",
      `  |<-----A------|------B------|------C------|`,
      `    [' 11 2nd '][. 12 2nd .][: 13 2nd :]>`,
      `                \________ Brig ________/`,
      "",
      `  To Brig`,
      `    2nd class: sectors B and C (coach 13)`,
      "",
      `R 1 at Brig, platform 1`,
      "",
      `  |<-----A------|------B------|------C------|`,
      `   <[: 13 2nd :][' 12 2nd '][. 11 2nd .]`,
      "",
      `  This train ends here. Do not board.`,
    ])
  })
}
