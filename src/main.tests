// Tests how the command reads its files and ends. The `pub` helpers run the real main on a
// simulated machine, for the tests of other subjects too.
import random { Rng }
import server/scenarios { CommandResult, run_command, start_command, write_file }
import ./helpers { draw_platforms, phrases, read_timetable }
import ./samples { bern_to_brig, coupling, dividing, joining, late_night, loetschberg }

pub fn with_tool(scene: fn()) {
  scenarios.run(
    main,
    autostart: false,
    files: [("phrases", phrases), ("trains", loetschberg)],
    scene,
  )
}

// Prints a day's notices in English.
pub fn on_day(day: Str, options: Str = "", network: Str = bern_to_brig) -> CommandResult {
  write_file("net.txt", network)
  write_file("day.txt", day)
  run_command("phrases net.txt day.txt -l en {options}")
}

pub fn titles(run: CommandResult) -> List<Text> {
  run.stdout.lines().filter(line => not line.is_empty() and line[0] != ' ').map(line => Text(line))
}

pub fn printed(lines: [Str]) -> CommandResult { CommandResult { stdout: "{lines.join("\n")}\n" } }

pub fn refusal(exit_code: u8, message: Str) -> CommandResult {
  CommandResult { exit_code, stderr: "coachstop: {message}\n" }
}

test "every call is printed in every language" with scenarios {
  with_tool(() => {
    all = titles(run_command("phrases trains"))
    expect all.size == 4 * 7
    expect all[6..9]
      == ["R 11 in Zweisimmen, Gleis 4", "RE 1 à Olten, voie 11", "RE 1 à Berne, voie 6"]
    expect run_command("", input: loetschberg + phrases) == run_command("phrases trains")
  })
}

test "nothing is printed for input that's missing or faulty" with scenarios {
  with_tool(() => {
    expect run_command("phrases x") == refusal(2, "\"x\": no such file or folder")
    expect run_command("phrases") == refusal(1, "the input has no 'train' section")
    expect run_command("trains") == refusal(1, "the input has no 'language' section")
    write_file("copy", phrases)
    expect run_command("phrases trains copy") == refusal(1, "copy:3: there's already a language de")
    expect run_command("--help").stdout.contains("usage")
  })
}

test "a reader that goes away ends the tool with 141" with scenarios {
  with_tool(() => {
    process = start_command("phrases trains")
    process.close_output()
    expect process.wait_for_exit(1m) == 141
  })
}

// The characters that mean something in a drawing, a journey or a phrase.
const slips = "[]<>|\\/:'.,=\{}_- \n1Aü"

test "a slip of the hand in a timetable without times gives notices or names a line" (
  position: u16,
  key: u8,
  removed: u8,
) {
  try_slip(loetschberg + phrases, position, key, removed)
}

test "a slip of the hand in a timetable with times gives notices or names a line" (
  position: u16,
  key: u8,
  removed: u8,
) {
  english = phrases.split_text("\n\n")[4]
  try_slip("{each(dividing, coupling)}\n{bern_to_brig}\n{english}", position, key, removed)
}

fn try_slip(input: Str, position: u16, key: u8, removed: u8) {
  var characters = input.char_list()
  at = Int(position) % characters.size
  characters.remove_range(at, min(at + removed % 3, characters.size))
  characters.insert(at, slips.char_list()[key % slips.char_count()])

  text = characters.map(character => "{character}").join("")
  plan = read_timetable(text) catch mistake {
    expect mistake.message.starts_with("f:")
    return
  }

  for _, language in plan.languages {
    for index in 0..plan.routes.calls.size { expect notice.write(plan, index, language).has('[') }
  }
}

// With sector A a column short, some doors below stop just under an inner bar.
const narrow_a: List<Int> = [12, 13, 13, 13, 13]

test "a coach whose doors all miss the platform at its destination has no bracket" with scenarios {
  r5 = """
    platform Faulensee, 1
      |<-----A-----|----B---|
    train R 5
      <[: 11 1st :][: 12 2nd :][: 13 2nd bike :]
       \\______________ Faulensee ______________/
    journey R 5
      stop Bern, 1
      stop Thun, 1
      stop Faulensee, 1
    """
  network = draw_platforms(["Bern, 1", "Brig, 1", "Thun, 1"], narrow_a)
  with_tool(() => {
    expect on_day(r5, "-s Bern", network) == printed([
      `R 5 at Bern, platform 1`,
      "",
      `  |<-----A-----|------B------|------C------|------D------|------E------|`,
      `   <[: 11 1st :][: 12 2nd :][: 13 2nd bike :]`,
      `    \_____ Faulensee ______/`,
      "",
      `  To Thun`,
      `    1st class: sector A (coach 11)`,
      `    2nd class: sectors B, C and D (coaches 12 and 13)`,
      `    Bicycles: sectors C and D (coach 13)`,
      `  To Faulensee`,
      `    1st class: sector A (coach 11)`,
      `    2nd class: sector B (coach 12)`,
      `    Bicycles: no suitable coach`,
    ])
  })
}

test "a bracket doesn't run on under a coach whose doors are on the far side" with scenarios {
  ic6 = """
    train IC 6
      <[: 1 1st :][WR][: 2 1st :][Van][. 3 2nd .][: 4 2nd :]
       \\______________________ Brig _______________________/
    journey IC 6
      stop Bern, 1
      stop Brig, 1
    """
  network = draw_platforms(["Bern, 1", "Brig, 1"], narrow_a)
  with_tool(() => {
    expect on_day(ic6, "-s Bern", network) == printed([
      `IC 6 at Bern, platform 1`,
      "",
      `  |<-----A-----|------B------|------C------|------D------|------E------|`,
      `   <[: 1 1st :][WR][: 2 1st :][Van][. 3 2nd .][: 4 2nd :]`,
      `    \_________ Brig _________/                \_ Brig __/`,
      "",
      `  To Brig`,
      `    1st class: sectors A and B (coaches 1 and 2)`,
      `    2nd class: sector D (coach 4)`,
    ])
  })
}

test "a coach that can't be boarded keeps its bracket, and an empty row is left out"
    with scenarios {
  r7 = """
    platform Thun, 1
      |------A------|--B-->|
    platform Visp, 1
      |<-A-|
    train R 7
      <[: 1 2nd :][: 2 2nd :][: 3 2nd :]
       \\_ Brig __/\\_ Visp __/\\_ Brig __/
    journey R 7
      stop Thun, 1
      stop Brig, 1
      stop Visp, 1
    """
  network = draw_platforms(["Bern, 1", "Brig, 1"], narrow_a)
  with_tool(() => {
    expect on_day(r7, "", network) == printed([
      `R 7 at Thun, platform 1`,
      "",
      `               |------A------|--B-->|`,
      `  [! 3 2nd !][! 2 2nd :][: 1 2nd :]>`,
      `  \_ Brig __/           \_ Brig __/`,
      "",
      `  To Brig`,
      `    2nd class: sectors A and B (coaches 2 and 1)`,
      `  To Visp`,
      `    2nd class: no suitable coach`,
      "",
      `  ! Coach 3: doors 1 and 2 (from the front) stop beyond the platform.`,
      `  ! Coach 2: door 2 (from the front) stops beyond the platform.`,
      "",
      `R 7 at Brig, platform 1`,
      "",
      `  |<-----A-----|------B------|------C------|------D------|------E------|`,
      `   <[: 1 2nd :][: 2 2nd :][: 3 2nd :]`,
      "",
      `  To Visp`,
      `    2nd class: no suitable coach`,
      `  Do not board coaches 1 and 3.`,
      "",
      `R 7 at Visp, platform 1`,
      "",
      `  |<-A-|`,
      `   <[: 1 2nd !][! 2 2nd !][! 3 2nd !]`,
      "",
      `  This train ends here. Do not board.`,
      "",
      `  ! Coach 1: door 2 (from the front) stops beyond the platform.`,
      `  ! Coach 2: doors 1 and 2 (from the front) stop beyond the platform.`,
      `  ! Coach 3: doors 1 and 2 (from the front) stop beyond the platform.`,
    ])
  })
}

test "a file of journeys that's named twice is refused" with scenarios {
  r5 = """
    train R 5
      <[: 11 1st :][: 12 2nd :][: 13 2nd bike :]
       \\________________ Brig _________________/
    """
  with_tool(() => {
    write_file("trains", draw_platforms(["Bern, 1", "Brig, 1"]) + r5)
    write_file("journeys.txt", "journey R 5\n  stop Bern, 1\n  stop Brig, 1\n")
    expect run_command("phrases trains journeys.txt journeys.txt")
      == refusal(2, "the file journeys.txt is named twice")
  })
}

// Each file has a part of one timetable, and the first three are enough to print it.
const parts: List<(Text, Text)> = [
  ("phrases", phrases),
  ("trains", "platform X, 1\n |<-A-|\ntrain P\n <[1]"),
  ("journey", "journey P\n stop X, 1"),
  ("more", "journey P\n stop X, 1"),
  ("empty", ""),
]

test "files are read just if none is named twice, in any order" (seed: u64) with scenarios {
  var rng = random.new(seed), named = copy parts[..3]
  for _ in 0..rng.below(4) { named.push(parts[rng.below(parts.size)]) }
  rng.shuffle(edit named)

  names = named.map(file => file.0)
  all_in_one = named.map(file => file.1).join("\n")
  repeated = names.filter(name => names.count(other => other == name) > 1)
  with_tool(() => {
    for (name, text) in parts { write_file(name, text) }
    run = run_command(names.join(" "))
    if repeated.is_empty() {
      expect run.exit_code == 0 and run == run_command("", input: all_in_one)
    } else {
      expect repeated.any(name => run == refusal(2, "the file {name} is named twice"))
    }
  })
}

test "on a round trip, I'm sent only to a coach that lets me off on the way out" with scenarios {
  day = """
    platform Mülenen, 1
      |<-----A------|
    train R 1
      <[: 11 2nd :][  : 12 2nd bike :]
       \\____________ Bern ___________/
    journey R 1
      stop Bern, 1 at 8:00
      stop Mülenen, 1 at 8:30
      stop Brig, 1 at 9:30
      reverse
      leave 17:00
      stop Mülenen, 1 at 18:00
      stop Bern, 1 at 18:30
    """
  with_tool(() => {
    expect on_day(day, "", draw_platforms(["Bern, 1", "Brig, 1"])) == printed([
      `R 1 at Bern, platform 1`,
      `  Departs 08:00`,
      "",
      `  |<-----A------|------B------|----C----|`,
      `   <[: 11 2nd :][  : 12 2nd bike :]`,
      `    \___________ Bern ____________/`,
      "",
      `  To Mülenen`,
      `    2nd class: sector A (coach 11)`,
      `    Bicycles: no suitable coach`,
      `  To Brig`,
      `    2nd class: sectors A, B and C (coaches 11 and 12)`,
      `    Bicycles: sectors B and C (coach 12)`,
      "",
      `R 1 at Mülenen, platform 1`,
      `  Departs 08:30`,
      "",
      `  |<-----A------|`,
      `   <[: 11 2nd :][  ! 12 2nd bike !]`,
      `    \___________ Bern ____________/`,
      "",
      `  To Brig and Bern`,
      `    2nd class: sector A (coach 11)`,
      `    Bicycles: no suitable coach`,
      "",
      `  ! Coach 12: doors 1 and 2 (from the front) stop beyond the platform.`,
      "",
      `R 1 at Brig, platform 1`,
      `  Departs 17:00`,
      "",
      `  |<-----A------|------B------|----C----|`,
      `    [: 11 2nd :][  : 12 2nd bike :]>`,
      `    \___________ Bern ____________/`,
      "",
      `  To Mülenen`,
      `    2nd class: sectors B and C (coach 12)`,
      `    Bicycles: sectors B and C (coach 12)`,
      `  To Bern`,
      `    2nd class: sectors A, B and C (coaches 11 and 12)`,
      `    Bicycles: sectors B and C (coach 12)`,
      "",
      `R 1 at Mülenen, platform 1`,
      `  Departs 18:00`,
      "",
      `  |<-----A------|`,
      `   <[: 12 2nd bike !  ][! 11 2nd !]`,
      `    \___________ Bern ____________/`,
      "",
      `  To Bern`,
      `    2nd class: sector A (coach 12)`,
      `    Bicycles: sector A (coach 12)`,
      "",
      `  ! Coach 12: door 2 (from the front) stops beyond the platform.`,
      `  ! Coach 11: doors 1 and 2 (from the front) stop beyond the platform.`,
      "",
      `R 1 at Bern, platform 1`,
      `  Arrives 18:30`,
      "",
      `  |<-----A------|------B------|----C----|`,
      `   <[: 12 2nd bike :  ][: 11 2nd :]`,
      "",
      `  This train ends here. Do not board.`,
    ])
  })
}

test "a bracket goes by the next call at its station, whichever platform that's at" with scenarios {
  day = """
    platform Thun, 2
      |<-----A------|------B------|----C----|
    platform Thun, 1
      |<-----A------|
    train R 2
      <[: 11 2nd :][  : 12 2nd :]
       \\_________ Thun _________/
    journey R 2
      stop Bern, 1
      stop Thun, 1
      stop Spiez, 1
      stop Thun, 2
    """
  with_tool(() => {
    expect on_day(day, "", draw_platforms(["Bern, 1", "Spiez, 1"])) == printed([
      `R 2 at Bern, platform 1`,
      "",
      `  |<-----A------|------B------|----C----|`,
      `   <[: 11 2nd :][  : 12 2nd :]`,
      `    \__ Thun __/`,
      "",
      `  To Thun`,
      `    2nd class: sector A (coach 11)`,
      `  To Spiez`,
      `    2nd class: sectors A and B (coaches 11 and 12)`,
      "",
      `R 2 at Thun, platform 1`,
      "",
      `  |<-----A------|`,
      `   <[: 11 2nd :][  ! 12 2nd !]`,
      `    \_________ Thun _________/`,
      "",
      `  To Spiez`,
      `    2nd class: sector A (coach 11)`,
      "",
      `  ! Coach 12: doors 1 and 2 (from the front) stop beyond the platform.`,
      "",
      `R 2 at Spiez, platform 1`,
      "",
      `  |<-----A------|------B------|----C----|`,
      `   <[: 11 2nd :][  : 12 2nd :]`,
      `    \_________ Thun _________/`,
      "",
      `  To Thun`,
      `    2nd class: sectors A and B (coaches 11 and 12)`,
      "",
      `R 2 at Thun, platform 2`,
      "",
      `  |<-----A------|------B------|----C----|`,
      `   <[: 11 2nd :][  : 12 2nd :]`,
      "",
      `  This train ends here. Do not board.`,
    ])
  })
}

test "a comment that would hide a reversal is refused" with scenarios {
  day = """
    train R 3
      <[: 11 1st :][: 12 2nd :]
       \\________ Spiez _______/
    journey R 3
      stop Olten, 1
      stop Bern, 1
      # The driver changes ends.\r  reverse
      stop Spiez, 1
    """
  with_tool(() => {
    expect on_day(draw_platforms(["Olten, 1", "Bern, 1", "Spiez, 1"]) + day, "-s Spiez", "")
      == refusal(
        1,
        "day.txt:13: more text follows U+000D in this comment, so end it with a line feed",
      )
  })
}

test "so is a file with only CR endings that begins with a comment" with scenarios {
  with_tool(() => {
    write_file("extra", "# Extra trains\rtrain L 5\r  <[Loco]\rjourney L 5\r  stop Brig, 7\r")
    expect run_command("phrases trains extra")
      == refusal(1, "extra:1: more text follows U+000D in this comment, so end it with a line feed")
  })
}
