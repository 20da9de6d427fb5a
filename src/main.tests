// Tests how the command reads its files and ends. The `pub` helpers run the real main on a
// simulated machine, for the tests of other subjects too.
import random
import server/scenarios { CommandResult, run_command, start_command, write_file }
import ./helpers { draw_platforms, phrases, phrases_of, read_timetable }
import ./samples { bern_to_brig, coupling, dividing, loetschberg }

pub fn with_tool(scene: fn()) {
  scenarios.run(
    main,
    autostart: false,
    files: [("phrases", phrases), ("trains", loetschberg)],
    scene,
  )
}

// Prints a day's notices in English.
pub fn on_day(day: Str, options: Str = "", network: Str = bern_to_brig) -> CommandResult {
  write_file("net.txt", network)
  write_file("day.txt", day)
  run_command("phrases net.txt day.txt -l en {options}")
}

pub fn titles(run: CommandResult) -> List<Text> {
  run.stdout.lines().filter(line => not line.is_empty() and line[0] != ' ').map(line => Text(line))
}

pub fn printed(lines: [Str]) -> CommandResult { CommandResult { stdout: "{lines.join("\n")}\n" } }

pub fn refusal(exit_code: u8, message: Str) -> CommandResult {
  CommandResult { exit_code, stderr: "coachstop: {message}\n" }
}

test "every call is printed in every language" with scenarios {
  with_tool(() => {
    all = titles(run_command("phrases trains"))
    expect all.size == 4 * 7
    expect all[6..9]
      == ["R 11 in Zweisimmen, Gleis 4", "RE 1 à Olten, voie 11", "RE 1 à Berne, voie 6"]
    expect run_command("", input: loetschberg + phrases) == run_command("phrases trains")
  })
}

const readme: Str = embed "../README.md"
const first_timetable: Str = embed "../examples/dividing.txt"

test "README.md shows its first timetable and that command's output as they are" with scenarios {
  arguments = "examples/phrases.txt examples/dividing.txt -l en -s Spiez"
  with_tool(() => {
    write_file("examples/phrases.txt", phrases)
    write_file("examples/dividing.txt", first_timetable)
    expect readme.contains("```\n{first_timetable}```")
    expect readme.contains("coachstop {arguments}\n\n```\n{run_command(arguments).stdout}```")
  })
}

test "languages are printed in the order of their files" with scenarios {
  day = """
    platform Bern, 1
      |<----A-----|-B-|
    platform Brig, 1
      |<-----A------|------B------|------C------|
    train R 2
      <[ 11 2nd  :   :]
       \\____ Brig ____/
    journey R 2
      stop Bern, 1 at 9:05
      stop Brig, 1 at 10:05
    """
  with_tool(() => {
    write_file("de.txt", phrases_of("de"))
    write_file("en.txt", phrases_of("en"))
    write_file("day.txt", day)
    expect run_command("de.txt en.txt day.txt -s Bern") == printed([
      `R 2 in Bern, Gleis 1`,
      `  Abfahrt 09:05`,
      "",
      `  |<----A-----|-B-|`,
      `   <[ 11 2nd  :   !]`,
      `    \____ Brig ____/`,
      "",
      `  Nach Brig`,
      `    2. Klasse: Sektor B (Wagen 11)`,
      "",
      `  ! Wagen 11: Tür 2 (von vorne) hält ausserhalb des Perrons.`,
      "",
      `R 2 at Bern, platform 1`,
      `  Departs 09:05`,
      "",
      `  |<----A-----|-B-|`,
      `   <[ 11 2nd  :   !]`,
      `    \____ Brig ____/`,
      "",
      `  To Brig`,
      `    2nd class: sector B (coach 11)`,
      "",
      `  ! Coach 11: door 2 (from the front) stops beyond the platform.`,
    ])
  })
}

test "nothing is printed for input that's missing or faulty" with scenarios {
  with_tool(() => {
    expect run_command("phrases x") == refusal(2, "\"x\": no such file or folder")
    expect run_command("phrases") == refusal(1, "the input has no 'train' section")
    expect run_command("trains") == refusal(1, "the input has no 'language' section")
    write_file("copy", phrases)
    expect run_command("phrases trains copy") == refusal(1, "copy:3: there's already a language de")
    expect run_command("--help").stdout.contains("usage")
  })
}

test "a reader that goes away ends the tool with 141" with scenarios {
  with_tool(() => {
    process = start_command("phrases trains")
    process.close_output()
    expect process.wait_for_exit(1m) == 141
  })
}

// The characters that mean something in a drawing, a journey or a phrase.
const slips = "[]<>|\\/:'.,=\{}_- \n1Aü"

test "a slip of the hand in a timetable without times gives notices or names a line" (
  position: u16,
  key: u8,
  removed: u8,
) {
  try_slip(loetschberg + phrases, position, key, removed)
}

test "a slip of the hand in a timetable with times gives notices or names a line" (
  position: u16,
  key: u8,
  removed: u8,
) {
  try_slip("{each(dividing, coupling)}\n{bern_to_brig}\n{phrases_of("en")}", position, key, removed)
}

fn try_slip(input: Str, position: u16, key: u8, removed: u8) {
  var characters = input.char_list()
  at = Int(position) % characters.size
  characters.remove_range(at, min(at + removed % 3, characters.size))
  characters.insert(at, slips.char_list()[key % slips.char_count()])

  text = characters.map(character => "{character}").join("")
  plan = read_timetable(text) catch mistake {
    expect mistake.message.starts_with("f:")
    return
  }

  for _, language in plan.languages {
    for index in 0..plan.routes.calls.size { expect notice.write(plan, index, language).has('[') }
  }
}

test "a file of journeys that's named twice is refused" with scenarios {
  r5 = """
    train R 5
      <[: 11 1st :][: 12 2nd :][: 13 2nd bike :]
       \\________________ Brig _________________/
    """
  with_tool(() => {
    write_file("trains", draw_platforms(["Bern, 1", "Brig, 1"]) + r5)
    write_file("journeys.txt", "journey R 5\n  stop Bern, 1\n  stop Brig, 1\n")
    expect run_command("phrases trains journeys.txt journeys.txt")
      == refusal(2, "the file journeys.txt is named twice")
  })
}

// Each file has a part of one timetable, and the first three are enough to print it.
const parts: List<(Text, Text)> = [
  ("phrases", phrases),
  ("trains", "platform X, 1\n |<-A-|\ntrain P\n <[1]"),
  ("journey", "journey P\n stop X, 1"),
  ("more", "journey P\n stop X, 1"),
  ("empty", ""),
]

test "files are read just if none is named twice, in any order" (seed: u64) with scenarios {
  var rng = random.new(seed), named = copy parts[..3]
  for _ in 0..rng.below(4) { named.push(parts[rng.below(parts.size)]) }
  rng.shuffle(edit named)

  names = named.map(file => file.0)
  all_in_one = named.map(file => file.1).join("\n")
  repeated = names.filter(name => names.count(other => other == name) > 1)
  with_tool(() => {
    for (name, text) in parts { write_file(name, text) }
    run = run_command(names.join(" "))
    if repeated.is_empty() {
      expect run.exit_code == 0 and run == run_command("", input: all_in_one)
    } else {
      expect repeated.any(name => run == refusal(2, "the file {name} is named twice"))
    }
  })
}
