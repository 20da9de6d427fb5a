// These tests run the real main on a simulated machine.
import server/scenarios { CommandResult, run_command, start_command }
import ./helpers { phrases }

const loetschberg: Str = embed "../examples/loetschberg.txt"

fn with_tool(scene: fn()) {
  scenarios.run(
    main,
    autostart: false,
    files: [("phrases", phrases), ("trains", loetschberg)],
    scene,
  )
}

fn titles(arguments: Str) -> List<Text> {
  output = run_command(arguments).stdout
  output.lines().filter(line => not line.is_empty() and line[0] != ' ').map(line => Text(line))
}

fn refusal(exit_code: u8, message: Str) -> CommandResult {
  CommandResult { exit_code, stderr: "coachstop: {message}\n" }
}

test "every call is printed in every language" with scenarios {
  with_tool(() => {
    printed = titles("phrases trains")
    expect printed.size == 4 * 7
    expect printed[6..9]
      == ["R 11 in Zweisimmen, Gleis 4", "RE 1 à Olten, voie 11", "RE 1 à Berne, voie 6"]
    expect run_command("", input: loetschberg + phrases) == run_command("phrases trains")
  })
}

test "options choose the languages, the station and the train" with scenarios {
  with_tool(() => {
    expect titles("phrases trains -l en -s Spiez")
      == ["RE 1 at Spiez, platform 3", "R 11 at Spiez, platform 3"]
    expect titles("phrases trains -l it -l de -s Spiez -t 'R 11'")
      == ["R 11 a Spiez, binario 3", "R 11 in Spiez, Gleis 3"]
    expect titles("phrases trains -l en -s Mu\u{308}lenen") == ["RE 1 at Mülenen, platform 1"]
  })
}

test "an option that matches nothing is refused" with scenarios {
  with_tool(() => {
    expect run_command("phrases trains -l rm")
      == refusal(2, "there's no language rm, only de, fr, it, en")
    expect run_command("phrases trains -s Chur") == refusal(2, "no train stops at Chur")
    expect run_command("phrases trains -t S1") == refusal(2, "no train S1 stops anywhere")
    expect run_command("phrases trains -t 'R 11' -s Brig")
      == refusal(2, "no train R 11 stops at Brig")
  })
}

test "nothing is printed for input that's missing or faulty" with scenarios {
  with_tool(() => {
    expect run_command("phrases x") == refusal(2, "\"x\": no such file or folder")
    expect run_command("phrases") == refusal(1, "the input has no 'train' section")
    expect run_command("trains") == refusal(1, "the input has no 'language' section")
    expect run_command("phrases trains phrases")
      == refusal(1, "phrases:3: there's already a language de")
    expect run_command("--help").stdout.contains("usage")
  })
}

test "a reader that goes away ends the tool with 141" with scenarios {
  with_tool(() => {
    process = start_command("phrases trains")
    process.close_output()
    expect process.wait_for_exit(1m) == 141
  })
}

// The characters that mean something in a drawing, a journey or a phrase.
const slips = "[]<>|\\/:'.,=\{}_- \n1Aü"

test "a slip of the hand gives notices or names a line" (position: u16, key: u8, removed: u8) {
  var characters = (loetschberg + phrases).char_list()
  at = Int(position) % characters.size
  characters.remove_range(at, min(at + removed % 3, characters.size))
  characters.insert(at, slips.char_list()[key % slips.char_count()])

  text = characters.map(character => "{character}").join("")
  plan = timetable.read(source.sections("f", text)) catch mistake {
    expect mistake.message.starts_with("f:")
    return
  }

  for _, language in plan.languages {
    for index in 0..plan.routes.calls.size { expect notice.write(plan, index, language).has('[') }
  }
}
