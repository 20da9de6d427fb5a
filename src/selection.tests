// Which notices the options choose, and when they're refused.
import random { Rng }
import server/scenarios { run_command }
import ./helpers { draw_platforms }
import ./main { on_day, printed, refusal, titles, with_tool }
import ./model { read_world }
import ./model/answers { is_chosen }
import ./model/generator { random_world }
import ./model/parser { printed_facts }
import ./model/world { stations }
import ./notice
import ./samples { coupling, dividing, joining, late_night, loco_left_behind, three_stations }

test "options choose the languages, the station and the train" with scenarios {
  with_tool(() => {
    expect titles(run_command("phrases trains -l en -s Spiez"))
      == ["RE 1 at Spiez, platform 3", "R 11 at Spiez, platform 3"]
    expect titles(run_command("phrases trains -l it -l de -s Spiez -t 'R 11'"))
      == ["R 11 a Spiez, binario 3", "R 11 in Spiez, Gleis 3"]
    expect titles(run_command("phrases trains -l en -s Mu\u{308}lenen"))
      == ["RE 1 at Mülenen, platform 1"]
  })
}

test "a -l, -s or -t that matches nothing is refused" with scenarios {
  with_tool(() => {
    expect run_command("phrases trains -l rm")
      == refusal(2, "there's no language rm, only de, fr, it, en")
    expect run_command("phrases trains -s Chur") == refusal(2, "no train stops at Chur")
    expect run_command("phrases trains -t S1") == refusal(2, "no train S1 stops anywhere")
    expect run_command("phrases trains -t 'R 11' -s Brig")
      == refusal(2, "no train R 11 stops at Brig")
  })
}

// -t, where trains divide and join

const short_at_spiez = """
  platform Spiez, 1
    |<-----A------|---B--|
  train RE 1
    <[: 11 2nd :][: 21 2nd :]
     \\__ Brig __/\\Zweisimmen/
  journey RE 1
    stop Bern, 1
    stop Spiez, 1
    split 21 as R 11
    stop Brig, 1
  journey R 11
    stop Zweisimmen, 1
  """

test "-t chooses the notices of the portions that are split from its train" with scenarios {
  platforms = draw_platforms(["Bern, 1", "Brig, 1", "Zweisimmen, 1"])
  with_tool(() => {
    expect on_day(short_at_spiez, "-t 'RE 1'", platforms) == printed([
      `RE 1 at Bern, platform 1`,
      "",
      `  |<-----A------|------B------|----C----|`,
      `   <[: 11 2nd :][: 21 2nd :]`,
      `    \__ Brig __/\Zweisimmen/`,
      "",
      `  To Spiez`,
      `    2nd class: sectors A and B (coaches 11 and 21)`,
      `  To Brig`,
      `    2nd class: sector A (coach 11)`,
      `  To Zweisimmen`,
      `    2nd class: sector B (coach 21)`,
      "",
      `RE 1 at Spiez, platform 1`,
      "",
      `  |<-----A------|---B--|`,
      `   <[: 11 2nd :]`,
      `    \__ Brig __/`,
      "",
      `  To Brig`,
      `    2nd class: sector A (coach 11)`,
      "",
      `R 11 at Spiez, platform 1`,
      "",
      `  |<-----A------|---B--|`,
      `               <[: 21 2nd !]`,
      `                \Zweisimmen/`,
      "",
      `  To Zweisimmen`,
      `    2nd class: sector B (coach 21)`,
      "",
      `  ! Coach 21: door 2 (from the front) stops beyond the platform.`,
      "",
      `RE 1 at Brig, platform 1`,
      "",
      `  |<-----A------|------B------|----C----|`,
      `   <[: 11 2nd :]`,
      "",
      `  This train ends here. Do not board.`,
    ])
    expect on_day(short_at_spiez, "-t 'RE 1' -s Zweisimmen", platforms)
      == refusal(2, "no train RE 1 stops at Zweisimmen")
  })
}

test "-t finds a train at the stop where it joins another" with scenarios {
  with_tool(() => {
    expect on_day(joining, "-t 'R 12' -s Spiez", network: "") == printed([
      `RE 2 at Spiez, platform 2`,
      "",
      `  |-<---A------|------B------|------C------|------D---->-|`,
      `    <[Loco][: 11 1st :][: 12 2nd bike :][: 21 2nd :]`,
      `           \________________ Bern _________________/`,
      "",
      `  To Bern`,
      `    1st class: sectors A and B (coach 11)`,
      `    2nd class: sectors B, C and D (coaches 12 and 21)`,
      `    Bicycles: sectors B and C (coach 12)`,
    ])
  })
}

test "-t finds a standing train that's renamed in the portion with its vehicles" with scenarios {
  regrouped = joining.replace("join RE 2", "join RE 2 as IC 9\n  split 21 as S 1")
    + "journey S 1\n  stop Bern, 8"
  with_tool(() => {
    expect on_day(regrouped, "-t 'RE 2'", network: "") == printed([
      `RE 2 at Brig, platform 7`,
      "",
      `  |-<---A------|------B------|------C------|`,
      `    <[Loco][: 11 1st :][: 12 2nd bike :]`,
      `           \__________ Bern ___________/`,
      "",
      `  To Spiez and Bern`,
      `    1st class: sectors A and B (coach 11)`,
      `    2nd class: sectors B and C (coach 12)`,
      `    Bicycles: sectors B and C (coach 12)`,
      "",
      `IC 9 at Spiez, platform 2`,
      "",
      `  |-<---A------|------B------|------C------|------D---->-|`,
      `    <[Loco][: 11 1st :][: 12 2nd bike :]`,
      `           \__________ Bern ___________/`,
      "",
      `  To Bern`,
      `    1st class: sectors A and B (coach 11)`,
      `    2nd class: sectors B and C (coach 12)`,
      `    Bicycles: sectors B and C (coach 12)`,
    ])
  })
}

test "-t doesn't find a train by another Loco from the same drawing" with scenarios {
  day = """
    train L 1
      <[Loco][Loco]
    journey L 1
      stop Bern, 1 <
      split Loco > as L 2
      stop Spiez, 3 <
    journey L 2
      stop Spiez, 3 <
      join L 1 as L 3
      split Loco > as L 4
    """
  with_tool(() => {
    for (train, shown) in [("L 1", "L 3"), ("L 2", "L 4")] {
      expect titles(on_day(day, "-s Spiez -t '{train}'")) == ["{shown} at Spiez, platform 3"]
    }
  })
}

test "-t follows a train's vehicles through more joins and splits at one stop" with scenarios {
  regrouped = joining.replace("  stop Bern, 8", "") + """
    train S 3
      <[Van]
    journey S 3
      stop Spiez, 2 <
      join RE 2 as IC 9
      split Loco as L
      split Van 21 as S 1
      stop Bern, 8
      stop Spiez, 2 <
    journey S 1
      stop Bern, 8
    """
  with_tool(() => {
    for (train, shown) in [("R 12", "S 1"), ("S 3", "S 1"), ("RE 2", "IC 9, S 1, L")] {
      names = titles(on_day(regrouped, "-s Spiez -t '{train}'", network: ""))
        .map(title => title.replace(" at Spiez, platform 2", ""))
      expect names.join(", ") == shown
    }
  })
}

test "-t finds a stop after a join only under the new name, but doesn't deny it" with scenarios {
  with_tool(() => {
    expect on_day(joining, "-t 'RE 2' -s Bern", network: "").stdout.starts_with("RE 2 at Bern")
    expect on_day(joining, "-t 'R 12' -s Bern", network: "") == refusal(
      2,
      "no train R 12 stops at Bern under that name, which it loses in a join at Spiez",
    )
  })
}

const midnight_join = """
  train RE 2
    <[: 11 2nd :]
     \\__ Bern __/
  train R 12
    <[: 21 2nd :]
     \\__ Bern __/
  journey RE 2
    stop Thun, 1 at 23:50
  journey R 12
    stop Brig, 1 at 23:00
    stop Thun, 1 at 23:55
    join RE 2
    stop Bern, 1 at 24:10
  """

test "-t names the join that took its train's name, in a timetable with times too" with scenarios {
  with_tool(() => {
    expect on_day(midnight_join, "-t 'R 12' -s Bern", three_stations)
      == refusal(2, "no train R 12 stops at Bern under that name, which it loses in a join at Thun")
  })
}

test "-t chooses a train's own notices, and those where it divides or loses its name" (seed: u64) {
  world = random_world(seed)
  plan = read_world(world)
  for name in Set.of((world.log + world.renamed).map(unit => unit.name)) {
    chosen = select(plan, [], [], [name]).calls
    expect chosen.is_sorted()

    found = chosen.map(index => plan.routes.calls[index]).map(call => {
      (call.name, "{call.platform.name}", call.train.coaches.map(coach => coach.id.number).sorted())
    })

    expected = world.log.filter(unit => is_chosen(world, unit, name)).map(unit => {
      (unit.name, unit.platform.name(), world.names(unit.coaches()))
    })

    expect found.sorted() == expected.sorted()
  }
}

test "-t reports every door that's beyond a platform as its train arrives" (seed: u64) {
  world = random_world(seed)
  plan = read_world(world)
  for name in Set.of(world.hazards.map(hazard => hazard.train)) {
    chosen = select(plan, [], [], [name])
    printed =
      chosen.calls.map(index => printed_facts(notice.write(plan, index, chosen.languages[0])))
    for hazard in world.hazards.filter(hazard => hazard.train == name) {
      place = " {stations[hazard.platform.station]} {hazard.platform.number}"
      expect printed.any(facts => {
        facts.any(fact => fact.starts_with("title ") and fact.ends_with(place))
          and facts.has("! at {hazard.column}")
          and facts.any(fact => fact.starts_with("beyond {world.cars[hazard.coach].number} "))
      })
    }
  }
}

test "-t denies no stop that's written in its train's journey" (seed: u64) {
  world = random_world(seed)
  plan = read_world(world)
  for journey in source.sections("f", world.journeys) {
    train = journey.head.keyword_and_rest().1
    var has_joined = false
    for line in journey.body {
      (keyword, rest) = line.keyword_and_rest()
      if keyword == "join" { has_joined = true }
      if keyword != "stop" { continue }

      _ = select(plan, [], [Text(rest.cut(',').0)], [Text(train)]) catch refusal {
        expect has_joined and refusal.message.contains(" under that name")
      }
    }
  }
}

// Several -s and -t

test "-s and -t can be repeated" with scenarios {
  options = "-s Zweisimmen -s Spiez -t 'R 11' -t 'RE 1'"
  with_tool(() => {
    expect on_day(short_at_spiez, options, draw_platforms(["Bern, 1", "Brig, 1", "Zweisimmen, 1"]))
      == printed([
        `RE 1 at Spiez, platform 1`,
        "",
        `  |<-----A------|---B--|`,
        `   <[: 11 2nd :]`,
        `    \__ Brig __/`,
        "",
        `  To Brig`,
        `    2nd class: sector A (coach 11)`,
        "",
        `R 11 at Spiez, platform 1`,
        "",
        `  |<-----A------|---B--|`,
        `               <[: 21 2nd !]`,
        `                \Zweisimmen/`,
        "",
        `  To Zweisimmen`,
        `    2nd class: sector B (coach 21)`,
        "",
        `  ! Coach 21: door 2 (from the front) stops beyond the platform.`,
        "",
        `R 11 at Zweisimmen, platform 1`,
        "",
        `  |<-----A------|------B------|----C----|`,
        `   <[: 21 2nd :]`,
        "",
        `  This train ends here. Do not board.`,
      ])
    expect titles(run_command("phrases trains -l en -s Bern -s Spiez"))
      == ["RE 1 at Bern, platform 6", "RE 1 at Spiez, platform 3", "R 11 at Spiez, platform 3"]
  })
}

test "of several -s and -t, any one that has no notice is refused" with scenarios {
  with_tool(() => {
    for (options, message) in [
      ("-s Chur -s Bern", "no train stops at Chur"),
      ("-t S1 -t 'RE 1' -t S2", "no train S1 or S2 stops anywhere"),
      ("-t 'R 11' -t 'RE 1' -s Bern -s Brig", "no train R 11 stops at Bern or Brig"),
      ("-s Chur -s Spiez -t 'RE 1' -t 'R 11'", "no train RE 1 or R 11 stops at Chur"),
    ] {
      expect run_command("phrases trains {options}") == refusal(2, message)
    }

    expect on_day(joining, "-t 'R 12' -t 'RE 2' -s Bern", network: "") == refusal(
      2,
      "no train R 12 stops at Bern under that name, which it loses in a join at Spiez",
    )
    expect on_day(joining, "-t S1 -t 'R 12' -s Bern", network: "") == refusal(
      2,
      "no train S1 or R 12 stops at Bern under that name, which R 12 loses in a join at Spiez",
    )
  })
}

test "a -t is refused if its portion is only split off after the chosen station" with scenarios {
  with_tool(() => {
    expect on_day(loco_left_behind, "-s Bern -t 'IC 1' -t 'L 1'", three_stations)
      == refusal(2, "no train L 1 stops at Bern")
  })
}

// These trains divide, join and run past midnight, and aren't written in the order of their times.
const busy_day: Text = [late_night, coupling, dividing].join("\n")

// Each train's name begins with R, and so does each notice.
fn notices_on_busy_day(options: Str) -> List<Text> {
  output = on_day(busy_day, options).stdout
  if output.is_empty() { return [] }
  output.split_text("\nR").map(notice => Text(notice.trim_prefix("R")))
}

// Leaving an option out is like giving it once, with a name that every notice has.
fn random_options(edit rng: Rng, option: Str, names: [Str]) -> List<Text> {
  given = List.filled_by(rng.below(4), _ => "{option} '{names[rng.below(names.size)]}'")
  if given.is_empty() { [""] } else { given }
}

test "several -s and -t choose what any pair of them does, if each has a notice" (seed: u64)
    with scenarios {
  var rng = random.new(seed)
  by_station = random_options(edit rng, "-s", ["Bern", "Spiez", "Thun", "Brig", "Chur"])
  by_train = random_options(edit rng, "-t", ["RE 1", "R 11", "RE 2", "R 12", "R 3", "R 7", "S 9"])
  period = ["", "", "--from 10:36", "--until 14:10"][rng.below(4)]
  var given = by_station + by_train
  rng.shuffle(edit given)

  with_tool(() => {
    var chosen = Set<Text>(), lacking = copy given
    for station in by_station {
      for train in by_train {
        found = notices_on_busy_day("{station} {train}")
        chosen.extend(found)
        if not found.is_empty() {
          lacking.retain(option => option != station and option != train)
        }
      }
    }

    options = "{given.join(" ")} {period}"
    if lacking.is_empty() {
      expect notices_on_busy_day(options)
        == notices_on_busy_day(period).filter(notice => chosen.has(notice))
    } else {
      run = on_day(busy_day, options)
      expect (run.exit_code, run.stdout) == (2, "")
      for option in lacking {
        expect run.stderr.contains(option.split('\'').get(1) else "no train")
      }
    }
  })
}

// --from and --until

test "a period includes its ends, and the advice goes on past it" with scenarios {
  with_tool(() => {
    expect on_day(coupling, "--from 14:10 --until 14:24") == printed([
      `R 12 at Thun, platform 2`,
      `  Departs 14:10`,
      "",
      `  |<-----A------|------B------|------C------|`,
      `   <[: 21 2nd :]`,
      `    \__ Bern __/`,
      "",
      `  To Spiez and Bern`,
      `    2nd class: sector A (coach 21)`,
      "",
      `RE 2 at Spiez, platform 3`,
      `  Departs 14:24`,
      "",
      `  |<-----A------|------B------|------C------|------D------>|`,
      `   <[: 11 2nd :][: 21 2nd :]`,
      `    \________ Bern ________/`,
      "",
      `  To Bern`,
      `    2nd class: sectors A and B (coaches 11 and 21)`,
    ])
  })
}

fn times_on(day: Str, options: Str) -> Text {
  lines = on_day(day, options).stdout.lines()
  lines
    .filter(line => line.starts_with("  Departs") or line.starts_with("  Arrives"))
    .map(line => line.last_bytes(5))
    .join(" ")
}

test "a period goes by the time on a notice, and works with the other options" with scenarios {
  with_tool(() => {
    expect times_on(late_night, "--from 24:00") == "00:10 00:45 01:05"
    expect times_on(late_night, "--until 23:49 -s Thun") == "09:05 23:44"
    expect times_on(late_night, "--from 23:46 -t 'R 5'") == "23:50 00:45"
    expect times_on(coupling, "--from 14:11 -t 'R 12'") == "14:24"
    expect times_on(dividing, "-l en --from 10:33 --until 10:38") == "10:35 10:38 10:35 10:38"
  })
}

test "a period that can't be used is refused, with the reason" with scenarios {
  with_tool(() => {
    expect on_day(dividing, "--from 9")
      == refusal(2, "--from '9' isn't a time: {clock.how_to_write}")
    expect on_day(dividing, "--until 48:00")
      == refusal(2, "--until '48:00' isn't a time: {clock.how_to_write}")
    expect run_command("phrases trains {each("--from 0:00", "--until 47:59")}")
      == refusal(2, "--from and --until need times, and the input has none")
    expect on_day(late_night, "--until 0:30")
      == refusal(2, "the period until 00:30 leaves no notice")
    expect on_day(dividing, "--from 11:00 --until 10:00")
      == refusal(2, "the period from 11:00 until 10:00 leaves no notice")
    expect on_day(dividing, "-t 'RE 1' -s Bern --from 10:03")
      == refusal(2, "the period from 10:03 leaves no notice")
    expect on_day(dividing, "-s Chur --from 10:03") == refusal(2, "no train stops at Chur")
  })
}

test "a period doesn't wrap around midnight" with scenarios {
  with_tool(() => {
    expect on_day(midnight_join, "--until 0:30", three_stations)
      == refusal(2, "the period until 00:30 leaves no notice")
  })
}
