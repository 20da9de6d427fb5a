// The times that a journey gives its stops, the rules on them, and how a notice shows them.
import random
import server/scenarios { run_command, write_file }
import ./clock
import ./helpers { mistake_of, phrases }
import ./main { on_day, printed, refusal, with_tool }
import ./model { read_world }
import ./model/answers { expected_clashes, expected_facts, with_time }
import ./model/generator { random_world }
import ./model/parser { printed_facts }
import ./notice
import ./samples { coupling, dividing, late_night }
import ./selection { Period }
import ./timetable { Timetable, with_network }

// Times in journeys

fn times_of(text: Str) -> List<Text> {
  with_network(text).routes.calls.map(call => {
    times = call.times else return "{call.name} {call.station()}"
    "{call.name} {call.station()} {clock.for_editor(times.arrives)}-{clock.for_editor(times.leaves)}"
  })
}

test "a stop may end with its time, after any arrow" {
  expect times_of("journey P; stop X, 1 at 9:05; stop Y, 1 <  at  09:06; stop Z, 1> at 47:59")
    == ["P X 09:05-09:05", "P Y 09:06-09:06", "P Z 47:59-47:59"]
}

test "a name with 'at' in it isn't taken for a time" {
  name = each("Inn at Sea, 1", "Inn at Sea,1", "X, 1 at night", "X, 1 at 9:05")
  platform = "platform {name}; |<-A-|"
  station = name.cut(',').0
  expect times_of("{platform}\njourney P; stop {name}") == ["P {station}"]
  expect times_of("{platform}\njourney P; stop {name} at 8:00") == ["P {station} 08:00-08:00"]
}

test "a joined train arrives when its later part did, and so do its portions" {
  journeys = """
    train Q; <[9]
    journey P; stop X, 1 at 9:00; split 1 as R
    journey Q; stop X, 1 at 9:01; join P; split 2 as S
    """
  expect times_of(journeys) == ["R X 09:00-09:00", "P X 09:01-09:01", "S X 09:01-09:01"]
}

test "each portion leaves at its own time, which may be in a later journey" {
  journeys = """
    journey P; stop X, 1 at 9:00; split 3 as Q; leave 9:05; stop Z, 1 at 9:06
    journey Q; leave 9:10; stop Y, 1 < at 9:20; leave 9:20; stop X, 1 at 9:30
    """
  expect times_of(journeys) == [
    "P X 09:00-09:05",
    "Q X 09:00-09:10",
    "P Z 09:06-09:06",
    "Q Y 09:20-09:20",
    "Q X 09:30-09:30",
  ]
}

test "a faulty time is refused" {
  joiner = "\ntrain Q; <[9]\njourney Q; stop X, 1"
  for (steps, message) in [
    ("stop X, 1 at 48:00", "f:2: '48:00' isn't a time: {clock.how_to_write}"),
    ("stop Y, 1 < at 9.05", "f:2: '9.05' isn't a time: {clock.how_to_write}"),
    ("stop X, 1 at 9:00; stop Z, 1", "f:3: this stop needs a time, because the one at f:2 has one"),
    ("stop X, 1{joiner} at 9:00", "f:2: this stop needs a time, because the one at f:6 has one"),
    (
      "stop X, 1 at 9:00; stop Z, 1 at 9:00",
      "f:3: P has to arrive after it leaves its last stop, at 09:00",
    ),
    (
      "stop X, 1 at 24:10; split 1 as Q\njourney Q; stop Z, 1 at 0:20",
      "f:5: Q has to arrive after it leaves its last stop, at 24:10",
    ),
    (
      "stop X, 1 at 9:00{joiner} at 9:00; join P",
      "f:6: Q has to arrive after P, which gets here at 09:00",
    ),
    (
      "stop X, 1 at 9:00{joiner} at 9:30; join P; split 1 as R\njourney R; stop Z, 1 at 9:20",
      "f:10: R has to arrive after it leaves its last stop, at 09:30",
    ),
  ] {
    expect mistake_of(() => with_network("journey P; {steps}")) == message
  }
}

test "a faulty or misplaced leave is refused" {
  misplaced = "f:3: a 'leave' has to come straight before a stop of the same journey"
  first = "stop X, 1 at 9:00"
  next = "stop Z, 1 at 9:30"
  for (steps, message) in [
    ("{first}; leave 9:05", misplaced),
    ("{first}; leave 9:05\njourney P; {next}", misplaced),
    ("{first}; leave 9:05; reverse; {next}", misplaced),
    ("{first}; leave 9:05; leave 9:06; {next}", misplaced),
    ("{first}; leave 9:05; join Q; {next}", misplaced),
    ("{first}; leave soon; {next}", "f:3: 'soon' isn't a time: {clock.how_to_write}"),
    ("leave 8:55; {first}", "f:2: P has to stop before it can leave"),
    ("stop X, 1; leave 9:05; stop Z, 1", "f:3: a 'leave' needs times at the stops"),
    ("{first}; leave 8:59; {next}", "f:3: P can't leave before it arrives, at 09:00"),
    ("{first}; leave 9:30; {next}", "f:4: P has to arrive after it leaves its last stop, at 09:30"),
    (
      "{first}\ntrain Q; <[9]\njourney Q; stop X, 1 at 9:10; join P; leave 9:09; {next}",
      "f:8: P can't leave before it arrives, at 09:10",
    ),
  ] {
    expect mistake_of(() => with_network("journey P; {steps}")) == message
  }
}

test "a train can't join one that isn't there yet" with scenarios {
  with_tool(() => {
    expect on_day(coupling.replace("14:24", "14:19"))
      == refusal(1, "day.txt:13: R 12 has to arrive after RE 2, which gets here at 14:20")
  })
}

// Times on notices

test "each notice has its time, and they come in that order" with scenarios {
  with_tool(() => {
    expect on_day(dividing) == printed([
      `RE 1 at Bern, platform 1`,
      `  Departs 10:02`,
      "",
      `  |<-----A------|------B------|------C------|------D------>|`,
      `   <[: 11 1st :][: 12 2nd :][: 21 2nd bike :]`,
      `    \________ Brig ________/\____ Thun _____/`,
      "",
      `  To Spiez`,
      `    1st class: sector A (coach 11)`,
      `    2nd class: sectors B and C (coaches 12 and 21)`,
      `    Bicycles: sectors B and C (coach 21)`,
      `  To Brig`,
      `    1st class: sector A (coach 11)`,
      `    2nd class: sector B (coach 12)`,
      `    Bicycles: no suitable coach`,
      `  To Thun`,
      `    1st class: no suitable coach`,
      `    2nd class: sectors B and C (coach 21)`,
      `    Bicycles: sectors B and C (coach 21)`,
      "",
      `R 11 at Spiez, platform 3`,
      `  Departs 10:35`,
      "",
      `  |<-----A------|------B------|------C------|------D------>|`,
      `                            [: 21 2nd bike :]>`,
      `                            \____ Thun _____/`,
      "",
      `  To Thun`,
      `    2nd class: sectors B and C (coach 21)`,
      `    Bicycles: sectors B and C (coach 21)`,
      "",
      `RE 1 at Spiez, platform 3`,
      `  Departs 10:38`,
      "",
      `  |<-----A------|------B------|------C------|------D------>|`,
      `   <[: 11 1st :][: 12 2nd :]`,
      `    \________ Brig ________/`,
      "",
      `  To Brig`,
      `    1st class: sector A (coach 11)`,
      `    2nd class: sector B (coach 12)`,
      "",
      `R 11 at Thun, platform 2`,
      `  Arrives 10:45`,
      "",
      `  |<-----A------|------B------|------C------|`,
      `   <[: 21 2nd bike :]`,
      "",
      `  This train ends here. Do not board.`,
      "",
      `RE 1 at Brig, platform 7`,
      `  Arrives 11:40`,
      "",
      `  |<-----A------|------B------|------C------|`,
      `   <[: 11 1st :][: 12 2nd :]`,
      "",
      `  This train ends here. Do not board.`,
    ])
  })
}

test "a notice after midnight comes last, and shows the time on the clock" with scenarios {
  with_tool(() => {
    expect on_day(late_night, "-s Thun") == printed([
      `R 7 at Thun, platform 2`,
      `  Departs 09:05`,
      "",
      `  |<-----A------|------B------|------C------|`,
      `   <[: 71 2nd :]`,
      `    \__ Bern __/`,
      "",
      `  To Bern`,
      `    2nd class: sector A (coach 71)`,
      "",
      `R 9 at Thun, platform 2`,
      `  Arrives 23:44`,
      "",
      `  |<-----A------|------B------|------C------|`,
      `   <[: 91 2nd :]`,
      "",
      `  This train ends here. Do not board.`,
      "",
      `R 5 at Thun, platform 2`,
      `  Departs 23:50`,
      "",
      `  |<-----A------|------B------|------C------|`,
      `   <[: 51 2nd :]`,
      `    \__ Brig __/`,
      "",
      `  To Brig`,
      `    2nd class: sector A (coach 51)`,
      "",
      `R 3 at Thun, platform 2`,
      `  Departs 00:10`,
      "",
      `  |<-----A------|------B------|------C------|`,
      `   <[: 31 2nd :]`,
      `    \__ Brig __/`,
      "",
      `  To Brig`,
      `    2nd class: sector A (coach 31)`,
    ])
  })
}

const back_to_back = """
  train S 1
    <[: 11 2nd :]
     \\__ Thun __/
  train S 2
    <[: 21 2nd :]
     \\__ Brig __/
  journey S 2
    stop Bern, 1 > at 6:05
    leave 6:10
    stop Brig, 7 at 7:15
  journey S 1
    stop Bern, 1 < at 6:00
    leave 6:10
    stop Thun, 2 at 6:30
  """

test "notices with the same time keep the order of the journeys" with scenarios {
  with_tool(() => {
    expect on_day(back_to_back, "--until 6:30") == printed([
      `S 2 at Bern, platform 1`,
      `  Departs 06:10`,
      "",
      `  |<-----A------|------B------|------C------|------D------>|`,
      `                                              [: 21 2nd :]>`,
      `                                              \__ Brig __/`,
      "",
      `  To Brig`,
      `    2nd class: sector D (coach 21)`,
      "",
      `S 1 at Bern, platform 1`,
      `  Departs 06:10`,
      "",
      `  |<-----A------|------B------|------C------|------D------>|`,
      `   <[: 11 2nd :]`,
      `    \__ Thun __/`,
      "",
      `  To Thun`,
      `    2nd class: sector A (coach 11)`,
      "",
      `S 1 at Thun, platform 2`,
      `  Arrives 06:30`,
      "",
      `  |<-----A------|------B------|------C------|`,
      `   <[: 11 2nd :]`,
      "",
      `  This train ends here. Do not board.`,
    ])
  })
}

test "every language needs the phrases for times, but only if there are times" with scenarios {
  with_tool(() => {
    run = on_day(dividing, "-l de -l fr -l it -s Bern")
    expect run.stdout.lines()
        .filter(line => line.has(':') and line.ends_with("02"))
        .map(line => Text(line))
      == ["  Departs 10:02", "  Abfahrt 10:02", "  Départ 10:02", "  Partenza 10:02"]

    without_times = run_command("phrases trains")
    write_file(
      "phrases",
      phrases.replace(`departs = Abfahrt`, "#").replace(`arrives = Ankunft`, "#"),
    )
    expect on_day(dividing) == refusal(1, "phrases:3: these phrases are missing: departs, arrives")
    expect run_command("phrases trains") == without_times
  })
}

// The first timetable from this seed on that has no clash.
fn sound_seed(seed: u64) -> u64 {
  var next = seed
  while not expected_clashes(random_world(next, has_times: true)).is_empty() { next +%= 1 }
  next
}

fn notices(plan: Timetable, period: Period = Period {}) -> List<Text> {
  chosen = selection.select(plan, [], [], [], period) catch _ { return [] }
  chosen.calls.map(index => notice.write(plan, index, chosen.languages[0]))
}

test "times add a line to each notice, sort them and choose a period, and change nothing else" (
  first: u64,
) {
  seed = sound_seed(first)
  world = random_world(seed, has_times: true)
  untimed = random_world(seed)

  // Each notice without times, in its order, with the place in the log that it shows.
  var facts = List.filled_by(world.log.size, index => expected_facts(world, index))
  var expected = List<(Int, Text)>()
  for printed in notices(read_world(untimed)) {
    wanted = printed_facts(printed)
    from = facts.find(wanted) else panic("the model has every notice")
    facts[from] = []
    expected.push((world.log[from].time, with_time(world, printed, from)))
  }

  expected.sort_by(((time, _)) => time)
  plan = read_world(world)
  expect notices(plan) == expected.map(((_, text)) => text)

  var rng = random.new(first)
  from = expected[rng.below(expected.size)].0 + rng.below(2)
  until = expected[rng.below(expected.size)].0 - rng.below(2)
  expect notices(plan, Period { from, until })
    == expected.filter(((time, _)) => from <= time <= until).map(((_, text)) => text)
}
