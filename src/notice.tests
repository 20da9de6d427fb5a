import ./helpers { phrases, read_timetable, small_world }

// The lines of one notice in the small world.
fn notice_at(
  index: Size,
  journeys: Str,
  in_language: Str = "en",
  wording: Str = phrases,
) -> List<Text> {
  plan = read_timetable(wording + small_world(journeys))
  chosen = plan.languages.get(in_language) else panic("the sample phrases have that language")
  write(plan, index, chosen).lines().map(line => Text(line))
}

test "a notice has a diagram, advice, and a warning for each door beyond the platform" {
  expect notice_at(0, "stop Short; stop Z; stop W") == [
    `P at Short, platform 1`,
    "",
    `  |<----A------|--B--|`,
    `   <[: 1 1st   :][: 2 2nd   !][!3 2nd bike!]`,
    `    \__________ Z ___________/\____ W _____/`,
    "",
    `  To Z`,
    `    1st class: sectors A and B (coach 1)`,
    `    2nd class: sector B (coach 2)`,
    `    Bicycles: no suitable coach`,
    `  To W`,
    `    1st class: no suitable coach`,
    `    2nd class: no suitable coach`,
    `    Bicycles: no suitable coach`,
    "",
    `  ! Coach 2: door 2 (from the front) stops beyond the platform.`,
    `  ! Coach 3: doors 1 and 2 (from the front) stop beyond the platform.`,
  ]
}

test "doors are reported on closed coaches, and at the end of the line" {
  journeys = "stop X; stop Z; stop Short; stop W; stop Short"
  warning = "  ! Coach 2: door 2 (from the front) stops beyond the platform."
  expect notice_at(2, journeys).has("  Do not board coaches 1 and 2.")
  expect notice_at(4, journeys).has("  This train ends here. Do not board.")
  expect notice_at(each(2, 4), journeys).has(warning)
}

test "an abbreviation is printed only where the name doesn't fit" {
  lines = notice_at(
    3,
    [
      `stop Short; stop Z; stop W / abbreviation IO = Interlaken Ost`,
      `platform Interlaken Ost, 1; |<--------A---------|`,
      `train Q; <[:1 1st][:2 2nd][: 3 2nd bike    :]` + `;  \_ IO _/\_ Y __/\______ IO _______/`,
      `journey Q; stop X; stop Y; stop Interlaken Ost, 1`,
    ].join(" / "),
  )
  expect lines[4] == `    \_ IO _/\_ Y __/\ Interlaken Ost _/`
}

// A notice in French, which has this name for Z. The bracket has room for seven columns.
fn with_z_as(name: Str, abbreviated: Str = "X") -> List<Text> {
  journeys = [
    "stop X; stop Z; stop W / abbreviation Ab = {abbreviated}",
    `train Q; <[: 1 1st]; \_ Z _/ / journey Q; stop X; stop Z`,
  ]
  translated = phrases.replace("station Thun = Thoune", "station Z = {name}")
  notice_at(3, journeys.join(" / "), "fr", translated).map(line => Text(line.trim()))
}

test "a bracket has the same translation as the advice, and is as long as its coach" {
  for (name, bracket) in [
    ("Zoé", `\_ Zoé _/`),
    ("Zürch", `\ Zürch /`),
    ("Zénithé", `\Zénithé/`),
    ("Zofingue", `\Zofing…/`),
    ("苏黎", `\ 苏黎 _/`),
  ] {
    expect with_z_as(name)[4..7] == [bracket, "", "Pour {name}"]
  }
}

test "a name that just fits its bracket isn't abbreviated" {
  expect with_z_as("Zénithé", abbreviated: "Z")[4] == `\Zénithé/`
  expect with_z_as("Zofingue", abbreviated: "Z")[4] == `\_ Ab __/`
}

test "of a station's abbreviations, a bracket shows the first that fits" {
  lines = notice_at(
    3,
    [
      `stop X; stop Z; stop W / platform Interlaken Ost, 1; |<--------A---------|`,
      `abbreviation Interl. Ost = Interlaken Ost / abbreviation IO = Interlaken Ost`,
      `train Q; <[:1 1st][:2 2nd][: 3 2nd   :]` + `;  \_ IO _/\_ Y __/\___ IO ____/`,
      `journey Q; stop X; stop Y; stop Interlaken Ost, 1`,
    ].join(" / "),
  )
  expect lines[4] == `    \_ IO _/\_ Y __/\Interl. Ost/`
}
