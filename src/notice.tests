import ./helpers { phrases, small_world }
import ./source

fn in_english(index: Size, journeys: Str) -> List<Text> {
  plan = timetable.read(source.sections("f", phrases + small_world(journeys)))
  english = plan.languages.get("en") else panic("the sample phrases have English")
  write(plan, index, english).lines().map(line => Text(line))
}

test "a notice has a diagram, advice, and a warning for each door beyond the platform" {
  expect in_english(0, "stop Short; stop Z; stop W") == [
    `P at Short, platform 1`,
    "",
    `  |<----A------|--B--|`,
    `   <[: 1 1st   :][: 2 2nd   !][!3 2nd bike!]`,
    `    \__________ Z ___________/\____ W _____/`,
    "",
    `  To Z`,
    `    1st class: sectors A and B (coach 1)`,
    `    2nd class: sector B (coach 2)`,
    `    Bicycles: no suitable coach`,
    `  To W`,
    `    1st class: no suitable coach`,
    `    2nd class: no suitable coach`,
    `    Bicycles: no suitable coach`,
    "",
    `  ! Coach 2: door 2 (from the front) stops beyond the platform.`,
    `  ! Coach 3: doors 1 and 2 (from the front) stop beyond the platform.`,
  ]
}

test "doors are reported on closed coaches, and at the end of the line" {
  journeys = "stop X; stop Z; stop Short; stop W; stop Short"
  warning = "  ! Coach 2: door 2 (from the front) stops beyond the platform."
  expect in_english(2, journeys).has("  Do not board coaches 1 and 2.")
  expect in_english(4, journeys).has("  This train ends here. Do not board.")
  expect in_english(each(2, 4), journeys).has(warning)
}

test "an abbreviation is printed only where the name doesn't fit" {
  lines = in_english(
    3,
    [
      `stop Short; stop Z; stop W / abbreviation IO = Interlaken Ost`,
      `platform Interlaken Ost, 1; |<--------A---------|`,
      `train Q; <[:1 1st][:2 2nd][: 3 2nd bike    :]` + `;  \_ IO _/\_ Y __/\______ IO _______/`,
      `journey Q; stop X; stop Y; stop Interlaken Ost, 1`,
    ].join(" / "),
  )
  expect lines[4] == `    \_ IO _/\_ Y __/\ Interlaken Ost _/`
}

// A notice in French, which has this name for Z. The bracket has room for seven columns.
fn with_z_as(name: Str, abbreviated: Str = "X") -> List<Text> {
  journeys = [
    "stop X; stop Z; stop W / abbreviation Ab = {abbreviated}",
    `train Q; <[: 1 1st]; \_ Z _/ / journey Q; stop X; stop Z`,
  ]
  translated = phrases.replace("station Thun = Thoune", "station Z = {name}")
  plan = timetable.read(source.sections("f", translated + small_world(journeys.join(" / "))))
  french = plan.languages.get("fr") else panic("the sample phrases have French")
  write(plan, 3, french).lines().map(line => Text(line.trim()))
}

test "a bracket has the same translation as the advice, and is as long as its coach" {
  for (name, bracket) in [
    ("Zoé", `\_ Zoé _/`),
    ("Zürch", `\ Zürch /`),
    ("Zénithé", `\Zénithé/`),
    ("Zofingue", `\Zofing…/`),
    ("苏黎", `\ 苏黎 _/`),
  ] {
    expect with_z_as(name)[4..7] == [bracket, "", "Pour {name}"]
  }
}

test "a name that just fits its bracket isn't abbreviated" {
  expect with_z_as("Zénithé", abbreviated: "Z")[4] == `\Zénithé/`
  expect with_z_as("Zofingue", abbreviated: "Z")[4] == `\_ Ab __/`
}

test "of a station's abbreviations, a bracket shows the first that fits" {
  lines = in_english(
    3,
    [
      `stop X; stop Z; stop W / platform Interlaken Ost, 1; |<--------A---------|`,
      `abbreviation Interl. Ost = Interlaken Ost / abbreviation IO = Interlaken Ost`,
      `train Q; <[:1 1st][:2 2nd][: 3 2nd   :]` + `;  \_ IO _/\_ Y __/\___ IO ____/`,
      `journey Q; stop X; stop Y; stop Interlaken Ost, 1`,
    ].join(" / "),
  )
  expect lines[4] == `    \_ IO _/\_ Y __/\Interl. Ost/`
}
