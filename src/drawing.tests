import ./helpers { mistake_of, section_of }

fn drawn(row: Str, brackets: Str = "") -> Train {
  read("RE 1", section_of("train\n  {row}\n  {brackets}"), Map.of_pairs([("IO", "Interlaken Ost")]))
}

test "a coach has its number, marks and doors" {
  train = drawn(`[' 11 1st  2nd:bike.]>`, `\_______ Brig ______/`)
  expect train.heading == :right
  expect train.coaches == [
    Coach {
      id: CoachId { drawn_in: "RE 1", drawn_at: 0, number: "11" },
      length: 21,
      doors: [
        Door { offset: 1, side: :upper },
        Door { offset: 14, side: :both },
        Door { offset: 19, side: :lower },
      ],
      offers: [:first, :second, :bike],
      destination: "Brig",
      lettering: [
        Lettering { offset: 3, text: "11 1st  2nd" },
        Lettering { offset: 15, text: "bike" },
      ],
    },
  ]
}

test "brackets are lined up by columns, whatever is in their names" {
  train = drawn(
    `<[Loco][: 1 1st :][: 2 2nd :][: 3 2nd :][: 4 2nd :]`,
    ` \_____ Zürich __/\___ Biel/Bienne ____/   \Sion/`,
  )
  expect train.coaches.map(coach => coach.destination else "-").join(" ")
    == "- Zürich Biel/Bienne Biel/Bienne Sion"
}

test "a no-break space before the brackets is one column" {
  train =
    drawn(`<[: 1 2nd :][: 2 2nd :][: 3 2nd :]`, "\u{a0}" + `\___ Y ___/          \___ Z ____/`)
  expect train.coaches.map(coach => coach.destination else "-").join(" ") == "Y Z Z"
}

test "a no-break space in a coach is refused, and its column is named" {
  expect mistake_of(() => drawn("[: 1 2nd :\u{a0}]>", `\___ Y ____/`))
    == "f:2: coaches are drawn in plain ASCII, but column 13 has U+00A0"
}

expect drawn("<[Loco]").coaches.size == 1
expect drawn("<[:1 1st]", `\_ IO _/`).coaches[0].destination == "Interlaken Ost"

test "vehicles with no offer may share a name, and are still told apart" {
  coaches = drawn("<[Loco][1][ Loco ][:1:][Loco]").coaches
  expect coaches.map(coach => "{coach.id.number} {coach.length}")
    == ["Loco 6", "1 3", "Loco 8", "1 5", "Loco 6"]
  expect Set.of(coaches.map(coach => coach.id)).size == 5
}

test "a faulty row of coaches is refused" {
  no_arrow = "f:2: a train needs one arrow at its front, as in '<[…]' or '[…]>'"
  apart = "f:2: coaches are drawn end to end, as in '<[: 1 1st :][: 2 2nd :]'"
  no_number = "f:2: a coach begins with its number, in digits or letters, but found"
  for (row, message) in [
    ("", "f:1: a train needs a row of coaches, and a row of brackets below it"),
    ("[1]", no_arrow),
    ("<[1]>", no_arrow),
    ("<", apart),
    ("<[1] [2]", apart),
    ("<[1][2", apart),
    ("<[: :]", "{no_number} ''"),
    ("<[: 2nd :]", "{no_number} '2nd'"),
    ("<[: 1 1st][: 1 2nd]", "f:2: there are two coaches 1"),
    ("<[1][1][: 1 bike]", "f:2: there are two coaches 1"),
    ("<[: Van bike][Loco][Loco][Van]", "f:2: there are two coaches Van"),
    ("<[: 1 bkie :]", "f:2: coach 1 is marked 'bkie', which isn't 1st, 2nd or bike"),
    ("<[1 2nd]", "f:2: coach 1 needs a door, which is drawn as ':'"),
    ("<[: 1 2nd]", "f:2: coach 1 has no destination bracket below it"),
  ] {
    expect mistake_of(() => drawn(row)) == message
  }
}

test "faulty brackets are refused" {
  misdrawn = `f:3: a bracket is drawn as in '\__ Brig __/'`
  for (brackets, message) in [
    (`Brig`, misdrawn),
    (`\__ Brig`, misdrawn),
    (`\______/`, misdrawn),
    (` \_ Brig _/`, "f:3: coach 2 has no destination bracket below it"),
    (` \_ Brig __/\ Sion _/`, "f:3: coach 2 is above the brackets for both Brig and Sion"),
    (` \_ Brig_/\_ Sion __/`, "f:3: coach 1 is above the brackets for both Brig and Sion"),
    (` \______ Brig ______/\Sion/`, "f:3: the bracket for Sion isn't under any passenger coach"),
  ] {
    expect mistake_of(() => drawn("<[: 1 1st ][: 2 2nd ]", brackets)) == message
  }
}
