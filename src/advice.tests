import ./helpers { routes_of }

fn advice_at(from: Size, journeys: Str) -> List<Text> {
  advise(routes_of(journeys), from).map(advice => {
    choices = advice.choices.map(choice => "{choice.offer.mark} {choice.positions}")
    "{advice.stations.join(" ")}: {choices.join(" ")}"
  })
}

test "stations before a split share their advice, and those after it get their own" {
  expect advice_at(0, "stop X; stop Y; stop Z; split 3 as Q / journey Q; stop W")
    == ["Y Z: 1st [0] 2nd [1, 2] bike [2]", "W: 1st [] 2nd [2] bike [2]"]
}

test "a short platform rules a coach out, at either end of the trip" {
  journeys = "stop X; stop Short; stop Z; stop W"
  expect advice_at(0, journeys)[0] == "Short: 1st [0] 2nd [1] bike []"
  expect advice_at(1, journeys) == ["Z: 1st [0] 2nd [1] bike []", "W: 1st [] 2nd [] bike []"]
}

test "a coach that has reached its destination isn't offered" {
  expect advice_at(1, "stop X; stop Z; stop W") == ["W: 2nd [2] bike [2]"]
  expect advice_at(2, "stop X; stop Z; stop W") == []
}

test "a round trip gives no advice for the station that it's at" {
  expect advice_at(0, "stop Z; stop W; stop Z") == ["W: 1st [0] 2nd [1, 2] bike [2]"]
}
