import ./helpers { mistake_of, routes_of }

// The stations served by each coach of the first call.
fn served(journeys: Str) -> List<Text> {
  routes = routes_of(journeys)
  routes.calls[0].train.coaches.map(coach => routes.stations_served(coach, 0).keys().join(" "))
}

test "each coach follows its own portion" {
  expect served("stop X; stop Y; split 3 as Q; stop Z / journey Q; stop W") == ["Y Z", "Y Z", "Y W"]
}

test "a coach doesn't serve a station where its doors miss the platform" {
  expect served("stop X; stop Short; stop Z; stop W") == ["Short Z", "Short Z", "Z W"]
  expect served("stop X; reverse; stop Short; stop Z; stop W") == ["Z", "Short Z", "Short Z W"]
}

test "a coach is open until its last call at its destination" {
  expect served("stop X; stop Z; stop W; stop Z; stop Y") == ["Z W", "Z W", "Z W"]
}

test "a bracket has to agree with the journey" {
  expect mistake_of(() => routes_of("stop X; split 2 3 as Q; stop Z / journey Q; stop W"))
    == "f:3: coach 2 is bracketed for Z, but never gets there"
  expect mistake_of(() => routes_of("stop W; stop Z"))
    == "f:3: coach 3 is bracketed for W, but never gets there"
}

test "a coach may be bracketed for the station that it starts at, if it comes back" {
  expect served("stop W; stop Z; stop W") == ["Z", "Z", "Z W"]
}

test "a bracket isn't borne out by another train's coach with the same number" {
  journeys = `stop X; stop Z; stop W / train Q; <[:1 1st]; \_ Z _/ / journey Q; stop X; stop Y`
  expect mistake_of(() => routes_of(journeys))
    == "f:10: coach 1 is bracketed for Z, but never gets there"
}

test "a coach isn't mistaken for another train's coach with the same number" {
  expect served(`stop X; stop Z; stop W / train Q; <[:1 1st]; \_ Z _/ / journey Q; stop Y; stop Z`)
    == ["Z", "Z", "Z W"]
}
