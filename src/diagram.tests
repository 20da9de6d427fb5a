import ./helpers { read_timetable, routes_of }

fn picture(routes: Routes, index: Size) -> List<Text> {
  draw(routes, index, (station, _) => Text(station))
}

const shuttle = """
  platform Bern, 1
    |<---A----|----B----|----C----|----D----|----E----|
  platform Thun, 1
    |----A----|----B----|----C----|  >
  platform Zürich Flughafen, 1
    < |----A----|----B----|----C----|----D----|
  train P
    <[Re][' 1 1st  ][WR][2 2nd :  bike][:3 2nd.]
         \\____________ Thun __________/\\Zürich Flughafen/
  journey P
    stop Bern, 1
    stop Thun, 1
    reverse
    stop Zürich Flughafen, 1
  """

test "a train is drawn to scale at each platform" {
  routes = read_timetable(shuttle).routes
  expect picture(routes, 0) == [
    `|<---A----|----B----|----C----|----D----|----E----|`,
    ` <[Re][' 1 1st  ][WR][2 2nd :  bike][:3 2nd.]`,
    `                     \___ Thun ____/\Zürich…/`,  // At Thun, coach 1's door is on the far side.
  ]
  expect picture(routes, 1) == [
    `           |----A----|----B----|----C----|  >`,
    `<[!3 2nd!][bike  : 2 2nd][WR][  1 1st .][Re]`,
    ` \Zürich…/`,
  ]
  expect picture(routes, 2) == [
    `< |----A----|----B----|----C----|----D----|`,
    `<[!3 2nd:][bike  : 2 2nd][WR][  1 1st .][Re]`,
  ]
}

test "a portion is drawn where it stood in the whole train" {
  expect picture(routes_of("stop X; split 3 as Q; stop Z / journey Q; stop W"), 1) == [
    `|<----A------|-----B------|------C------|`,
    `                           <[:3 2nd bike!]`,  // The last door is under the last bar.
    `                            \____ W _____/`,
  ]
}
