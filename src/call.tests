import ./helpers { read_timetable, routes_of }

// The row is one coach, and is written below the ruler just where it will stop.
fn stopped(ruler: Str, row: Str, note: Str = "") -> Call {
  text = """
    platform X, 1
      {ruler}
    train P
      {row}
      \\____ X ____/
    journey P
      stop X, 1
      stop X, 1
      {note}
    """
  read_timetable(text).routes.calls[1]
}

test "a coach is boarded in the sectors of its doors" {
  call = stopped(
    `|<C-|-B-|--A--|`,  // The letters may run either way.
    ` <[: 1 2nd :]`,
  )
  expect call.sectors_for([0]) == ['A', 'C']
  expect call.doors_beyond(0) == []
}

test "several coaches are boarded in the sectors of all of them" {
  call = routes_of("stop X; stop Z; stop W").calls[0]
  expect call.sectors_for([2]) == ['C']
  expect call.sectors_for([2, 0]) == ['A', 'B', 'C']
  expect call.sectors_for([]) == []
}

test "a door under the platform's last bar is beyond it, and the one before isn't" {
  call = stopped(
    `|<---A---|B|`,  // The second door is under the bar.
    ` <[ 1 2nd ::  :]`,
  )
  expect call.sectors_for([0]) == ['B']
  expect call.doors_beyond(0) == [2, 3]
}

test "a reversal numbers the doors from the other end" {
  expect stopped(`< |----A----|`, `<[: 1 2nd :]`).doors_beyond(0) == [1]
  expect stopped(`< |----A----|`, `<[: 1 2nd :]`, "reverse").doors_beyond(0) == [2]
}

test "a door on the far side isn't used, but is reported if it's beyond the platform" {
  call = stopped(`|<-A-|`, ` <[. 1 2nd .]`)
  expect not call.has_usable_door(0)
  expect call.doors_beyond(0) == [2]
  expect stopped(`|<-A-|`, ` <[' 1 2nd .]`).has_usable_door(0)
}
