// Timetables that the tests of several subjects share.
import ./helpers { draw_platforms }

pub const loetschberg: Str = embed "../examples/loetschberg.txt"
pub const joining: Str = embed "../examples/joining.txt"

// The next three days run on these platforms, and so does any that names no others.
pub const bern_to_brig: Text = draw_platforms(["Bern, 1", "Spiez, 3"], [13; 4], is_two_way: true)
  + draw_platforms(["Brig, 7", "Thun, 2"], [13; 3])

// The same stations, for trains that are longer or need more room between them.
pub const lengthened: Text = draw_platforms(["Bern, 1", "Spiez, 3"], [13; 5], is_two_way: true)
  + draw_platforms(["Brig, 7", "Thun, 2"], [13; 5])

pub const dividing = """
  train RE 1
    <[: 11 1st :][: 12 2nd :][: 21 2nd bike :]
     \\_________ Brig _______/\\_____ Thun ____/
  journey RE 1
    stop Bern, 1 < at 9:55
    leave 10:02
    stop Spiez, 3 < at 10:32
    split 21 as R 11
    leave 10:38
    stop Brig, 7 at 11:40
  journey R 11
    reverse
    leave 10:35
    stop Thun, 2 at 10:45
  """

pub const coupling = """
  train RE 2
    <[: 11 2nd :]
     \\__ Bern __/
  train R 12
    <[: 21 2nd :]
     \\__ Bern __/
  journey RE 2
    stop Brig, 7 at 13:20
    stop Spiez, 3 < at 14:20
  journey R 12
    stop Thun, 2 at 14:05
    leave 14:10
    stop Spiez, 3 < at 14:24
    join RE 2
    stop Bern, 1 < at 14:54
  """

pub const late_night = """
  train R 3
    <[: 31 2nd :]
     \\__ Brig __/
  train R 5
    <[: 51 2nd :]
     \\__ Brig __/
  train R 7
    <[: 71 2nd :]
     \\__ Bern __/
  train R 9
    <[: 91 2nd :]
     \\__ Thun __/
  journey R 3
    stop Bern, 1 < at 23:40
    stop Thun, 2 at 24:10
    stop Brig, 7 at 25:05
  journey R 5
    stop Thun, 2 at 23:45
    leave 23:50
    stop Brig, 7 at 24:45
  journey R 7
    stop Thun, 2 at 9:05
    stop Bern, 1 > at 9:25
  journey R 9
    stop Brig, 7 at 22:50
    stop Thun, 2 at 23:44
  """

// `loco_left_behind` runs on these.
pub const three_stations: Text = draw_platforms(["Bern, 1", "Thun, 1", "Brig, 1"], [13; 3])

pub const loco_left_behind = """
  train IC 1
    <[Loco][: 11 2nd :][Loco]
           \\__ Brig __/
  journey IC 1
    stop Bern, 1
    stop Thun, 1
    split Loco > as L 1
    stop Brig, 1
  """
