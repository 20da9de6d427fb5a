#!/bin/sh
# Runs a timetable of national size: TRAINS trains of 12 coaches, each with 20 stops, a reversal and
# a split. The last door of each train misses the platform at its first station.
#
# It's run with times and without. 200 trains set out every 50 minutes, so a day has room for 11,400.
set -eu
trains=${TRAINS:-2000}

awk -v trains="$trains" 'BEGIN {
  for (s = 0; s < 200; s++) {
    printf "platform S%d, 1\n  |<", s
    for (i = 0; i < 9; i++) printf "---------%c---------|", 65 + i
    printf "\nplatform S%d, 2\n  |<A%165s|\n", s, ""
  }
  for (t = 0; t < trains; t++) {
    printf "train T%d\n  <", t
    for (c = 10; c < 22; c++) printf "[: %d %-5s :]", c, c < 13 ? "1st" : c < 20 ? "2nd" : "bike"
    printf "\n   \\S%-109d/\\S%-53d/\njourney T%d\n", (t + 19) % 200, (t + 50) % 200, t
    for (s = 0; s < 20; s++) {
      if (s == 11) printf "  leave %s\n", clock(t, 21)
      printf "  stop S%d, %d at %s\n", (t + s) % 200, s == 0 ? 2 : 1, clock(t, 2 * s)
      if (s == 5) print "  reverse"
      if (s == 10) printf "  split 18 19 20 21 as U%d\n", t
    }
    printf "journey U%d\n  stop S%d, 1 at %s\n", t, (t + 50) % 200, clock(t, 45)
  }
}
function clock(train, minutes) {
  minutes += int(train / 200) * 50
  return sprintf("%d:%02d", minutes / 60, minutes % 60)
}' > timed.txt
sed -e '/^  leave /d' -e 's/ at .*//' timed.txt > large.txt

"$PROGRAM" -l en "$(dirname "$0")/../examples/phrases.txt" large.txt > out
test "$(grep -c ', platform ' out)" = $((trains * 22))
test "$(grep -c 'Coach 21: door 2 ' out)" = "$trains"

"$PROGRAM" -l en "$(dirname "$0")/../examples/phrases.txt" timed.txt > timed.out
test "$(grep -c '^  Departs ' timed.out)" = $((trains * 20))
test "$(grep -c '^  Arrives ' timed.out)" = $((trains * 2))
test "$(grep -v -e '^  Departs ' -e '^  Arrives ' timed.out | sort | cksum)" = "$(sort out | cksum)"

# Naming every station and every drawn train leaves out only the portions' last stops.
names=$(awk -v trains="$trains" 'BEGIN {
  for (s = 0; s < 200; s++) print "-s S" s
  for (t = 0; t < trains; t++) print "-t T" t
}')
"$PROGRAM" -l en "$(dirname "$0")/../examples/phrases.txt" large.txt $names > chosen.out
test "$(grep -c ', platform ' chosen.out)" = $((trains * 21))
test "$(grep -c '^U.*, platform ' chosen.out)" = "$trains"
