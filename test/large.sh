#!/bin/sh
# Runs a timetable of national size: TRAINS trains of 12 coaches, each with 20 stops, a reversal and
# a split. The last door of each train misses the platform at its first station.
set -eu
trains=${TRAINS:-2000}

awk -v trains="$trains" 'BEGIN {
  for (s = 0; s < 200; s++) {
    printf "platform S%d, 1\n  |<", s
    for (i = 0; i < 9; i++) printf "---------%c---------|", 65 + i
    printf "\nplatform S%d, 2\n  |<A%165s|\n", s, ""
  }
  for (t = 0; t < trains; t++) {
    printf "train T%d\n  <", t
    for (c = 10; c < 22; c++) printf "[: %d %-5s :]", c, c < 13 ? "1st" : c < 20 ? "2nd" : "bike"
    printf "\n   \\S%-109d/\\S%-53d/\njourney T%d\n", (t + 19) % 200, (t + 50) % 200, t
    for (s = 0; s < 20; s++) {
      printf "  stop S%d, %d\n", (t + s) % 200, s == 0 ? 2 : 1
      if (s == 5) print "  reverse"
      if (s == 10) printf "  split 18 19 20 21 as U%d\n", t
    }
    printf "journey U%d\n  stop S%d, 1\n", t, (t + 50) % 200
  }
}' > large.txt

"$PROGRAM" -l en "$(dirname "$0")/../examples/phrases.txt" large.txt > out
test "$(grep -c ', platform ' out)" = $((trains * 22))
test "$(grep -c 'Coach 21: door 2 ' out)" = "$trains"
