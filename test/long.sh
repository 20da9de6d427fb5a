#!/bin/sh
# Joins two trains that each have a coach between 2 × VANS vehicles with one name, and divides them
# again in the middle of those vehicles.
set -eu
vans=${VANS:-1000}

awk -v vans="$vans" 'BEGIN {
  for (i = 0; i < vans; i++) { row = row "[Van]"; gap = gap "     "; names = names " Van" }
  for (s = 1; s <= 3; s++) printf "platform S%d, 1\n  |<A%s%s%s%s%30s|\n", s, gap, gap, gap, gap, ""
  for (t = 1; t <= 2; t++) {
    printf "train T%d\n  <%s[: %d 2nd :]%s\n   %s\\___ S3 __/\n", t, row, t, row, gap
  }
  print "journey T1\n  stop S1, 1\n  stop S2, 1"
  print "journey T2\n  stop S1, 1\n  stop S2, 1\n  join T1"
  printf "  split%s 2%s as U\n  stop S3, 1\njourney U\n  stop S3, 1\n", names, names
}' > long.txt

"$PROGRAM" -l en "$(dirname "$0")/../examples/phrases.txt" long.txt > out
test "$(grep -c ', platform ' out)" = 6
test "$(grep -o '\[Van\]' out | wc -l)" -eq $((6 * 2 * vans))
test "$(grep -c '2nd class: sector A (coach [12])' out)" = 4
