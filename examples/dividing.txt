# A train that leaves Bern for Brig, and sends its last coach from Spiez to Thun.

platform Bern, 1
  |<-----A------|------B------|------C------|
platform Spiez, 3
  |<-----A------|------B------|---C--|
platform Brig, 7
  |<-----A------|------B------|
platform Thun, 2
  |<-----A------|------B------|

train RE 1
  <[: 11 1st :][: 12 2nd :][: 21 2nd bike :]
   \________ Brig ________/\_____ Thun ____/

journey RE 1
  stop Bern, 1
  stop Spiez, 3
  split 21 as R 11
  stop Brig, 7

journey R 11
  reverse
  stop Thun, 2
