# Two trains that couple in Spiez. The platforms are made up.

platform Brig, 7
  |-<---A------|------B------|------C------|
platform Interlaken Ost, 5
  |------A------|------B--->-|
platform Spiez, 2
  |-<---A------|------B------|------C------|------D---->-|
platform Bern, 8
  |------A------|------B------|------C-----|  >

train RE 2
  <[Loco][: 11 1st :][: 12 2nd bike :]
         \___________ Bern __________/

train R 12
  [: 21 2nd :]>
  \__ Bern __/

journey RE 2
  stop Brig, 7
  stop Spiez, 2 <

journey R 12
  stop Interlaken Ost, 5
  stop Spiez, 2 <
  join RE 2
  stop Bern, 8
