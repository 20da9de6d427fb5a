# A train that reverses in Bern and divides in Spiez. The platforms are made up.

platform Olten, 11
  |------A------|------B------|------C------|------D------|------E------>-|
platform Bern, 6
  |------A------|------B------|------C------|------D------|------E------|-F->-|
platform Spiez, 3
  |-------A-------|-------B-------|-------C-------|-------D-------|---E--->-|
platform Mülenen, 1
  |<-----A-----|----B---|
platform Brig, 7
  |------D------|------C------|------B------|------A---->-|
platform Zweisimmen, 4
  |<-----A------|------B------|----C----|

train RE 1
  [: 11 1st :][: 12 2nd :][: 13 2nd bike :][: 21 1st 2nd :][: 22 bike]>
  \________________ Brig _________________/\_______ Zweisimmen ______/

journey RE 1
  stop Olten, 11
  stop Bern, 6
  reverse
  stop Spiez, 3
  split 21 22 as R 11
  stop Mülenen, 1
  stop Brig, 7

journey R 11
  stop Zweisimmen, 4
