As typed
  Verse   1 6m 4 5 1 6m 4 1
  Chorus  |: 4 1 5 1 :| x4
Folded
  Verse   |: 1 6m 4 [1.] 5 [2.] 1 :| x2
  Chorus  |: 4 1 5 1 :| x4
With a turnaround in the third chorus, and the last one up a step
  Verse   |: 1 6m 4 [1.] 5 [2.] 1 :| x2
  Chorus  |: 4 1 5 1 :| x2 4 1 5 2m7_5^7 (mod by 2) 4 1 5 1
Played in Eb at 84, it runs 1:08
  Eb | Cm | Ab | Bb
  Eb | Cm | Ab | Eb
  Ab | Eb | Bb | Eb
  Ab | Eb | Bb | Eb
  Ab | Eb | Bb | Fm7 Bb7
  Bb | F | C | F
