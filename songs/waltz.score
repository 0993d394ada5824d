# A song for a real machine, whose marbles dawdle and whose crank is turned by hand.
title Waltz
tempo 150
steps 2
turns 4
ride 1s
crank 95% to 105%

drum kick  drop 90cm return 1.5s to 1700ms
drum snare drop 60cm return 800ms to 1.1s
bar  G4    drop 50cm return 900ms
bar  C5    drop 50cm return 700ms to 850ms

section a
notes C5 . G4 . G4 . | C5 C5 C5 . G4 .
kick  x. .. .. | x. .. ..
snare .. x. x. | .. x. x.

play a a
