title Korobeiniki
tempo 150
steps 2           # each step is an eighth note

chutes 28
capacity 20
slots 64
reset 250ms
lift 60ms
ride 1.8s

drum kick   drop 90cm return 1.6s
drum snare  drop 70cm return 1.3s
drum hat    drop 30cm return 900ms
drum cymbal drop 60cm return 1.1s

bar C3  drop 60cm return 1.5s
bar D3  drop 60cm return 1.5s
bar E3  drop 60cm return 1.4s
bar A3  drop 60cm return 1.4s
bar G#4 drop 80cm return 1.2s
bar A4  drop 80cm return 1.2s
bar B4  drop 80cm return 1.1s
bar C5  drop 80cm return 1.1s
bar D5  drop 80cm return 1s
bar E5  drop 80cm return 1s
bar F5  drop 80cm return 900ms
bar G5  drop 80cm return 900ms
bar A5  drop 80cm return 800ms

section call
notes  E5 . B4 C5 D5 . C5 B4 | A4 . A4 C5 E5 . D5 C5 | B4 . .  C5 D5 . E5 . | C5 . A4 . A4 . .  .
notes  E3 . E3 .  E3 . E3 .  | A3 . A3 .  A3 . A3 .  | E3 . E3 .  E3 . E3 . | A3 . A3 . A3 . C3 .
cymbal x....... | ........ | ........ | ........
hat    xxxxxxxx | xxxxxxxx | xxxxxxxx | xxxxxxxx
snare  ..x...x. | ..x...x. | ..x...x. | ..x...x.
kick   x...x... | x...x... | x...x... | x...xx..

section answer
notes  .  D5 .  F5 A5 . G5 F5 | E5 . .  C5 E5 . D5 C5 | B4 . B4 C5 D5 . E5 . | C5 . A4 . A4 . . .
notes  D3 .  D3 .  D3 . D3 .  | C3 . C3 .  C3 . C3 .  | E3 . E3 .  E3 . E3 . | A3 . A3 . A3 . . .
hat    xxxxxxxx | xxxxxxxx | xxxxxxxx | xxxx....
snare  ..x...x. | ..x...x. | ..x...x. | ..x..xxx
kick   x...x... | x...x... | x...x... | x...x...

section bridge
notes  E5 . . . C5 . . . | D5 . . . B4 . . . | C5 . . . A4 . . . | G#4 . . . B4 . . .
notes  A3 . . . E3 . . . | E3 . . . E3 . . . | A3 . . . E3 . . . | E3  . . . E3 . . .
hat    x.x.x.x. | x.x.x.x. | x.x.x.x. | x.x.xxxx
snare  ....x... | ....x... | ....x... | ....x.xx
kick   x..x.... | x..x.... | x..x.... | x..x....

play call answer call answer
play bridge bridge call answer
