# A three-minute song of 4,032 notes, which slow/load.sh times the tool on.
title Full song
tempo 128

chutes 64
capacity 24
slots 4096
reset 250ms
lift 30ms
ride 2s

drum kick   drop 38cm return 830ms
drum snare  drop 66cm return 820ms
drum hat    drop 84cm return 1600ms
drum tom    drop 81cm return 1490ms
drum block  drop 78cm return 810ms
drum cymbal drop 34cm return 1280ms

bar C3 drop 46cm return 1070ms
bar D3 drop 37cm return 1340ms
bar E3 drop 61cm return 1580ms
bar F3 drop 86cm return 1470ms
bar G3 drop 58cm return 1080ms
bar A3 drop 60cm return 1360ms
bar B3 drop 71cm return 1430ms
bar C4 drop 54cm return 1090ms
bar D4 drop 43cm return 1240ms
bar E4 drop 36cm return 1510ms
bar F4 drop 82cm return 1500ms
bar G4 drop 31cm return 1380ms
bar A4 drop 77cm return 1400ms
bar B4 drop 57cm return 980ms
bar C5 drop 68cm return 1390ms
bar D5 drop 30cm return 1560ms
bar E5 drop 80cm return 1060ms
bar F5 drop 47cm return 1330ms
bar G5 drop 44cm return 1150ms
bar A5 drop 75cm return 1210ms
bar B5 drop 50cm return 860ms

section intro
kick   x...x...x...x... x..x....x.x..... x..x....x.x..... x.....x.x....... x...x...x...x... x..x....x.x..... x.....x.x....... x..x....x.x.....
snare  ....x.......x... ....x.......x... ....x.......x... ....x.......x.xx ....x.......x... ....x.......x... ....x.......x... ....x.......x.xx
hat    x.x.x.x.x.x.x.x. x.x.x.x.x.x.x.x. x.x.x.x.x.x.x.x. x.x.x.x.x.x.x.x. x.x.x.x.x.x.x.x. x.x.x.x.x.x.x.x. x.x.x.x.x.x.x.x. xxxxxxxxxxxxxxxx
tom    ................ ................ ................ ........x.x.x... ................ ................ ................ ........x.x.x...
block  ................ ................ ......x.......x. ................ ................ ..x.......x..... ......x.......x. ......x.......x.
cymbal x............... ................ ................ ................ x............... ................ ................ ................
notes  . . . . . . . . . . . . . A3 . . | . . . E3 G3 . . . . . . . . . . . | . . B3 . . . . . . . A3 . . . A3 . | . . G3 B3 . . . G3 . . D3 . . . G3 D3 | . . C3 E3 D3 D3 D3 . . . . . C3 . . . | F3 . A3 . . . . F3 . . . . . . . . | . B3 . . . A3 F3 . C3 . . . . . D3 . | F3 . . . . . D3 . G3 . . . . . . B3
notes  A4 F4 . . . G4 A4 B4 . . . . . . A4 F4 | A4 . . . . . G4 . . . . . . . A4 F4 | . . . . A4 . . . G4 . . . D4 . G4 A4 | E4 . . . F4 . B4 . . . . . . . . . | A4 E4 . . . . F4 E4 . . C4 . . . . . | D4 . D4 . . E4 G4 . . . F4 . . . . . | A4 . . . F4 . C4 . D4 . . . . . . . | G4 . . . . . B4 . . G4 A4 G4 . . . .
notes  E5 . A5 . . . B5 . A5 . G5 A5 A5 . . A5 | F5 . E5 . G5 A5 A5 . . . . . G5 . E5 . | G5 . . . . D5 . . F5 . . . . . B5 . | F5 . . . D5 E5 G5 . . . A5 . F5 . . . | E5 . B4 . D5 . . . B4 . C5 . . . . . | D5 . A4 . B4 . B4 . B4 . . . A4 B4 D5 . | . . . . C5 . . . D5 A4 . C5 . . . . | . E5 D5 . . . A4 . B4 . E5 . A5 . A5 G5

section verse
kick   x..x....x.x..... x..x....x.x..... x..x....x.x..... x..x....x.x..... x..x....x.x..... x..x....x.x..... x...x...x...x... x.....x.x.......
snare  ....x.......x... ....x.......x... ....x.......x... ....x.......x.xx ....x.......x... ....x.......x... ....x.......x... ....x.......x.xx
hat    x.x.x.x.x.x.x.x. x.x.x.x.x.x.x.x. x.x.x.x.x.x.x.x. x.x.x.x.x.x.x.x. x.x.x.x.x.x.x.x. x.x.x.x.x.x.x.x. x.x.x.x.x.x.x.x. xxxxxxxxxxxxxxxx
tom    ................ ................ ................ ........x.x.x... ................ ................ ................ ........x.x.x...
block  ................ ................ ......x.......x. ................ ................ ......x.......x. ................ ..x.......x.....
cymbal x............... ................ ................ ................ x............... ................ ................ ................
notes  . . C3 . . . E3 . . . . . . . . . | A3 B3 . . . . . . A3 . . . G3 . D3 . | F3 . B3 . A3 . . . . . F3 . C3 E3 . . | . D3 . . . . . . . C3 . . E3 . . G3 | A3 . G3 A3 . . . . . G3 E3 C3 . . D3 . | . . D3 . D3 . F3 D3 . . G3 . . . . A3 | F3 . G3 . . . B3 . A3 . E3 . . D3 . . | F3 . D3 . . D3 D3 . F3 . G3 . D3 D3 D3 C3
notes  F4 G4 . . . . . . . . . . B4 A4 . . | E4 . G4 B4 A4 G4 . . . . . E4 . . D4 . | F4 . . A4 A4 B4 . . A4 . G4 D4 . C4 D4 . | D4 . E4 . C4 . D4 . D4 E4 G4 . . . F4 . | G4 . F4 C4 F4 . E4 . A4 . E4 A4 G4 . F4 . | . . . . . . . A4 G4 . . . A4 . A4 . | F4 E4 . . . F4 . . . . . . C4 . D4 . | . . . . F4 . . . D4 . . . G4 . . A4
notes  A4 . C5 . D5 F5 . . C5 . . B4 E5 B4 D5 . | F5 . . G5 B5 . A5 . B5 . G5 D5 . . C5 . | F5 . C5 . D5 C5 B4 . . . B4 . B4 B4 A4 . | B4 . D5 E5 F5 . . G5 . . D5 B4 B4 B4 B4 . | B4 D5 . B4 A4 D5 . F5 B5 . . . A5 . A5 . | . B5 A5 . A5 . B5 . G5 . B5 A5 A5 . A5 . | E5 . D5 . . F5 E5 . C5 . A4 . B4 . B4 . | B4 . C5 . A4 . B4 . B4 . C5 . B4 . B4 .

section lead
kick   x.....x.x....... x.....x.x....... x.....x.x....... x...x...x...x... x...x...x...x... x...x...x...x... x..x....x.x..... x.....x.x.......
snare  ....x.......x... ....x.......x... ....x.......x... ....x.......x.xx ....x.......x... ....x.......x... ....x.......x... ....x.......x.xx
hat    xxxxxxxxxxxxxxxx xxxxxxxxxxxxxxxx xxxxxxxxxxxxxxxx xxxxxxxxxxxxxxxx xxxxxxxxxxxxxxxx xxxxxxxxxxxxxxxx xxxxxxxxxxxxxxxx xxxxxxxxxxxxxxxx
tom    ................ ................ ................ ........x.x.x... ................ ................ ................ ........x.x.x...
block  ..x.......x..... ..x.......x..... ................ ................ ................ ..x.......x..... ................ ..x.......x.....
cymbal x............... ................ ................ ................ x............... ................ ................ ................
notes  A3 . . . E3 . . . A3 . . . A3 . E3 . | D3 . F3 C3 D3 . F3 C3 D3 . . . C3 . D3 . | G3 . F3 . . . A3 . . . G3 . B3 G3 A3 . | A3 . B3 A3 G3 B3 A3 . . . G3 . D3 . D3 . | . . C3 D3 . . . C3 . . . D3 . . F3 . | C3 . . . . . . D3 . . . . . . C3 . | . . . . F3 . . . . . C3 . F3 . . . | . G3 F3 . . . . . C3 . E3 A3 . . . A3
notes  D4 . . G4 E4 . . . . . F4 . . . G4 . | F4 . G4 . . . . . B4 . G4 B4 . . A4 . | . . A4 . F4 . . . D4 F4 . . A4 F4 C4 . | . . . . D4 . F4 . A4 B4 A4 . G4 . . E4 | . . G4 . . . A4 . F4 . D4 . D4 . . . | D4 . E4 . C4 . . . E4 . F4 . D4 . D4 D4 | G4 A4 B4 . G4 . E4 . C4 . . . . . . . | D4 . G4 . B4 . . . F4 E4 C4 . . D4 . .
notes  E5 A5 B5 . A5 . A5 F5 . . A5 . A5 A5 . . | . . B5 . A5 . A5 E5 F5 . E5 . A5 . B5 G5 | E5 . D5 C5 E5 . B4 . B4 . B4 . . . B4 . | C5 D5 F5 . E5 . . . . . G5 . B5 . . A5 | G5 . . . D5 F5 E5 . G5 F5 G5 . B5 . A5 F5 | . . A5 E5 G5 . F5 . C5 . A4 . B4 . D5 G5 | F5 . A5 . F5 B5 A5 . F5 . E5 . G5 A5 A5 G5 | E5 . G5 . B5 . . F5 A5 . B5 F5 G5 . . .

section chorus
kick   x...x...x...x... x..x....x.x..... x...x...x...x... x...x...x...x... x.....x.x....... x...x...x...x... x...x...x...x... x.....x.x.......
snare  ....x.......x... ....x.......x... ....x.......x... ....x.......x.xx ....x.......x... ....x.......x... ....x.......x... ....x.......x.xx
hat    xxxxxxxxxxxxxxxx xxxxxxxxxxxxxxxx xxxxxxxxxxxxxxxx xxxxxxxxxxxxxxxx xxxxxxxxxxxxxxxx xxxxxxxxxxxxxxxx xxxxxxxxxxxxxxxx xxxxxxxxxxxxxxxx
tom    ................ ................ ................ ........x.x.x... ................ ................ ................ ........x.x.x...
block  ................ ..x.......x..... ..x.......x..... ..x.......x..... ..x.......x..... ................ ..x.......x..... ..x.......x.....
cymbal x............... ................ ................ ................ x............... ................ ................ ................
notes  A3 . G3 . . B3 A3 . . . G3 D3 . . F3 . | B3 . A3 . . . . . A3 . . . . . . . | G3 . B3 . A3 . A3 . . . A3 . . . . . | B3 F3 C3 . D3 . C3 . . . F3 C3 . . F3 . | E3 . . . G3 . . . B3 . . . . . F3 . | . . D3 . . . . . . . D3 . C3 . E3 . | . A3 A3 . G3 . . E3 . . . . D3 . F3 . | D3 . D3 . . . . D3 F3 . . . G3 F3 A3 .
notes  E4 . G4 . F4 . D4 . D4 D4 D4 C4 . D4 D4 . | . D4 D4 . D4 G4 A4 G4 . . . . . . F4 . | . . B4 . G4 . F4 . C4 . . . D4 . . . | E4 . F4 . E4 G4 B4 . A4 . F4 A4 G4 . A4 . | A4 . E4 . . C4 D4 . . C4 . . . . . . | . . D4 . C4 . . . D4 . C4 . D4 . D4 . | F4 . D4 F4 A4 . . . . . F4 . G4 . E4 . | C4 D4 D4 . D4 . . G4 B4 . A4 . . B4 F4 .
notes  F5 . B5 . A5 . A5 G5 D5 G5 F5 D5 B4 A4 B4 . | B4 . C5 . B4 . D5 . C5 . B4 A4 C5 . D5 E5 | . A5 E5 . G5 . F5 . A5 . B5 . A5 . G5 A5 | G5 . A5 . B5 . G5 D5 . . . E5 G5 B5 A5 F5 | . . E5 C5 A4 . C5 E5 F5 . D5 . C5 . B4 . | A4 B4 D5 . E5 . D5 . G5 B5 A5 . A5 . F5 . | G5 . E5 . B4 . B4 . C5 . F5 C5 B4 . D5 E5 | F5 . G5 . F5 . D5 . . . B4 B4 C5 B4 A4 .

section bridge
kick   x.....x.x....... x.....x.x....... x..x....x.x..... x.....x.x....... x.....x.x....... x..x....x.x..... x..x....x.x..... x.....x.x.......
snare  ....x.......x... ....x.......x... ....x.......x... ....x.......x.xx ....x.......x... ....x.......x... ....x.......x... ....x.......x.xx
hat    x.x.x.x.x.x.x.x. x.x.x.x.x.x.x.x. x.x.x.x.x.x.x.x. x.x.x.x.x.x.x.x. x.x.x.x.x.x.x.x. x.x.x.x.x.x.x.x. x.x.x.x.x.x.x.x. xxxxxxxxxxxxxxxx
tom    ................ ................ ................ ........x.x.x... ................ ................ ................ ........x.x.x...
block  ................ ................ ......x.......x. ......x.......x. ......x.......x. ..x.......x..... ..x.......x..... ......x.......x.
cymbal x............... ................ ................ ................ x............... ................ ................ ................
notes  E3 D3 . . . . . . . . . . . . . . | D3 . . C3 . . D3 . F3 . . . . . . . | . . . B3 . . . . . . A3 . G3 D3 . E3 | . A3 . . B3 . . . . . . . A3 . . A3 | . . . . . . . F3 B3 . . . A3 . . . | . . . . E3 . . . D3 . C3 . D3 . . E3 | F3 . . . . . E3 . . . G3 . E3 . A3 . | . . F3 . . G3 . . E3 . . . . . F3 A3
notes  . . . . . . D4 . D4 . D4 . . . F4 . | A4 . . . . . A4 . . . F4 . . . C4 . | F4 . A4 . . B4 . . . . A4 A4 F4 . . . | . . . . B4 . A4 . . . . . A4 . A4 . | F4 . . E4 D4 . . . D4 . . . . . . D4 | . . . E4 A4 . . . . A4 A4 . . . A4 . | A4 F4 C4 . E4 . . C4 D4 C4 . . E4 G4 . B4 | F4 . . . C4 . . F4 . . . . . . D4 .
notes  . A4 . . B4 E5 B4 . . . C5 . . . . . | . . B4 . D5 . E5 . . . G5 . A5 . G5 . | . . A5 . E5 . . C5 D5 . B4 . C5 . . A4 | C5 . . . F5 . E5 . . . . . . G5 . . | A5 . . E5 B4 . E5 F5 A5 E5 B4 . B4 . A4 . | D5 . C5 . . . . . . . B4 . A4 . . B4 | . C5 A4 . . . . B4 . B4 C5 . . . F5 . | . . C5 A4 B4 . B4 . C5 . A4 . B4 . A4 .

play intro verse lead chorus verse lead chorus bridge verse lead chorus chorus
