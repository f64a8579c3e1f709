// The chorus of "Daisy Bell" (Harry Dacre, 1892), for street.organ at 60 turns a minute.
// Bars 13 to 16 and the last eight are arranged too thickly for its bellows.
//
// The groups are bass, accompaniment, melody, drums, figures and stops.
---------------------------------------------  // bar 1: C
...1. .......... ........M....... ... 1. ....
...1. .......... ........M....... ... 1. ....
...1. .......... ........M....... ... 1. ....
..... .......... ........M....... ... .. ....
..... ..1..1.1.. ........M....... ... .. ....
..... ..1..1.1.. ........M....... ... .. ....
..... .......... ........M....... ... .. ....
..... .......... ........M....... ... .. ....
..... ..1..1.1.. ........M....... ... .. ....
..... ..1..1.1.. ........M....... ... .. ....
..... .......... ........M....... ... .. ....
..... .......... ................ ... .. ....
---------------------------------------------  // bar 2: C
.1... .......... .....M.......... ... 1. ....
.1... .......... .....M.......... ... 1. ....
.1... .......... .....M.......... ... 1. ....
..... .......... .....M.......... ... .. ....
..... ..1..1.1.. .....M.......... ... .. ....
..... ..1..1.1.. .....M.......... ... .. ....
..... .......... .....M.......... ... .. ....
..... .......... .....M.......... ... .. ....
..... ..1..1.1.. .....M.......... ... .. ....
..... ..1..1.1.. .....M.......... ... .. ....
..... .......... .....M.......... ... .. ....
..... .......... ................ ... .. ....
---------------------------------------------  // bar 3: C
...1. .......... ...M............ ... 1. ....
...1. .......... ...M............ ... 1. ....
...1. .......... ...M............ ... 1. ....
..... .......... ...M............ ... .. ....
..... ..1..1.1.. ...M............ ... .. ....
..... ..1..1.1.. ...M............ ... .. ....
..... .......... ...M............ ... .. ....
..... .......... ...M............ ... .. ....
..... ..1..1.1.. ...M............ ... .. ....
..... ..1..1.1.. ...M............ ... .. ....
..... .......... ...M............ ... .. ....
..... .......... ................ ... .. ....
---------------------------------------------  // bar 4: C
.1... .......... M............... ... 1. ....
.1... .......... M............... ... 1. ....
.1... .......... M............... ... 1. ....
..... .......... M............... ... .. ....
..... ..1..1.1.. M............... ... .. ....
..... ..1..1.1.. M............... ... .. ....
..... .......... M............... ... .. ....
..... .......... M............... ... .. ....
..... ..1..1.1.. M............... ... .. ....
..... ..1..1.1.. M............... ... .. ....
..... .......... M............... ... .. ....
..... .......... ................ ... .. ....
---------------------------------------------  // bar 5: F
1.... .......... .M.............. ... 1. ....
1.... .......... .M.............. ... 1. ....
1.... .......... .M.............. ... 1. ....
..... .......... ................ ... .. ....
..... ...1.1..1. ..M............. ... .. ....
..... ...1.1..1. ..M............. ... .. ....
..... .......... ..M............. ... .. ....
..... .......... ................ ... .. ....
..... ...1.1..1. ...M............ ... .. ....
..... ...1.1..1. ...M............ ... .. ....
..... .......... ...M............ ... .. ....
..... .......... ................ ... .. ....
---------------------------------------------  // bar 6: F
...1. .......... .M.............. ... 1. ....
...1. .......... .M.............. ... 1. ....
...1. .......... .M.............. ... 1. ....
..... .......... .M.............. ... .. ....
..... ...1.1..1. .M.............. ... .. ....
..... ...1.1..1. .M.............. ... .. ....
..... .......... .M.............. ... .. ....
..... .......... ................ ... .. ....
..... ...1.1..1. ...M............ ... .. ....
..... ...1.1..1. ...M............ ... .. ....
..... .......... ...M............ ... .. ....
..... .......... ................ ... .. ....
---------------------------------------------  // bar 7: C
...1. .......... M............... ... 1. ....
...1. .......... M............... ... 1. ....
...1. .......... M............... ... 1. ....
..... .......... M............... ... .. ....
..... ..1..1.1.. M............... ... .. ....
..... ..1..1.1.. M............... ... .. ....
..... .......... M............... ... .. ....
..... .......... M............... ... .. ....
..... ..1..1.1.. M............... ... .. ....
..... ..1..1.1.. M............... ... .. ....
..... .......... M............... ... .. ....
..... .......... M............... ... .. ....
---------------------------------------------  // bar 8: C
.1... .......... M............... ... 1. ....
.1... .......... M............... ... 1. ....
.1... .......... M............... ... 1. ....
..... .......... M............... ... .. ....
..... ..1..1.1.. M............... ... .. ....
..... ..1..1.1.. M............... ... .. ....
..... .......... M............... ... .. ....
..... .......... M............... ... .. ....
..... ..1..1.1.. M............... ... .. ....
..... ..1..1.1.. M............... ... .. ....
..... .......... M............... ... .. ....
..... .......... ................ ... .. ....
---------------------------------------------  // bar 9: G7
.1... .......... ....M........... 1.1 1. 1...
.1... .......... ....M........... ... 1. ....
.1... .......... ....M........... ... 1. ....
..... .......... ....M........... ... .. ....
..... ....1.1.1. ....M........... ... .. ....
..... ....1.1.1. ....M........... ... .. ....
..... .......... ....M........... ... .. ....
..... .......... ....M........... ... .. ....
..... ....1.1.1. ....M........... ... .. ....
..... ....1.1.1. ....M........... ... .. ....
..... .......... ....M........... ... .. ....
..... .......... ................ ... .. ....
---------------------------------------------  // bar 10: G7
....1 .......... ........M....... 1.. 1. ....
....1 .......... ........M....... ... 1. ....
....1 .......... ........M....... ... 1. ....
..... .......... ........M....... ... .. ....
..... ....1.1.1. ........M....... ... .. ....
..... ....1.1.1. ........M....... ... .. ....
..... .......... ........M....... ... .. ....
..... .......... ........M....... ... .. ....
..... ....1.1.1. ........M....... ... .. ....
..... ....1.1.1. ........M....... ... .. ....
..... .......... ........M....... ... .. ....
..... .......... ................ ... .. ....
---------------------------------------------  // bar 11: C
...1. .......... .....M.......... 1.. 1. ....
...1. .......... .....M.......... ... 1. ....
...1. .......... .....M.......... ... 1. ....
..... .......... .....M.......... ... .. ....
..... ..1..1.1.. .....M.......... ... .. ....
..... ..1..1.1.. .....M.......... ... .. ....
..... .......... .....M.......... ... .. ....
..... .......... .....M.......... ... .. ....
..... ..1..1.1.. .....M.......... ... .. ....
..... ..1..1.1.. .....M.......... ... .. ....
..... .......... .....M.......... ... .. ....
..... .......... ................ ... .. ....
---------------------------------------------  // bar 12: Am
..1.. .......... ...M............ 1.. 1. ....
..1.. .......... ...M............ ... 1. ....
..1.. .......... ...M............ ... 1. ....
..... .......... ...M............ ... .. ....
..... ...1.1.1.. ...M............ ... .. ....
..... ...1.1.1.. ...M............ ... .. ....
..... .......... ...M............ ... .. ....
..... .......... ...M............ ... .. ....
..... ...1.1.1.. ...M............ ... .. ....
..... ...1.1.1.. ...M............ ... .. ....
..... .......... ...M............ ... .. ....
..... .......... ................ ... .. ....
---------------------------------------------  // bar 13: D7
....1 .......... .M.......1...... 1.. 1. .1..
....1 .......... .M.......1...... ... 1. ....
....1 .......... .M.......1...... ... 1. ....
..... .......... ................ ... .. ....
..... .1.1.11... ..M.......1..... .1. .. ....
..... .1.1.11... ..M.......1..... ... .. ....
..... .1.1.11... ..M.......1..... ... .. ....
..... .......... ................ ... .. ....
..... .1.1.11... ...M.......1.... .1. .. ....
..... .1.1.11... ...M.......1.... ... .. ....
..... .1.1.11... ...M.......1.... ... .. ....
..... .......... ................ ... .. ....
---------------------------------------------  // bar 14: D7
..1.. .......... ....M.......1... 1.. 1. ....
..1.. .......... ....M.......1... ... 1. ....
..1.. .......... ....M.......1... ... 1. ....
..... .......... ....M.......1... ... .. ....
..... .1.1.11... ....M.......1... .1. .. ....
..... .1.1.11... ....M.......1... ... .. ....
..... .1.1.11... ....M.......1... ... .. ....
..... .......... ................ ... .. ....
..... .1.1.11... .....M.......1.. .1. .. ....
..... .1.1.11... .....M.......1.. ... .. ....
..... .1.1.11... .....M.......1.. ... .. ....
..... .......... ................ ... .. ....
---------------------------------------------  // bar 15: G
.1... .......... ....M.......1... 1.. 1. ....
.1... .......... ....M.......1... ... 1. ....
.1... .......... ....M.......1... ... 1. ....
..... .......... ....M.......1... ... .. ....
..... ..1.1.1..1 ....M.......1... .1. .. ....
..... ..1.1.1..1 ....M.......1... ... .. ....
..... ..1.1.1..1 ....M.......1... ... .. ....
..... .......... ....M.......1... ... .. ....
..... ..1.1.1..1 ....M.......1... .1. .. ....
..... ..1.1.1..1 ....M.......1... ... .. ....
..... ..1.1.1..1 ....M.......1... ... .. ....
..... .......... ....M.......1... ... .. ....
---------------------------------------------  // bar 16: G7
.1... .......... ....M.......1... 1.. 1. ....
.1... .......... ....M.......1... ... 1. ....
.1... .......... ....M.......1... ... 1. ....
..... .......... ....M.......1... ... .. ....
..... 1.1.1.1.11 ....M.......1... .1. .. ....
..... 1.1.1.1.11 ....M.......1... ... .. ....
..... 1.1.1.1.11 ....M.......1... ... .. ....
..... .......... ................ ... .. ....
..... 1.1.1.1.11 .....M.......1.. .1. .. ..11
..... 1.1.1.1.11 .....M.......1.. ... .. ....
..... 1.1.1.1.11 .....M.......1.. ... .. ....
..... .......... ................ ... .. ....
---------------------------------------------  // bar 17: G7
.1... .......... ......M......... 1.. 11 ....
.1... .......... ......M......... ... 11 ....
.1... .......... ......M......... ... 11 ....
..... .......... ................ ... .1 ....
..... ....1.1.1. .....M.......... ... .1 ....
..... ....1.1.1. .....M.......... ... .1 ....
..... .......... .....M.......... ... .1 ....
..... .......... ................ ... .1 ....
..... ....1.1.1. ....M........... ... .. ....
..... ....1.1.1. ....M........... ... .. ....
..... .......... ....M........... ... .. ....
..... .......... ................ ... .. ....
---------------------------------------------  // bar 18: G7
....1 .......... ........M....... 1.. 1. ....
....1 .......... ........M....... ... 1. ....
....1 .......... ........M....... ... 1. ....
..... .......... ........M....... ... .. ....
..... ....1.1.1. ........M....... ... .. ....
..... ....1.1.1. ........M....... ... .. ....
..... .......... ........M....... ... .. ....
..... .......... ................ ... .. ....
..... ....1.1.1. .....M.......... ... .. ....
..... ....1.1.1. .....M.......... ... .. ....
..... .......... .....M.......... ... .. ....
..... .......... ................ ... .. ....
---------------------------------------------  // bar 19: C
...1. .......... ....M........... 1.. 11 ....
...1. .......... ....M........... ... 11 ....
...1. .......... ....M........... ... 11 ....
..... .......... ................ ... .1 ....
..... ..1..1.1.. ...M............ ... .1 ....
..... ..1..1.1.. ...M............ ... .1 ....
..... .......... ...M............ ... .1 ....
..... .......... ...M............ ... .1 ....
..... ..1..1.1.. ...M............ ... .. ....
..... ..1..1.1.. ...M............ ... .. ....
..... .......... ...M............ ... .. ....
..... .......... ...M............ ... .. ....
---------------------------------------------  // bar 20: C
.1... .......... ...M............ 1.. 1. ....
.1... .......... ...M............ ... 1. ....
.1... .......... ...M............ ... 1. ....
..... .......... ...M............ ... .. ....
..... ..1..1.1.. ...M............ ... .. ....
..... ..1..1.1.. ...M............ ... .. ....
..... .......... ...M............ ... .. ....
..... .......... ................ ... .. ....
..... ..1..1.1.. ....M........... ... .. ....
..... ..1..1.1.. ....M........... ... .. ....
..... .......... ....M........... ... .. ....
..... .......... ................ ... .. ....
---------------------------------------------  // bar 21: Am
..1.. .......... .....M.......... 1.. 11 ....
..1.. .......... .....M.......... ... 11 ....
..1.. .......... .....M.......... ... 11 ....
..... .......... .....M.......... ... .1 ....
..... ...1.1.1.. .....M.......... ... .1 ....
..... ...1.1.1.. .....M.......... ... .1 ....
..... .......... .....M.......... ... .1 ....
..... .......... ................ ... .1 ....
..... ...1.1.1.. ...M............ ... .. ....
..... ...1.1.1.. ...M............ ... .. ....
..... .......... ...M............ ... .. ....
..... .......... ................ ... .. ....
---------------------------------------------  // bar 22: F
1.... .......... .M.............. 1.. 1. ....
1.... .......... .M.............. ... 1. ....
1.... .......... .M.............. ... 1. ....
..... .......... .M.............. ... .. ....
..... ...1.1..1. .M.............. ... .. ....
..... ...1.1..1. .M.............. ... .. ....
..... .......... .M.............. ... .. ....
..... .......... ................ ... .. ....
..... ...1.1..1. ...M............ ... .. ....
..... ...1.1..1. ...M............ ... .. ....
..... .......... ...M............ ... .. ....
..... .......... ................ ... .. ....
---------------------------------------------  // bar 23: C
...1. .......... .M.............. 1.. 11 ....
...1. .......... .M.............. ... 11 ....
...1. .......... .M.............. ... 11 ....
..... .......... ................ ... .1 ....
..... ..1..1.1.. M............... ... .1 ....
..... ..1..1.1.. M............... ... .1 ....
..... .......... M............... ... .1 ....
..... .......... M............... ... .1 ....
..... ..1..1.1.. M............... ... .. ....
..... ..1..1.1.. M............... ... .. ....
..... .......... M............... ... .. ....
..... .......... M............... ... .. ....
---------------------------------------------  // bar 24: G7
.1... .......... M............... 1.. 1. ....
.1... .......... M............... ... 1. ....
.1... .......... M............... ... 1. ....
..... .......... M............... ... .. ....
..... ....1.1.1. M............... ... .. ....
..... ....1.1.1. M............... ... .. ....
..... .......... M............... ... .. ....
..... .......... ................ ... .. ....
..... ....1.1.1. M............... ... .. ....
..... ....1.1.1. M............... ... .. ....
..... .......... M............... ... .. ....
..... .......... ................ ... .. ....
---------------------------------------------  // bar 25: C
...1. .......... ...M.......1.... 1.1 11 11.1
...1. .......... ...M.......1.... ... 11 ....
...1. .......... ...M.......1.... ... 11 ....
..... .......... ...M.......1.... ... .1 ....
..... ..1..1.1.1 ...M.......1.... .1. .1 ....
..... ..1..1.1.1 ...M.......1.... ... .1 ....
..... ..1..1.1.1 ...M.......1.... ... .1 ....
..... .......... ................ ... .1 ....
..... ..1..1.1.1 .....M.......1.. .1. .. ....
..... ..1..1.1.1 .....M.......1.. ... .. ....
..... ..1..1.1.1 .....M.......1.. ... .. ....
..... .......... ................ ... .. ....
---------------------------------------------  // bar 26: G7
.1... .......... ....M.......1... 1.. 1. ....
.1... .......... ....M.......1... ... 1. ....
.1... .......... ....M.......1... ... 1. ....
..... .......... ....M.......1... ... .. ....
..... 1.1.1.1.11 ....M.......1... .1. .. ....
..... 1.1.1.1.11 ....M.......1... ... .. ....
..... 1.1.1.1.11 ....M.......1... ... .. ....
..... .......... ................ ... .. ....
..... 1.1.1.1.11 M.......1....... .1. .. ....
..... 1.1.1.1.11 M.......1....... ... .. ....
..... 1.1.1.1.11 M.......1....... ... .. ....
..... .......... ................ ... .. ....
---------------------------------------------  // bar 27: C
...1. .......... ...M.......1.... 1.. 11 ....
...1. .......... ...M.......1.... ... 11 ....
...1. .......... ...M.......1.... ... 11 ....
..... .......... ...M.......1.... ... .1 ....
..... ..1..1.1.1 ...M.......1.... .1. .1 ....
..... ..1..1.1.1 ...M.......1.... ... .1 ....
..... ..1..1.1.1 ...M.......1.... ... .1 ....
..... .......... ................ ... .1 ....
..... ..1..1.1.1 .....M.......1.. .1. .. ....
..... ..1..1.1.1 .....M.......1.. ... .. ....
..... ..1..1.1.1 .....M.......1.. ... .. ....
..... .......... ................ ... .. ....
---------------------------------------------  // bar 28: G7
.1... .......... ....M.......1... 1.. 1. ....
.1... .......... ....M.......1... ... 1. ....
.1... .......... ....M.......1... ... 1. ....
..... .......... ................ ... .. ....
..... 1.1.1.1.11 .....M.......1.. .1. .. ....
..... 1.1.1.1.11 .....M.......1.. ... .. ....
..... 1.1.1.1.11 .....M.......1.. ... .. ....
..... .......... ................ ... .. ....
..... 1.1.1.1.11 ......M.......1. .1. .. ....
..... 1.1.1.1.11 ......M.......1. ... .. ....
..... 1.1.1.1.11 ......M.......1. ... .. ....
..... .......... ................ ... .. ....
---------------------------------------------  // bar 29: C
...1. .......... ........M......1 1.1 11 ....
...1. .......... ........M......1 ... 11 ....
...1. .......... ........M......1 ... 11 ....
..... .......... ................ ... .1 ....
..... ..1..1.1.1 .....M.......1.. .1. .1 ....
..... ..1..1.1.1 .....M.......1.. ... .1 ....
..... ..1..1.1.1 .....M.......1.. ... .1 ....
..... .......... ................ ... .1 ....
..... ..1..1.1.1 ...M.......1.... .1. .. ....
..... ..1..1.1.1 ...M.......1.... ... .. ....
..... ..1..1.1.1 ...M.......1.... ... .. ....
..... .......... ................ ... .. ....
---------------------------------------------  // bar 30: G7
.1... .......... ....M.......1... 1.. 1. ....
.1... .......... ....M.......1... ... 1. ....
.1... .......... ....M.......1... ... 1. ....
..... .......... ....M.......1... ... .. ....
..... 1.1.1.1.11 ....M.......1... .1. .. ....
..... 1.1.1.1.11 ....M.......1... ... .. ....
..... 1.1.1.1.11 ....M.......1... ... .. ....
..... .......... ................ ... .. ....
..... 1.1.1.1.11 M.......1....... .1. .. ....
..... 1.1.1.1.11 M.......1....... ... .. ....
..... 1.1.1.1.11 M.......1....... ... .. ....
..... .......... ................ ... .. ....
---------------------------------------------  // bar 31: C
...1. .......... ...M.......1.... 1.. 11 ....
...1. .......... ...M.......1.... ... 11 ....
...1. .......... ...M.......1.... ... 11 ....
..... .......... ...M.......1.... ... .1 ....
..... ..1..1.1.1 ...M.......1.... .1. .1 ....
..... ..1..1.1.1 ...M.......1.... ... .1 ....
..... ..1..1.1.1 ...M.......1.... ... .1 ....
..... .......... ...M.......1.... ... .1 ....
..... ..1..1.1.1 ...M.......1.... .1. .. ....
..... ..1..1.1.1 ...M.......1.... ... .. ....
..... ..1..1.1.1 ...M.......1.... ... .. ....
..... .......... ...M.......1.... ... .. ....
---------------------------------------------  // bar 32: C
...1. ..1..1.1.1 ...M.......1.... 1.1 1. ....
...1. ..1..1.1.1 ...M.......1.... ... 1. ....
...1. ..1..1.1.1 ...M.......1.... ... 1. ....
..... ..1..1.1.1 ...M.......1.... ... .. ....
..... ..1..1.1.1 ...M.......1.... ... .. ....
..... ..1..1.1.1 ...M.......1.... ... .. ....
..... ..1..1.1.1 ...M.......1.... ... .. ....
..... .......... ................ ... .. ....
..... .......... ................ ... .. ....
..... .......... ................ ... .. ....
..... .......... ................ ... .. ....
..... .......... ................ ... .. ...1
