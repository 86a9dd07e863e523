// A six-piece burr with many hollows. Its pieces fit together in 528 ways.
......
..EE..
..EE..
..FF..
..FF..
......

......
..EE..
AA..AA
AAAAAA
..FF..
......

.CCDD.
.CE.D.
AC.DDA
AC..AA
.CFFD.
.CCDD.

.CCDD.
.CE.D.
B.EEDB
BCFDDB
.CFFD.
.CCDD.

......
..EE..
BBBBBB
BB.BBB
..FF..
......

......
..EE..
..EE..
..FF..
..FF..
......
