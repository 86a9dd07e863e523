// A six-piece burr. Its first piece comes free on move 7.
......
..EE..
..EE..
..FF..
..FF..
......

......
..EE..
AAEEAA
AA..AA
..FF..
......

.CCDD.
.CCED.
AACD.A
AAAAAA
.CCFD.
.CCDD.

.CCDD.
.CCED.
BCEDDB
BCFFDB
.C.FD.
.CCDD.

......
..EE..
BBEEBB
BBBBBB
..FF..
......

......
..EE..
..EE..
..FF..
..FF..
......
