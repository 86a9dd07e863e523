// An 18-piece burr. Its first piece comes free on move 15.
........
........
.MMOOQQ.
.MMOOQQ.
.NNPPRR.
.NNPPRR.
........
........

..GGHH..
..GGHH..
.MGOH.Q.
.MG.H.Q.
.NG.H.R.
.NGPH.R.
..GGHH..
..GGHH..

..GGHH..
AAAA..AA
AMAO..QA
CM..CCCC
C......C
EN.P..RE
EE...EEE
..GGHH..

..IIJJ..
AAIAAAAA
AMIO..QA
CM.CC..C
CCCC...C
ENEP.ERE
EEEEEEEE
..IIJJ..

..IIJJ..
BBBIJJBB
BMIOJJQB
D.I.J..D
D.I.J..D
FNIPJ.RF
FFI.J.FF
..IIJJ..

..KKLL..
BBBBBBBB
BMKOBBQB
DDDDDDDD
D..DDD.D
FN.P..RF
FFFFFFFF
..KKLL..

..KKLL..
..KKLL..
.MKOLQQ.
.MK.LQQ.
.NK.L.R.
.NKPL.R.
..KKLL..
..KKLL..

........
........
.MMOOQQ.
.MMOOQQ.
.NNPPRR.
.NNPPRR.
........
........
