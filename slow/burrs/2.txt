// An 18-piece burr. Its first piece comes free on move 15.
........
........
.MMOOQQ.
.MMOOQQ.
.NNPPRR.
.NNPPRR.
........
........

..GGHH..
..GGHH..
.MGGOHQ.
.MGOHHQ.
.NG.PHR.
.NG..HR.
..GGHH..
..GGHH..

..GGHH..
AAAAAAAA
AMA.O.QA
CCCCCCCC
CNGGPCRC
E....E.E
EEEEEEEE
..GGHH..

..IIJJ..
AA.I.JAA
AM.IOJQA
C.II.JQC
CN.IPJRC
E..IPJ.E
EE.I.JEE
..IIJJ..

..IIJJ..
BBBBBBBB
BMM.OQQB
D....DDD
DN..P.RD
FN.....F
FFF...FF
..IIJJ..

..KKLL..
BB....BB
BM..O.QB
DDDDDDDD
DN.KP.RD
F...PL.F
FFFFFFFF
..KKLL..

..KKLL..
..KKLL..
.M.KOLQ.
.M.K.LQ.
.NNKPLR.
.N.KPLR.
..KKLL..
..KKLL..

........
........
.MMOOQQ.
.MMOOQQ.
.NNPPRR.
.NNPPRR.
........
........
