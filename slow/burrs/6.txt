// An 18-piece burr. Its first piece comes free on move 18.
........
........
.MMOOQQ.
.MMOOQQ.
.NNPPRR.
.NNPPRR.
........
........

..GGHH..
..GGHH..
.MG.HHQ.
.MGO.HQ.
.NG..HR.
.NGPHHR.
..GGHH..
..GGHH..

..GGHH..
AA....AA
AMM...QA
C..O...C
C.....RC
ENEPP.RE
EEEE..EE
..GGHH..

..IIJJ..
AAAAAAAA
AMI.A.QA
C..O...C
CCCCCCCC
ENIPP.RE
EEIEEEEE
..IIJJ..

..IIJJ..
BBIB.JBB
BMI..JQB
D.IO.J.D
D.II.J.D
FNI.PJRF
FFFFFJFF
..IIJJ..

..KKLL..
BBBBBBBB
BM.O..QB
DD.O...D
DDDDDDDD
FN..PFRF
FF..FFFF
..KKLL..

..KKLL..
..KKLL..
.MKO.LQ.
.MK..LQ.
.NKK.LR.
.N.KPLR.
..KKLL..
..KKLL..

........
........
.MMOOQQ.
.MMOOQQ.
.NNPPRR.
.NNPPRR.
........
........
