// An 18-piece burr. Its first piece comes free on move 17.
........
........
.MMOOQQ.
.MMOOQQ.
.NNPPRR.
.NNPPRR.
........
........

..GGHH..
..GGHH..
.MG.OHQ.
.MG..HQ.
.NGPHHR.
.NGGPHR.
..GGHH..
..GGHH..

..GGHH..
AAAAAAAA
A...OQQA
CM..CCCC
CCCCC.RC
ENG.PHRE
EEEEEEEE
..GGHH..

..IIJJ..
AA.I.AAA
A..IO.QA
CM.I..CC
C.II.J.C
EN.IPJRE
EEII.JEE
..IIJJ..

..IIJJ..
BBI..JBB
B...OJQB
DMM..J.D
D.D.DJ.D
FN.IP.RF
FFFFFFFF
..IIJJ..

..KKLL..
BBBBBBBB
B...O.QB
DM...DDD
DDDDDD.D
FN..PLRF
FF....FF
..KKLL..

..KKLL..
..KKLL..
.MKKOLQ.
.MKK.LQ.
.NNK.LR.
.N.KPLR.
..KKLL..
..KKLL..

........
........
.MMOOQQ.
.MMOOQQ.
.NNPPRR.
.NNPPRR.
........
........
