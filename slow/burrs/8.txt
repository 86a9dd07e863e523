// An 18-piece burr. Its first piece comes free on move 17.
........
........
.MMOOQQ.
.MMOOQQ.
.NNPPRR.
.NNPPRR.
........
........

..GGHH..
..GGHH..
.MG.OHQ.
.MG..HQ.
.NG.HHR.
.NGPPHR.
..GGHH..
..GGHH..

..GGHH..
AAAAAAAA
A...OQQA
CM..CCCC
CCCCC.RC
ENGEPERE
EEEEEEEE
..GGHH..

..IIJJ..
AA.I.AAA
A..IO.QA
CM.I.JCC
C.II.J.C
EN.IPJRE
EE.I.JEE
..IIJJ..

..IIJJ..
BBI..JBB
B...OJQB
DMM..J.D
D.D..J.D
FN.IP.RF
FFFFFFFF
..IIJJ..

..KKLL..
BBBBBBBB
B...O.QB
DM...DDD
DDDDDD.D
FN..PLRF
FF....FF
..KKLL..

..KKLL..
..KKLL..
.MK.OLQ.
.MKKOLQ.
.NNK.LR.
.N.KPLR.
..KKLL..
..KKLL..

........
........
.MMOOQQ.
.MMOOQQ.
.NNPPRR.
.NNPPRR.
........
........
