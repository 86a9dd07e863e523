// An 18-piece burr. Its first piece comes free on move 14.
........
........
.MMOOQQ.
.MMOOQQ.
.NNPPRR.
.NNPPRR.
........
........

..GGHH..
..GGHH..
.M.GOHQ.
.M.G.HQ.
.N.GPHR.
.N.G.HR.
..GGHH..
..GGHH..

..GGHH..
AAAAAAAA
AM..OHQA
C..CCCCC
CCCCPH.C
ENE.PHRE
EEEEEEEE
..GGHH..

..IIJJ..
AAIA.JAA
AMIOOJQA
C.I.CJ.C
CNI.PJ.C
ENI..JRE
EEI..JEE
..IIJJ..

..IIJJ..
BBBBBBBB
BM..OBQB
DDDDDDDD
D...P..D
FN..FRRF
FFFFFFFF
..IIJJ..

..KKLL..
BB...LBB
BM..O.QB
D......D
D...P..D
FN..PRRF
FF....FF
..KKLL..

..KKLL..
..KKLL..
.M.KOLQ.
.MMKOLQ.
.NNKPLR.
.N.K.LR.
..KKLL..
..KKLL..

........
........
.MMOOQQ.
.MMOOQQ.
.NNPPRR.
.NNPPRR.
........
........
