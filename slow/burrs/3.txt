// An 18-piece burr. Its first piece comes free on move 17.
........
........
.MMOOQQ.
.MMOOQQ.
.NNPPRR.
.NNPPRR.
........
........

..GGHH..
..GGHH..
.MG.OHQ.
.MGGHHQ.
.NG..HR.
.NGGPHR.
..GGHH..
..GGHH..

..GGHH..
AA..AAAA
AM..O.QA
CM.....C
CCCCC.CC
EN.PPRRE
EEGE..EE
..GGHH..

..IIJJ..
AAAAA.AA
AM..O.QA
C....J.C
C...CCCC
EN..PJRE
EEEEEEEE
..IIJJ..

..IIJJ..
BB.I.JBB
BM.IOJQB
DDDIJJ.D
DN.IJJ.D
FN.IPJRF
FF.IFJFF
..IIJJ..

..KKLL..
BBBBBBBB
BM..O.QB
D.DDDDDD
D.....DD
FN..PRRF
FFFFFFFF
..KKLL..

..KKLL..
..KKLL..
.M.KOLQ.
.M.KLLQ.
.NNK.LR.
.N.KPLR.
..KKLL..
..KKLL..

........
........
.MMOOQQ.
.MMOOQQ.
.NNPPRR.
.NNPPRR.
........
........
