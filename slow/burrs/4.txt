// An 18-piece burr. Its first piece comes free on move 17.
........
........
.MMOOQQ.
.MMOOQQ.
.NNPPRR.
.NNPPRR.
........
........

..GGHH..
..GGHH..
.MGOH.Q.
.MG.HQQ.
.NGGH.R.
.NGPHRR.
..GGHH..
..GGHH..

..GGHH..
AAAAAAAA
AM.O..QA
C..O...C
CCCCCC.C
ENNPPRRE
EEEEEEEE
..GGHH..

..IIJJ..
AA...JAA
AM.O..QA
CM.....C
CC...CCC
EN..P.RE
EE....EE
..IIJJ..

..IIJJ..
BBI.JJBB
BMIO.JQB
DDI..J.D
DNI..J.D
FNI.PJRF
FFI..JFF
..IIJJ..

..KKLL..
BBBBBBBB
BMBO..QB
D..DO..D
DDDDDDDD
FNK.PLRF
FFFFFFFF
..KKLL..

..KKLL..
..KKLL..
.MKO.LQ.
.MK.OLQ.
.NKK.LR.
.NK.PLR.
..KKLL..
..KKLL..

........
........
.MMOOQQ.
.MMOOQQ.
.NNPPRR.
.NNPPRR.
........
........
