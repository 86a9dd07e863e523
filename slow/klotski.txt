// Klotski in a case. Only the low block, B, fits through the slot at the front.
ZZZZZZ
ZZZZZZ
ZZZZZZ
ZZZZZZ
ZZZZZZ
ZZZZZZ
ZZZZZZ

ZZZZZZ
ZABBCZ
ZABBCZ
ZDEEFZ
ZDGHFZ
ZI..JZ
ZZ..ZZ

ZZZZZZ
ZA..CZ
ZA..CZ
ZDEEFZ
ZDGHFZ
ZI..JZ
ZZZZZZ

ZZZZZZ
ZZZZZZ
ZZZZZZ
ZZZZZZ
ZZZZZZ
ZZZZZZ
ZZZZZZ
