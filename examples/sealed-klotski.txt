// Klotski's ten blocks, in a case with no way out. They can reach 14,950,080 positions.
ZZZZZZ
ZZZZZZ
ZZZZZZ
ZZZZZZ
ZZZZZZ
ZZZZZZ
ZZZZZZ

ZZZZZZ
ZABBCZ
ZABBCZ
ZDEEFZ
ZDGHFZ
ZI..JZ
ZZZZZZ

ZZZZZZ
ZZZZZZ
ZZZZZZ
ZZZZZZ
ZZZZZZ
ZZZZZZ
ZZZZZZ
