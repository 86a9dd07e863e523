// A bolt, B, behind a corner in its case, A.
AAAA
AAAA
AAAA

AAAA
AB.A
AA.A

AAAA
AAAA
AAAA
