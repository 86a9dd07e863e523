# Reviews

## 2027-01-07, at 31bb4bd
Two bugs, both in time and memory. I saw no wrong verdict, count, step or fit, and no panic. Times are on four cores.

Both use a box of dice whose lid comes off in two moves. Save this as box.py:
```python
# box.py W N: N dice in a box of W by W, under a lid that slides forward 1 and lifts off
import string, sys
w, n = map(int, sys.argv[1:])
dice, wall = iter(string.ascii_letters[:n]), "Z" * (w + 2)
columns = ["".join(next(dice, ".") for _ in range(w)) for _ in range(w)]
tray = ["Z" + "".join(row)[::-1] + "Z" for row in zip(*columns)]
lid = ["Z" + "Y" * w + "Z"] * w + ["Z" + "." * w + "Z"]
layers = [[wall] * (w + 3), [wall, *tray, wall, wall], [wall, *lid, wall],
          [wall] * 2 + ["." * (w + 2)] * (w + 1)]
print("\n\n".join("\n".join(layer) for layer in layers))
```

### Bug 1: a two-move box of dice takes minutes and gigabytes, where a tenth of a second would do
- **Input:** `python3 box.py 6 24 | apart --brief`, which is 26 pieces in 8 by 9 by 4 cells.
- **Right answer:** that the lid, Y, comes free on move 2, within seconds. The program shows that no more is needed. With `--max-positions 100000` it finds that in 0.1 s, and with 1000000 it takes 0.2 s and prints the same report, but for the "Searched" line.
- **What it did:** it took 101 s and 3.8 GB, and searched 53 million positions. The same box, given a quarter turn on the bench, takes 4 or 8 s. `box.py 7 21` and `box.py 7 28` had printed nothing when I ended them, at 9.5 GB and about 30 s. With a limit of 1000000 they come apart in 0.6 and 2.3 s.

README.md warns that many loose pieces can use up memory. I count this all the same, since these searches didn't need the positions, and nothing tells a maker that a limit would get the whole answer.

### Bug 2: a search goes many times past `--max-positions`
- **Input:** `python3 box.py 7 28 | apart --brief --max-positions 1000000`.
- **Right answer:** a search of not much over a million positions. README.md says that it gives up "once it has visited more than N", NOTES.md allows "somewhat past it", and the owner sets a limit to protect the machine.
- **What it did:** it printed "Searched 8,414,468 positions", and took 1.7 GB. `box.py 6 24` with a limit of 100000 searches 630,721. Thirty cubes scattered in a sealed hollow of 5 by 5 by 3, with examples/latch.txt's case and bolt built onto it, searched 14 million at a limit of 1000000. At 10000000 I ended that run, at 9.5 GB.

### Known gaps, for the owner to decide
- **`--fits` can take over a minute on a small design,** since a position's slides aren't charged for. Eighteen cubes on alternate cells of a sealed 6 by 6 tray, with the latch built onto it, took 68 s for 35 fits. Its plain run takes 1 s. README.md says only that such a design "takes longer".
- **A limit doesn't bound the time.** Twenty-eight cubes that fill four rows of a sealed 7 by 7 tray, with the latch, took 52 s at `--max-positions 1000000`.
- **The steps don't say to carry a freed piece away.** If it's left where its step ends, a later slide can run into it, as in 209 of the 580 plans that I followed. NOTES.md has the rule, and README.md now does, but the report doesn't.
- **`--fits` judges just 4 fits of slow/klotski.txt,** and stops after 2 s, so its fixed work can run out well before the usual ten seconds. It does say that it stopped.

### What I tried
- About 1,200 generated burrs, boxes, trays and stretched designs, against a separate search of every subset and distance. I compared the verdict, the moves to every split, the preference for a single piece and the locked counts, and followed each step a cell at a time. On 580 more runs I checked the assembly and its drawings.
- About 4,200 designs against a separate search for fits, with and without `--merge-mirrors`, comparing the report from its "Found" line on, and the exit code. They included hidden pieces, pieces of both hands, and `--max-fits` at the count and one below it.
- About 550 large sliding-block puzzles with like pieces, against `--verify`, and at random limits on one to four cores.
- 357 sealed cases with up to 51 loose pieces. All were called locked, within 6.3 s and 515 MB.
- A byte order mark, CRLF, lone CRs, odd blank lines and bytes, empty input, a folder, a full disk, the report piped back in, options at their extremes, pieces 20,000 cells long, and finely drawn balls, burrs and Soma cubes.

## 2027-01-07, a second review, at 83e6b93
One more bug, in time and memory. I saw no wrong verdict, count or fit. The code hasn't changed since the review above, so its two bugs stand. Times are on four cores.

### Bug 3: Klotski with more small blocks runs out of memory, where a second would do
- **Input:** slow/klotski.txt, with three of its dominoes cut in half. That's 14 pieces in 6 by 7 by 4 cells:

      sed 's/DEEF/DEKF/; s/DGHF/LGHM/' slow/klotski.txt | apart --brief

- **Right answer:** that B comes free on move 21 and the rest stay locked in, within seconds. Like pieces can stand for each other, so there are under 37,000 arrangements to look at. A separate search of those, with the same moves, takes 0.4 s on one core. It agrees with the program on the three rows below that the program finishes.
- **What it did:** it had printed nothing when I ended it, at 83 s and 16 GB. Unlike in bug 1, a limit doesn't help. `--max-positions 100000000` ends undecided, after 32 s and 5.2 GB. With the slot closed, the same blocks are called locked in 0.05 s.

These are all in a case like slow/klotski.txt's, where only the low block, B, fits through the slot. In the last two, the slot is one cell wide, at the front right.

| The tray's rows | B is free on move | The separate search | `apart` |
|-|-|-|-|
| `ABBC ABBC DEKF DGHF I..J` | 23 | 0.4 s | 1.6 s, 200 MB |
| `ABBC ABBC DEEF KGHL I..J` | 25 | 0.8 s | 50 s, 4.2 GB |
| `ABBC NBBO DEKF LGHM I..J` | 13 | 0.03 s | Ended at 44 s and 10 GB |
| `BACD EFGH IJKL MNO.` | 17 | 0.01 s | 15 s, 5 GB |
| `BACDE FGHIJ KLMNO PQRS.` | 21 | 0.01 s | Ended at 34 s and 10 GB |

README.md warns that many loose pieces can use up memory. I count this all the same, since these are ordinary sliding-block puzzles, they take far fewer moves than the one that it times at 0.8 s, and it says that like pieces "make a search much quicker".

### Known gaps, for the owner to decide
- **A design that's plainly locked gets no verdict if no one piece traps all the rest.** README.md says so, and a cure needs a new line in the report, so I don't count it. But two pieces that are locked by themselves already show that a design can't be assembled.
  - A box of 9 by 9 by 4 has its lid caught under a lip by mistake, and seven unlike pieces of 1 to 4 cells inside. It had printed nothing at 120 s and 8.6 GB, and is undecided with a limit of 1000000. The empty box is called locked at once, and with the lid drawn as part of the box it takes 1 s.
  - A chain of six links takes 93 s and 2.2 GB. Seven had printed nothing at 229 s and 16 GB. Two are called locked at once. Each link is a ring of 7 by 5 cells, 4 along from the last, and they lie flat and on edge by turns.
- **`apart --help > /dev/full` exits with 101,** which README.md keeps for a bug. A report that can't be written exits with 2, as it should.

### What I tried
- About 1,500 generated trays and hollows, against a separate search. They had like pieces, cases of one or two pieces, pins that made up to 52 pieces, tails of up to 1,100 cells, and runs of about 64 and 255 cells. I compared the moves to 1,280 splits, 867 locked counts of up to 1.5 million positions, and the piece that's named as trapping the rest. Each ran at a random limit, on one core and on 2 to 40 (by `STET_CORES`), with the same report.
- About 3,300 burrs, blocks and trays with `--fits`, mixing `--max-positions`, `--verify`, `--max-fits` and `--merge-mirrors`. The drawn fit and the shown one got the same grade as in a plain run. A whole tally stayed the same when the drawing was turned, mirrored and relettered, or replaced by the shown fit. Reports were the same on 1 to 16 cores, and without `--merge-mirrors` the same as at 6d3dbec. No run was much slower with that option.
- `--fits` on each of examples/, drawn 1, 3 and 8 times as finely. All ended within 12 s.
- A screw in a nut of 120 cells each way (4 s), a jigsaw of 48 pieces in 800 by 600 (3 s), and a bolt in a maze of 301 by 301 that takes 2,510 moves (19 s).
- A file cut short at every byte, reached through a link, given twice, sent slowly or in UTF-16, odd file names, and a closed input or output.
