# Reviews

## 2027-01-07, at 31bb4bd
Two bugs, both in time and memory. I saw no wrong verdict, count, step or fit, and no panic. Times are on four cores.

Both use a box of dice whose lid comes off in two moves. Save this as box.py:
```python
# box.py W N: N dice in a box of W by W, under a lid that slides forward 1 and lifts off
import string, sys
w, n = map(int, sys.argv[1:])
dice, wall = iter(string.ascii_letters[:n]), "Z" * (w + 2)
columns = ["".join(next(dice, ".") for _ in range(w)) for _ in range(w)]
tray = ["Z" + "".join(row)[::-1] + "Z" for row in zip(*columns)]
lid = ["Z" + "Y" * w + "Z"] * w + ["Z" + "." * w + "Z"]
layers = [[wall] * (w + 3), [wall, *tray, wall, wall], [wall, *lid, wall],
          [wall] * 2 + ["." * (w + 2)] * (w + 1)]
print("\n\n".join("\n".join(layer) for layer in layers))
```

### Bug 1: a two-move box of dice takes minutes and gigabytes, where a tenth of a second would do
- **Input:** `python3 box.py 6 24 | apart --brief`, which is 26 pieces in 8 by 9 by 4 cells.
- **Right answer:** that the lid, Y, comes free on move 2, within seconds. The program shows that no more is needed. With `--max-positions 100000` it finds that in 0.1 s, and with 1000000 it takes 0.2 s and prints the same report, but for the "Searched" line.
- **What it did:** it took 101 s and 3.8 GB, and searched 53 million positions. The same box, given a quarter turn on the bench, takes 4 or 8 s. `box.py 7 21` and `box.py 7 28` had printed nothing when I ended them, at 9.5 GB and about 30 s. With a limit of 1000000 they come apart in 0.6 and 2.3 s.

README.md warns that many loose pieces can use up memory. I count this all the same, since these searches didn't need the positions, and nothing tells a maker that a limit would get the whole answer.

### Bug 2: a search goes many times past `--max-positions`
- **Input:** `python3 box.py 7 28 | apart --brief --max-positions 1000000`.
- **Right answer:** a search of not much over a million positions. README.md says that it gives up "once it has visited more than N", NOTES.md allows "somewhat past it", and the owner sets a limit to protect the machine.
- **What it did:** it printed "Searched 8,414,468 positions", and took 1.7 GB. `box.py 6 24` with a limit of 100000 searches 630,721. Thirty cubes scattered in a sealed hollow of 5 by 5 by 3, with examples/latch.txt's case and bolt built onto it, searched 14 million at a limit of 1000000. At 10000000 I ended that run, at 9.5 GB.

### Known gaps, for the owner to decide
- **`--fits` can take over a minute on a small design,** since a position's slides aren't charged for. Eighteen cubes on alternate cells of a sealed 6 by 6 tray, with the latch built onto it, took 68 s for 35 fits. Its plain run takes 1 s. README.md says only that such a design "takes longer".
- **A limit doesn't bound the time.** Twenty-eight cubes that fill four rows of a sealed 7 by 7 tray, with the latch, took 52 s at `--max-positions 1000000`.
- **The steps don't say to carry a freed piece away.** If it's left where its step ends, a later slide can run into it, as in 209 of the 580 plans that I followed. NOTES.md has the rule, and README.md now does, but the report doesn't.
- **`--fits` judges just 4 fits of slow/klotski.txt,** and stops after 2 s, so its fixed work can run out well before the usual ten seconds. It does say that it stopped.

### What I tried
- About 1,200 generated burrs, boxes, trays and stretched designs, against a separate search of every subset and distance. I compared the verdict, the moves to every split, the preference for a single piece and the locked counts, and followed each step a cell at a time. On 580 more runs I checked the assembly and its drawings.
- About 4,200 designs against a separate search for fits, with and without `--merge-mirrors`, comparing the report from its "Found" line on, and the exit code. They included hidden pieces, pieces of both hands, and `--max-fits` at the count and one below it.
- About 550 large sliding-block puzzles with like pieces, against `--verify`, and at random limits on one to four cores.
- 357 sealed cases with up to 51 loose pieces. All were called locked, within 6.3 s and 515 MB.
- A byte order mark, CRLF, lone CRs, odd blank lines and bytes, empty input, a folder, a full disk, the report piped back in, options at their extremes, pieces 20,000 cells long, and finely drawn balls, burrs and Soma cubes.
