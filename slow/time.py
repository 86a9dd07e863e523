"""Times builds of apart on a puzzle maker's heavy designs, and checks that their reports agree.

    python3 slow/time.py [--only LOAD] PROGRAM...
"""
import argparse
import hashlib
import itertools
import pathlib
import subprocess
import sys
import tempfile
import time

here = pathlib.Path(__file__).resolve().parent
examples = here.parent / "examples"


def variants(burr, count):
    """Turns and mirrors a burr. The search takes each variant's slides in a different order."""
    rows = [row for row in burr.read_text().splitlines() if row and not row.startswith("//")]
    ways = itertools.product(itertools.product([0, 7], repeat=3), itertools.permutations(range(3)))
    for flips, axes in itertools.islice(ways, count):
        def cell(*at):
            x, y, z = (at[axis] ^ flip for axis, flip in zip(axes, flips))
            return rows[8 * z + y][x]

        yield "\n".join(
            "".join("".join(cell(x, y, z) for x in range(8)) + "\n" for y in range(8))
            for z in range(8)
        )


def loads(folder):
    burrs = []
    for burr in sorted((here / "burrs").iterdir()):
        for drawing in variants(burr, 25):
            path = folder / f"{len(burrs)}.txt"
            path.write_text(drawing)
            burrs.append([path])

    return {
        "sealed": [[examples / "sealed-klotski.txt"]],
        "klotski": [[here / "klotski.txt"]],
        "cubes": [[examples / "five-cubes.txt"]],
        "burrs": burrs,
    }


def measure(program, runs):
    """Returns the seconds that the runs take, and a digest of their reports and exit codes."""
    start = time.perf_counter()
    results = [subprocess.run([program, *args], stdout=subprocess.PIPE) for args in runs]
    seconds = time.perf_counter() - start
    reports = repr([(result.returncode, result.stdout) for result in results])
    return seconds, hashlib.sha256(reports.encode()).hexdigest()[:12]


parser = argparse.ArgumentParser()
parser.add_argument("--only", action="append")
parser.add_argument("programs", nargs="+")
options = parser.parse_args()
with tempfile.TemporaryDirectory() as folder:
    for name, runs in loads(pathlib.Path(folder)).items():
        if options.only and name not in options.only:
            continue
        digests = set()
        for program in options.programs:
            seconds, digest = measure(program, runs)
            digests.add(digest)
            print(f"{name:8} {seconds:7.3f} s  {digest}  {program}", flush=True)
        if len(digests) > 1:
            sys.exit(f"{name}: the reports differ")
