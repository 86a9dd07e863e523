"""Times builds of apart on a puzzle maker's heavy designs, and checks that their reports agree.

    python3 slow/time.py [--only LOAD] PROGRAM...

Each time is the best of five, with the builds run by turns.
"""
import argparse
import hashlib
import itertools
import pathlib
import re
import subprocess
import sys
import tempfile
import time

here = pathlib.Path(__file__).resolve().parent
examples = here.parent / "examples"


def variants(burr, count):
    """Turns and mirrors a burr. The search takes each variant's slides in a different order."""
    rows = [row for row in burr.read_text().splitlines() if row and not row.startswith("//")]
    ways = itertools.product(itertools.product([0, 7], repeat=3), itertools.permutations(range(3)))
    for flips, axes in itertools.islice(ways, count):
        def cell(*at):
            x, y, z = (at[axis] ^ flip for axis, flip in zip(axes, flips))
            return rows[8 * z + y][x]

        yield "\n".join(
            "".join("".join(cell(x, y, z) for x in range(8)) + "\n" for y in range(8))
            for z in range(8)
        )


def tray(*layers):
    """Puts a floor and a lid of piece Z on some layers, which have spaces between their rows."""
    slab = re.sub(r"\S", "Z", layers[0])
    return "\n".join(layer.replace(" ", "\n") + "\n" for layer in (slab, *layers, slab))


def fits_loads(folder):
    """A low limit leaves little but the searches of two and three pieces, so it's timed too."""
    bends = " ".join([f"Z{'.' * 15}Z {'Z' * 15}.Z Z{'.' * 15}Z Z.{'Z' * 15}"] * 15)
    drawings = {
        "blocks": tray(
            "ZZZZZZ ZABBCZ ZNBBOZ ZDEKFZ ZLGHMZ ZI..JZ ZZ..ZZ",
            "ZZZZZZ ZA..CZ ZN..OZ ZDEKFZ ZLGHMZ ZI..JZ ZZZZZZ",
        ),
        "tray": tray("ZZZZZ ZBACZ ZDEFZ ZG..Z ZZZ.Z", "ZZZZZ Z.ACZ ZDEFZ ZG..Z ZZZZZ"),
        "passage": tray(f"{'Z' * 17} {bends.replace('.', 'A', 1)} {'Z' * 17}"),
    }
    runs = {}
    for name, drawing in drawings.items():
        (folder / name).write_text(drawing)
        for limit in "20", "200", "100000":
            count = "40" if (name, limit) == ("blocks", "100000") else "2000"
            options = ["--fits", "--max-positions", limit, "--max-fits", count]
            runs[f"{name}-{limit}"] = [[*options, folder / name]]

    return runs


def loads(folder):
    burrs = []
    for burr in sorted((here / "burrs").iterdir()):
        for drawing in variants(burr, 25):
            path = folder / f"{len(burrs)}.txt"
            path.write_text(drawing)
            burrs.append([path])

    return {
        "sealed": [[examples / "sealed-klotski.txt"]],
        "klotski": [[here / "klotski.txt"]],
        "cubes": [[examples / "five-cubes.txt"]],
        "burrs": burrs,
        **fits_loads(folder),
    }


def measure(program, runs):
    """Returns the seconds that the runs take, and a digest of their reports and exit codes."""
    start = time.perf_counter()
    results = [subprocess.run([program, *args], stdout=subprocess.PIPE) for args in runs]
    seconds = time.perf_counter() - start
    reports = repr([(result.returncode, result.stdout) for result in results])
    return seconds, hashlib.sha256(reports.encode()).hexdigest()[:12]


parser = argparse.ArgumentParser()
parser.add_argument("--only", action="append")
parser.add_argument("programs", nargs="+")
options = parser.parse_args()
with tempfile.TemporaryDirectory() as folder:
    for name, runs in loads(pathlib.Path(folder)).items():
        if options.only and name not in options.only:
            continue
        turns = [[measure(program, runs) for program in options.programs] for _ in range(5)]
        for program, results in zip(options.programs, zip(*turns)):
            seconds, digest = min(results)
            print(f"{name:14} {seconds:7.3f} s  {digest}  {program}", flush=True)
        if len({digest for turn in turns for _, digest in turn}) > 1:
            sys.exit(f"{name}: the reports differ")
