#!/usr/bin/env python3
"""Runs the built program on dense fields, and checks how good their crowded masks are.

To measure more fields than the gate does, give their number: PROGRAM=tmp/main test/crowds.py 600
"""
import concurrent.futures
import math
import os
import random
import subprocess
import sys
import tempfile


def totals(targets, *options):
    """Returns each rotation's total, and whether any is crowded. A target is (ra, dec, priority)."""
    with tempfile.TemporaryDirectory() as folder:
        with open(f"{folder}/targets.csv", "w") as file:
            file.write("name,ra,dec,priority\n")
            file.writelines("G%d,%.6f,%.6f,%d\n" % (at, *it) for at, it in enumerate(targets))
        with open(f"{folder}/stars.csv", "w") as file:
            file.write("name,ra,dec\n")
        usual = "targets.csv stars.csv --scale 2.9 --center 180,0 --out mask".split()
        command = [os.path.abspath(os.environ["PROGRAM"]), *usual, *options]
        subprocess.run(command, cwd=folder, check=True, stdout=subprocess.DEVNULL)
        with open(f"{folder}/mask/table.txt", encoding="utf-8") as file:
            rotations = file.read().split("\n\n")[-1]
    return [int(row.split()[2]) for row in rotations.splitlines()[1:]], "crowded" in rotations


def cluster(count, spread):
    rng = random.Random(1)
    return [(rng.gauss(180, spread), rng.gauss(0, spread), rng.randint(1, 3)) for _ in range(count)]


def dense_field(rng):
    """Returns targets of some shape and some kind of priority, in any order or the best first."""
    gauss, uniform = rng.gauss, rng.uniform
    spread = rng.choice((0.004, 0.01, 0.02, 0.03))
    clumps = [(uniform(-0.05, 0.05), uniform(-0.05, 0.05)) for _ in range(5)]
    place = rng.choice((
        lambda: (gauss(0, spread), gauss(0, spread)),
        lambda: (uniform(-2, 2) * spread, uniform(-2, 2) * spread),
        lambda: (gauss(0, 0.03), gauss(0, spread / 10)),
        lambda: tuple(gauss(it, 0.004) for it in rng.choice(clumps)),
        lambda: (round(gauss(0, spread), 3), round(gauss(0, spread), 3)),
    ))
    priority = rng.choice((
        lambda distance: 1,
        lambda distance: rng.randint(1, 3),
        lambda distance: rng.randint(0, 10),
        lambda distance: rng.randint(1, 1_000_000),
        lambda distance: int(rng.lognormvariate(5, 1.5)),
        lambda distance: 1 + int(1000 * math.exp(-distance / 0.03)),
    ))
    places = [place() for _ in range(rng.choice((4_000, 8_000, 20_000, 50_000)))]
    targets = [(180 + east, north, priority(math.hypot(east, north))) for east, north in places]
    return sorted(targets, key=lambda it: -it[2]) if rng.random() < 0.3 else targets


def share_of_best_part(seed):
    """Any mask of a part of a list is a mask of the whole, which should do nearly as well. Returns
    the ratio of their totals, or None if the field isn't crowded."""
    rng = random.Random(seed)
    stripe, rotation = rng.choice((90, 90, 50, 25, 10, 4)), rng.choice((0, 5, 40, 90))
    options = "--stripe", str(stripe), "--rotations", str(rotation)
    targets = dense_field(rng)
    [whole], is_crowded = totals(targets, *options)
    if not is_crowded:
        return None
    return whole / max(totals(targets[: len(targets) // it], *options)[0][0] for it in (2, 4, 8))


count = int(sys.argv[1]) if sys.argv[1:] else 40
with concurrent.futures.ThreadPoolExecutor(3) as pool:
    shares = enumerate(pool.map(share_of_best_part, range(count)))
    crowded = {seed: share for seed, share in shares if share is not None}
print(f"{len(crowded)} crowded fields got at least {min(crowded.values()):.1%} of their best part.")
poor = {seed: round(share, 2) for seed, share in crowded.items() if share < 0.95}
assert len(crowded) >= count / 2 and not poor, poor

wide, _ = totals(cluster(50_000, 0.03), "--stripe", "90")
assert len(wide) == 36 and min(wide) >= 271, wide
tight, _ = totals(cluster(8_000, 0.004), "--stripe", "90")
assert max(tight) >= 38, tight
