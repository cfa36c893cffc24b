#!/usr/bin/env python3
"""Runs the built program on dense fields, and checks how good their crowded masks are."""
import os
import random
import subprocess
import tempfile


def totals(targets, *options):
    """Returns each rotation's total, and whether any is crowded. A target is (ra, dec, priority)."""
    with tempfile.TemporaryDirectory() as folder:
        with open(f"{folder}/targets.csv", "w") as file:
            file.write("name,ra,dec,priority\n")
            file.writelines("G%d,%.6f,%.6f,%d\n" % (at, *it) for at, it in enumerate(targets))
        with open(f"{folder}/stars.csv", "w") as file:
            file.write("name,ra,dec\n")
        usual = "targets.csv stars.csv --scale 2.9 --center 180,0 --out mask".split()
        command = [os.path.abspath(os.environ["PROGRAM"]), *usual, *options]
        subprocess.run(command, cwd=folder, check=True, stdout=subprocess.DEVNULL)
        with open(f"{folder}/mask/table.txt", encoding="utf-8") as file:
            rotations = file.read().split("\n\n")[-1]
    return [int(row.split()[2]) for row in rotations.splitlines()[1:]], "crowded" in rotations


def cluster(count, spread):
    rng = random.Random(1)
    return [(rng.gauss(180, spread), rng.gauss(0, spread), rng.randint(1, 3)) for _ in range(count)]


wide, _ = totals(cluster(50_000, 0.03), "--stripe", "90")
assert len(wide) == 36 and min(wide) >= 271, wide
tight, _ = totals(cluster(8_000, 0.004), "--stripe", "90")
assert max(tight) >= 38, tight
