#!/usr/bin/env python3
"""Runs the built program on the fields of fields.py, and checks the files that it saves.

run_checks.py does the checking, with table_checks.py and drawing_checks.py, against model.py.
"""
import itertools
import os
import re
import subprocess
import sys

from drawing_checks import read_svg
from fields import cluster, knotted_field, sparse_field, tiny_field, with_visits
from model import OFF_DETECTOR, OFF_PLATE, Setup
from program import run
from run_checks import check_extended, check_set, check_single

CENTER = (53.125, -27.8)
CROWDED = Setup(stripe=25_000, rotations=(0, 40), is_crowded=True)


def test_clusters():
    for count, center, setup in (
        (200, CENTER, Setup(stripe=90_000, center=CENTER)),
        (200, CENTER, Setup(stripe=90_000)),  # with the default center
        (500, (0.01, -85.0), Setup(stripe=50_000, center=(0.01, -85.0))),  # across 0h
        (10_000, (201.4, -43.0), Setup(stripe=25_000, center=(201.4, -43.0), is_crowded=True)),
    ):
        table = check_single(cluster(count, center), setup).text
        assert int(re.search(r": (\d+) of", table)[1]) > 20


def test_a_close_race_between_rotations():
    """The best mask at 90° totals 2358, so a search that's only close picks the wrong rotation."""
    headline = run(*sparse_field(0, 600, 3_000)).stdout
    assert re.match("Rotation 0°: .* total priority 2360,", headline), headline


def test_sparse_fields():
    sizes = itertools.product((500, 750, 1_000), (1_500, 3_000, 5_000))
    for seed, (count, stripe) in enumerate(sizes):
        check_single(*sparse_field(seed, count, stripe))


def test_knotted_fields():
    for seed in range(30):
        check_single(*knotted_field(seed))


def test_the_example_has_bright_dots():
    """In README.md's example, only the lettering and the legend come after the dots."""
    example = os.path.join(os.path.dirname(os.path.abspath(__file__)), "..", "example")
    lists = f"{example}/targets.csv", f"{example}/stars.csv"
    options = "--scale 2.9 --stripe 90 --out mask".split()
    subprocess.run([os.environ["PROGRAM"], *lists, *options], check=True, capture_output=True)
    layers = list(read_svg("mask/stripes.svg"))
    at = [it.attrib for it in layers].index({"id": "left-out"})
    assert {"target-stripes", "star-stripes"} <= {it.get("id") for it in layers[:at]}
    assert layers[at + 1][0].get("font-family") == "monospace"


def test_tiny_fields():
    """Between them, they have to show every kind of row."""
    seen = "".join(check_single(*tiny_field(seed)).text for seed in range(200))
    for kind in (
        *(rf"- +g\d.* {why}" for why in (OFF_PLATE, OFF_DETECTOR, "to slit", "to star hole")),
        *(f"- +spare.* {why}" for why in (OFF_PLATE, OFF_DETECTOR, "to slit", "to star hole")),
        r"\d +spare \d +no",
        *(f"required star.*: {why}" for why in (OFF_PLATE, OFF_DETECTOR, "stripes too close")),
        "nothing was saved",
    ):
        assert re.search(kind, seen), kind


def test_sets_of_clusters():
    check_set(with_visits(cluster(200, CENTER), 0), Setup(stripe=90_000), 20)
    check_set(with_visits(cluster(10_000, CENTER), 0), CROWDED, 3)


def test_tiny_sets():
    """Between them, they have to show every kind of row."""
    seen = ""
    for seed in range(200, 300):
        entries, setup = tiny_field(seed)
        seen += check_set(with_visits(entries, seed), setup, seed % 20 + 1).text
    for kind in "on mask 1\n", "on masks 1, 2", ",done", "needs another", "fits at no", " 20:":
        assert kind in seen, kind


def test_longer_slits_in_large_fields():
    """In a cluster, few ends have room for all that's asked."""
    check_extended(cluster(200, CENTER), Setup(stripe=90_000), 1_000)
    upright = Setup(stripe=25_000, rotations=(0,))
    check_extended(cluster(500, CENTER), upright, 9_000)
    check_extended(with_visits(cluster(200, CENTER), 0), Setup(stripe=90_000), 2_000, most=4)
    check_extended(*sparse_field(0, 500, 3_000), 20_000)
    check_extended(cluster(10_000, CENTER), CROWDED, 1_000)


def test_longer_slits_in_tiny_fields():
    for seed in range(300, 400):
        entries, setup = tiny_field(seed)
        amount = (1, 2, 3, 5, 60)[seed % 5]
        check_extended(with_visits(entries, seed), setup, amount, most=seed % 4)


if __name__ == "__main__":
    sys.setrecursionlimit(5_000)  # best_total goes one call deeper for each target.
    for name, test in list(globals().items()):
        if name.startswith("test_"):
            test()
