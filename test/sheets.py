#!/usr/bin/env python3
"""Runs the built program on whole fields, and checks the rules on the three files that it saves.

Nothing here comes from the program's code. Positions are worked out again, with vectors.
"""
import math
import os
import random
import subprocess
import xml.etree.ElementTree as xml

SCALE = 2.9
ROUNDING = 0.0011  # The program rounds a center, and half of an odd size, to a micron.


def direction(ra, dec):
    ra, dec = math.radians(ra), math.radians(dec)
    return (math.cos(dec) * math.cos(ra), math.cos(dec) * math.sin(ra), math.sin(dec))


def dot(a, b):
    return sum(p * q for p, q in zip(a, b))


def on_plate(position, center, rotation):
    """Returns millimeters to the right of the plate's center, and above it."""
    toward = direction(*position)
    east = dot(toward, direction(center[0] + 90, 0))
    north = dot(toward, direction(center[0], center[1] + 90))
    distance = math.degrees(math.hypot(east, north) / dot(toward, direction(*center))) * 3600 / SCALE
    bearing = math.atan2(east, north) - math.radians(rotation)
    return (-distance * math.sin(bearing), distance * math.cos(bearing))


def rects(svg, group):
    """Returns (left, right, bottom, top) in microns, with y up."""
    found = []
    for rect in svg.find(f".//*[@id='{group}']"):
        x, y, w, h = (round(float(rect.get(key)) * 1000) for key in ("x", "y", "width", "height"))
        found.append((x, x + w, -y - h, -y))
    return found


def is_at(rect, point):
    middle = ((rect[0] + rect[1]) / 2000, (rect[2] + rect[3]) / 2000)
    return all(abs(p - q) <= ROUNDING for p, q in zip(middle, point))


def is_within(rect, half_width, half_height):
    return max(-rect[0], rect[1]) <= half_width and max(-rect[2], rect[3]) <= half_height


def run(targets, stars, center, stripe):
    with open("targets.csv", "w") as file:
        file.write("name,ra,dec,priority\n")
        file.writelines(f"{name},{ra},{dec},{rank}\n" for name, (ra, dec, rank) in targets.items())
    with open("stars.csv", "w") as file:
        file.write("name,ra,dec\n")
        file.writelines(f"{name},{ra},{dec}\n" for name, (ra, dec) in stars.items())
    options = f"--scale {SCALE} --stripe {stripe} --center {center[0]},{center[1]} --out mask"
    subprocess.run([os.environ["PROGRAM"], "targets.csv", "stars.csv", *options.split()], check=True)


def check(count, center, stripe):
    rng = random.Random(count)

    def near(east, north):
        return ((center[0] + east / math.cos(math.radians(center[1]))) % 360, center[1] + north)

    targets = {
        f"g<{i}>&": (*near(rng.uniform(-0.08, 0.08), rng.uniform(-0.08, 0.08)), rng.randint(0, 10))
        for i in range(count)
    }
    stars = {"s1": near(0.04, 0.03), "s2": near(-0.045, 0.01), "s3": near(0.01, -0.064)}
    run(targets, stars, center, stripe)

    with open("mask/table.txt", encoding="utf-8") as file:
        sections = file.read().split("\n\n")
    target_rows, star_rows, rotation_rows = (
        [line.split() for line in section.splitlines()[1:]] for section in sections[2:]
    )
    plate = xml.parse("mask/plate.svg").getroot()
    preview = xml.parse("mask/stripes.svg").getroot()
    holes = rects(plate, "holes")
    stripes = rects(preview, "target-stripes") + rects(preview, "star-stripes")

    # Every target is listed once, every star has a hole, and the holes are numbered from 1.
    assert sorted(row[1] for row in target_rows) == sorted(targets)
    assert sorted(row[1] for row in star_rows if row[0] != "-") == sorted(stars)
    cut = [row for row in target_rows + star_rows if row[0] != "-"]
    assert [int(row[0]) for row in cut] == list(range(1, len(holes) + 1))
    assert len(stripes) == len(holes) > 20

    # The chosen rotation has the highest total, and that's the total of the slits.
    [chosen] = [row for row in rotation_rows if row[3:] and row[3].startswith("chosen")]
    total = sum(targets[row[1]][2] for row in cut if row[1] in targets)
    assert len(rotation_rows) == 36
    assert total == int(chosen[2]) == max(int(row[2]) for row in rotation_rows if row[2] != "-")

    # The plate is at full size, and each hole and stripe is where its object's light falls.
    view = plate.get("viewBox").split()
    assert (plate.get("width"), plate.get("height")) == (view[2] + "mm", view[3] + "mm")
    for row, hole, band in zip(cut, holes, stripes):
        is_target = row[1] in targets
        position = targets[row[1]][:2] if is_target else stars[row[1]]
        point = on_plate(position, center, float(chosen[0].rstrip("°")))
        assert is_at(hole, point) and is_at(band, point), row
        assert is_at(hole, (float(row[5]), float(row[6]))), row
        assert (hole[1] - hole[0], hole[3] - hole[2]) == ((345, 2759) if is_target else (1379, 1379))
        assert band[1] - band[0] == stripe * 1000 and band[2:] == hole[2:], row
        assert is_within(hole, 75_000, 75_000), row
        assert is_within(band if is_target else hole, 110_000, 75_000), row

    for i, a in enumerate(stripes):
        for b in stripes[:i]:
            assert max(a[0] - b[1], b[0] - a[1], a[2] - b[3], b[2] - a[3]) >= 300, (a, b)


check(200, (53.125, -27.8), stripe=90)
check(500, (0.01, -85.0), stripe=50)  # across 0h, and near the pole
check(10_000, (201.4, -43.0), stripe=25)  # too crowded for one sweep
