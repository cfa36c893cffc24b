#!/usr/bin/env python3
"""Runs the built program on whole fields, and checks the rules on the files that it saves.

Nothing here comes from the program's code. Positions are worked out again, with vectors. Lengths
are in microns, and a rectangle is (left, right, bottom, top), with y up.
"""
import cmath
import collections
import csv
import dataclasses
import functools
import glob
import itertools
import math
import os
import random
import re
import shutil
import statistics
import subprocess
import sys
import unicodedata
import xml.etree.ElementTree as xml

SVG = "{http://www.w3.org/2000/svg}"
OFF_PLATE = "off the usable plate"
OFF_DETECTOR = "runs off the detector"
TOO_CLOSE = r"stripe too close to (.*) (\d+) \((.*)\)"

# `rank` is a target's priority, or "yes" or "no" for whether a star is required.
Entry = collections.namedtuple("Entry", "ra dec rank visits", defaults=[1])
Hole = collections.namedtuple("Hole", "center opening stripe misfit")


@dataclasses.dataclass
class Setup:
    """The defaults are the program's, at this scale. `options` tells it about any other sizes."""
    stripe: int
    scale: float = 2.9
    plate: tuple = (160_000, 160_000)
    margin: int = 5_000
    detector: tuple = (220_000, 150_000)
    slit: tuple = (345, 2_759)
    star_box: int = 1_379
    gap: int = 300
    rotations: tuple = tuple(range(0, 180, 5))
    center: tuple = None
    extend: int = 0  # what's asked for at each end of a slit
    options: str = ""
    is_crowded: bool = False  # whether the program is expected to give up on the best total


def is_target(entry):
    return isinstance(entry.rank, int)


def direction(ra, dec):
    ra, dec = math.radians(ra), math.radians(dec)
    return (math.cos(dec) * math.cos(ra), math.cos(dec) * math.sin(ra), math.sin(dec))


def dot(a, b):
    return sum(p * q for p, q in zip(a, b))


def middle(targets):
    x, y, z = map(statistics.median, zip(*(direction(it.ra, it.dec) for it in targets)))
    ra, dec = math.degrees(math.atan2(y, x)) % 360, math.degrees(math.atan2(z, math.hypot(x, y)))
    return (round(ra, 6), round(dec, 6))


def on_plate(entry, setup, rotation):
    """Returns how far the light falls to the right of the plate's center, and above it."""
    toward, (ra, dec) = direction(entry.ra, entry.dec), setup.center
    east, north = dot(toward, direction(ra + 90, 0)), dot(toward, direction(ra, dec + 90))
    arcseconds = math.degrees(math.hypot(east, north) / dot(toward, direction(ra, dec))) * 3600
    distance = arcseconds / setup.scale * 1000
    bearing = math.atan2(east, north) - math.radians(rotation)
    return (round(-distance * math.sin(bearing)), round(distance * math.cos(bearing)))


def around(point, width, height):
    x, y = point
    return (x - width // 2, x + (width + 1) // 2, y - height // 2, y + (height + 1) // 2)


def is_within(rect, size, margin=0):
    left, right, bottom, top = around((0, 0), *size)
    return min(rect[0] - left, right - rect[1], rect[2] - bottom, top - rect[3]) >= margin


def hole_for(entry, setup, rotation):
    point = on_plate(entry, setup, rotation)
    width, height = setup.slit if is_target(entry) else (setup.star_box, setup.star_box)
    opening, stripe = around(point, width, height), around(point, setup.stripe, height)
    misfit = None
    if not is_within(opening, setup.plate, setup.margin):
        misfit = OFF_PLATE
    elif not is_within(stripe if is_target(entry) else opening, setup.detector):
        misfit = OFF_DETECTOR
    return Hole(point, opening, stripe, misfit)


def clash(one, other, setup):
    a, b = one.stripe, other.stripe
    return max(a[0] - b[1], b[0] - a[1], a[2] - b[3], b[2] - a[3]) < setup.gap


def microns(text):
    return round(float(text) * 1000)


def rect_of(element):
    x, y, w, h = (microns(element.get(key)) for key in ("x", "y", "width", "height"))
    return (x, x + w, -y - h, -y)


def rects(svg, group):
    return [rect_of(it) for it in svg.find(f".//*[@id='{group}']")]


def overlap(a, b):
    return a[0] < b[1] and b[0] < a[1] and a[2] < b[3] and b[2] < a[3]


def inked(text, svg):
    """The rectangle that a text can cover, in the widest of the usual monospaced fonts."""
    x, y, size = (microns(text.get(key)) for key in ("x", "y", "font-size"))
    columns = sum(1 + (unicodedata.east_asian_width(char) == "W") for char in text.text)
    width = 0.603 * size * columns
    assert text in svg.find(".//*[@font-family='monospace']").iter()
    ends_at_x = any(text in group for group in svg.iterfind(".//*[@text-anchor='end']"))
    left, right = (x - width, x) if ends_at_x else (x, x + width)
    return (left, right, -y - 0.21 * size, -y + 0.76 * size)


def rows(table):
    """Returns the cells that aren't blank, of each row below the headings."""
    return [re.split(" {2,}", line.strip()) for line in table.splitlines()[1:]]


def run(entries, setup, *more_options):
    for path, column in ("targets.csv", "priority"), ("stars.csv", "required"):
        with open(path, "w", encoding="utf-8") as file:
            file.write(f"name,ra,dec,{column},visits\n")
            for name, entry in entries.items():
                if is_target(entry) == (column == "priority"):
                    file.write(f"{name},{entry.ra},{entry.dec},{entry.rank},{entry.visits}\n")
    options = f"--scale {setup.scale} --stripe {setup.stripe / 1000} --out mask {setup.options}"
    if setup.center:
        options += f" --center {setup.center[0]},{setup.center[1]}"
    if setup.extend:
        options += f" --extend {setup.extend * setup.scale / 1000}"
    command = [os.environ["PROGRAM"], "targets.csv", "stars.csv", *options.split(), *more_options]
    return subprocess.run(command, capture_output=True, encoding="utf-8")


def check_drawings(cut, entries, setup, suffix):
    """`cut` has each hole by its object's name, in the order of their numbers."""
    plate = xml.parse(f"mask/plate{suffix}.svg").getroot()
    preview = xml.parse(f"mask/stripes{suffix}.svg").getroot()

    # The plate is at full size, and each hole and stripe is where its object's light falls.
    view = plate.get("viewBox").split()
    assert (plate.get("width"), plate.get("height")) == (view[2] + "mm", view[3] + "mm")
    assert not any("transform" in element.attrib for element in plate.iter())
    assert rects(plate, "outline") == [around((0, 0), *setup.plate)]
    assert rects(plate, "holes") == [hole.opening for hole in cut.values()]
    assert rects(preview, "detector") == [around((0, 0), *setup.detector)]
    for group, of_targets in ("target-stripes", True), ("star-stripes", False):
        stripes = [cut[name].stripe for name in cut if is_target(entries[name]) == of_targets]
        assert rects(preview, group) == stripes

    # On the plate, no number touches another, or a hole.
    numbers = check_numbers(plate, r"(\d+)(?: \((.*)\))?", cut, setup)
    marks = numbers + [hole.opening for hole in cut.values()]
    assert not any(overlap(a, b) for a, b in itertools.combinations(marks, 2))

    # The preview's numbers are black, so they only show on a stripe.
    numbers = check_numbers(preview, r"(\d+)(?: · (.*))?", cut, setup)
    for number, (name, hole) in zip(numbers, cut.items()):
        assert is_within(number, setup.detector), name
        left, right, bottom, top = hole.stripe
        assert left <= number[0] <= number[1] <= right, name
        assert bottom <= number[2] <= number[3] <= top, name


def check_numbers(svg, form, cut, setup):
    """Each hole has the table's number beside it, and a name only if it's the right one. Returns
    the rectangles that they cover."""
    labels = [(re.fullmatch(form, text.text), text) for text in svg.iter(SVG + "text")]
    labels = sorted(((int(m[1]), m[2], text) for m, text in labels if m), key=lambda it: it[0])
    assert [number for number, _, _ in labels] == list(range(1, len(cut) + 1))
    for (number, shown, text), (name, hole) in zip(labels, cut.items()):
        x, y, size = (microns(text.get(key)) for key in ("x", "y", "font-size"))
        left, right, bottom, top = hole.opening
        assert shown in (None, name), name
        assert left - size <= x <= right + size, name
        assert abs(-y - hole.center[1]) <= size / 2, name

        # It's only made small for want of room. Sizes are rounded down to a micron.
        room = (min(setup.stripe, setup.detector[0]) - (right - left)) // 2
        usual = min(0.8 * min(top - bottom, setup.slit[1]), setup.plate[0] / 100)
        assert size >= int(min(usual, room / (len(str(number)) + 1))), name
    return [inked(text, svg) for _, _, text in labels]


def check_dots(path, cut, entries, setup, rotation):
    """Each target that was left out has a dot, if it's in view, and nothing else has."""
    left, right, bottom, top = around((0, 0), *map(max, setup.plate, setup.detector))
    left_out = (entry for name, entry in entries.items() if is_target(entry) and name not in cut)
    places = (on_plate(entry, setup, rotation) for entry in left_out)
    dots = xml.parse(path).getroot().find(".//*[@id='left-out']")
    assert [(microns(it.get("cx")), -microns(it.get("cy"))) for it in dots] == [
        (x, y) for x, y in places if left <= x <= right and bottom <= y <= top
    ]


def check_nothing_is_hidden(path, cut, setup):
    """Whatever the dots are painted over is still plain to see, and so is what's painted on them."""
    svg = xml.parse(path).getroot()
    order = list(svg.iter())
    dots = svg.find(".//*[@id='left-out']")
    earlier = order[: order.index(dots)]
    assert not any(it.tag == SVG + "text" for it in earlier)

    def rects_among(elements):
        return {rect_of(it) for it in elements if it.tag == SVG + "rect"}

    beneath = rects_among(earlier) - rects_among(order[len(earlier) :])
    if any(hole.stripe not in beneath for hole in cut.values()):
        # A pale stripe wouldn't stand out from a pale patch.
        assert float(dots.get("opacity", 1)) <= 0.3
    if not len(dots):
        return

    radius = microns(dots[0].get("r")) + microns(dots[0].get("stroke-width")) / 2
    centers = [(microns(it.get("cx")), -microns(it.get("cy"))) for it in dots]
    detector = around((0, 0), *setup.detector)
    for name, hole in cut.items():
        for left, right, bottom, top in beneath & {hole.stripe, hole.opening}:
            left, right = max(left, detector[0]), min(right, detector[1])
            level = [it for it in centers if bottom - radius < it[1] < top + radius]
            points = [
                (left + (right - left) * (at * 0.618034 % 1), bottom + (top - bottom) * at / 200)
                for at in range(200)
            ]
            hidden = sum(any(math.dist(it, dot) < radius for dot in level) for it in points)
            assert hidden <= 100, f"{hidden // 2}% of the stripe or the hole of {name} is hidden"


def check_compass(path, setup, rotation):
    """Each arm points to where light from that side of the center falls, and has its letter."""
    svg = xml.parse(path).getroot()
    arms = svg.find(".//*[@stroke-linecap]")
    letters = [text for text in svg.iter(SVG + "text") if text.text in ("N", "E")]
    assert len(arms) == 2 and [text.text for text in letters] == ["N", "E"]
    for arm, letter, side in zip(arms, letters, ((0, 0.01), (0.01, 0))):
        x, y = on_plate(near(setup.center, *side, 0), setup, rotation)
        start, end = (complex(microns(arm.get(f"x{i}")), -microns(arm.get(f"y{i}"))) for i in "12")
        baseline = complex(microns(letter.get("x")), -microns(letter.get("y")))
        for tip in end, baseline + 0.36j * microns(letter.get("font-size")):
            # Each end is rounded to a micron, and so is the place of the light.
            slack = 1.5 / abs(tip - start) + 1 / math.hypot(x, y) + 0.002
            assert abs(cmath.phase((tip - start) / complex(x, y))) <= slack, (path, rotation)


def check_entries(entry_rows, entries, setup, rotation):
    """Checks each target's row and each star's. Returns the holes that were cut, by name."""
    holes = {name: hole_for(entry, setup, rotation) for name, entry in entries.items()}

    # Everything is listed once, and the holes are numbered from 1.
    assert sorted(row[1] for row in entry_rows) == sorted(entries)
    numbered = [row for row in entry_rows if row[0] != "-"]
    assert [int(row[0]) for row in numbered] == list(range(1, len(numbered) + 1))
    cut = {row[1]: holes[row[1]] for row in numbered}

    for number, name, rank, ra, dec, *rest in entry_rows:
        entry, hole = entries[name], holes[name]
        assert rank == str(entry.rank), name
        assert (float(ra), float(dec)) == (round(entry.ra, 6), round(entry.dec, 6)), name
        if number != "-":
            assert hole.misfit is None and tuple(map(microns, rest)) == hole.center, name
            assert not any(clash(hole, cut[other], setup) for other in cut if other != name), name
            continue

        # What was left out isn't a required star, and the reason that's given is true.
        assert entry.rank != "yes", name
        [reason] = rest
        if hole.misfit:
            assert reason == hole.misfit, name
            continue
        kind, blamed, other = re.fullmatch(TOO_CLOSE, reason).groups()
        assert numbered[int(blamed) - 1][1] == other and clash(hole, cut[other], setup), name
        assert kind == ("slit" if is_target(entries[other]) else "star hole"), name
        assert not (is_target(entry) and entries[other].rank == "no"), name
    return cut


def with_ends(hole, top, bottom):
    opening, stripe = (rect[:2] + (bottom, top) for rect in (hole.opening, hole.stripe))
    return hole._replace(opening=opening, stripe=stripe)


def check_ends(planned, ends, setup):
    """`ends` has the table's top and bottom for each slit. Returns the holes with those ends."""
    cut = {name: with_ends(it, *ends[name]) if name in ends else it for name, it in planned.items()}

    def is_allowed(name, hole, holes):
        return (
            is_within(hole.opening, setup.plate, setup.margin)
            and is_within(hole.stripe, setup.detector)
            and not any(clash(hole, holes[other], setup) for other in holes if other != name)
        )

    for name, (top, bottom) in ends.items():
        assert is_allowed(name, cut[name], cut), name
        low, high = planned[name].opening[2:]
        for added, is_top in (top - high, True), (low - bottom, False):
            assert 0 <= added <= setup.extend, name
            if added == setup.extend:
                continue

            def moved(hole, by):
                was_bottom, was_top = hole.opening[2:]
                return with_ends(hole, was_top + by * is_top, was_bottom - by * (not is_top))

            # An end that's short couldn't go a micron further.
            assert not is_allowed(name, moved(cut[name], 1), cut), name

            # Nor did it get less than its share. That micron wouldn't fit even if no other slit had
            # grown by more than this end.
            more = added + 1
            alike = dict(planned)
            for other in ends:
                its_bottom, its_top = planned[other].opening[2:]
                alike[other] = with_ends(
                    planned[other], its_top + more * (not is_top), its_bottom - more * is_top
                )
            assert not is_allowed(name, moved(planned[name], more), alike), name
    return cut


def without_sum(stdout, setup):
    """Checks the last line against the saved plates, and returns what's printed before it."""
    if not setup.extend:
        return stdout
    added = 0
    for path in glob.glob("mask/plate*.svg"):
        with open(path.replace("plate", "table").replace(".svg", ".txt"), encoding="utf-8") as file:
            slits = sum(row[0] != "-" for row in rows(file.read().split("\n\n")[2]))
        holes = rects(xml.parse(path).getroot(), "holes")
        added += sum(top - bottom - setup.slit[1] for _, _, bottom, top in holes[:slits])
    *lines, last_line = stdout.splitlines(keepends=True)
    assert last_line == f"Slit length added: {added // 1000}.{added % 1000:03} mm.\n"
    return "".join(lines)


def star_faults(entries, setup, rotation):
    """Returns each true reason why there can't be a mask at this rotation."""
    required = (name for name, entry in entries.items() if entry.rank == "yes")
    stars = {name: hole_for(entries[name], setup, rotation) for name in required}
    faults = [f"required star {name}: {hole.misfit}" for name, hole in stars.items() if hole.misfit]
    for first, second in itertools.combinations(stars, 2):
        if clash(stars[first], stars[second], setup):
            faults.append(f"required stars {first} and {second}: stripes too close")
    return faults


def best_total(entries, setup, rotation):
    """Tries each target in and out, and remembers the answer for each set that's left. Targets
    that no chain of clashes links are added up separately."""
    holes = [(hole_for(entry, setup, rotation), entry) for entry in entries.values()]
    stars = [hole for hole, entry in holes if entry.rank == "yes"]
    usable = [
        (hole, entry.rank)
        for hole, entry in sorted(holes, key=lambda it: it[0].center[1])
        if is_target(entry) and not hole.misfit and not any(clash(hole, it, setup) for it in stars)
    ]
    clashes = [
        sum(1 << at for at, (other, _) in enumerate(usable) if clash(hole, other, setup))
        for hole, _ in usable
    ]

    def linked_to(first, left):
        found, waiting = 0, 1 << first
        while waiting:
            at = waiting.bit_length() - 1
            found |= 1 << at
            waiting = (waiting | clashes[at] & left) & ~found
        return found

    @functools.cache
    def best(left):
        if not left:
            return 0
        top = left.bit_length() - 1
        linked = linked_to(top, left)
        if linked != left:
            return best(linked) + best(left ^ linked)
        return max(best(left ^ (1 << top)), usable[top][1] + best(left & ~clashes[top]))

    return best((1 << len(usable)) - 1)


def total_by_priority(entries, setup, rotation):
    """What taking the targets in order of priority gives. A crowded mask has to do as well."""
    taken = [hole_for(entry, setup, rotation) for entry in entries.values() if entry.rank == "yes"]
    total = 0
    for entry in sorted(filter(is_target, entries.values()), key=lambda it: -it.rank):
        hole = hole_for(entry, setup, rotation)
        if not hole.misfit and not any(clash(hole, other, setup) for other in taken):
            taken.append(hole)
            total += entry.rank
    return total


def check_trials(trials, entries, setup):
    assert [row[0] for row in trials] == [f"{rotation:g}°" for rotation in setup.rotations]
    for (_, slits, total, *note), rotation in zip(trials, setup.rotations):
        faults = star_faults(entries, setup, rotation)
        assert (slits == "-") == (total == "-") == bool(faults), rotation
        if faults:
            assert note[0] in faults, rotation
        elif setup.is_crowded:
            assert note[0].endswith("crowded, so a higher total may exist"), rotation
        else:
            assert note in ([], ["chosen"]), rotation
            assert int(total) == best_total(entries, setup, rotation), rotation


def check(entries, setup):
    """Returns the text of the table, or of the refusal."""
    shutil.rmtree("mask", ignore_errors=True)
    result = run(entries, setup)
    setup.center = setup.center or middle(filter(is_target, entries.values()))
    if all(star_faults(entries, setup, rotation) for rotation in setup.rotations):
        assert (result.returncode, result.stdout, os.path.exists("mask")) == (1, "", False)
        check_trials(rows(result.stderr)[:-1], entries, setup)
        return result.stderr

    assert result.returncode == 0, result.stderr
    with open("mask/table.txt", encoding="utf-8") as file:
        table = file.read()
    assert without_sum(result.stdout, setup) == table.split("\n\n")[0] + "\n"
    check_mask(table, entries, setup)
    return table


def check_mask(table, entries, setup, number=None, done={}):
    """`entries` has the stars and the waiting targets, and `done` has each other target's reason.
    Returns the names that have a hole, in the order of their numbers."""
    suffix = f"-{number}" if number else ""
    summary, about, target_table, star_table, rotation_table = table.split("\n\n")
    done_rows = [(row[0], row[1], row[-1]) for row in rows(target_table) if row[1] in done]
    assert sorted(done_rows) == sorted(("-", *it) for it in done.items())
    waiting = [row for row in rows(target_table) if row[1] not in done]
    assert about.split()[1] == "%.6f,%.6f" % setup.center
    assert all(is_target(entries[row[1]]) for row in waiting)
    assert not any(is_target(entries[row[1]]) for row in rows(star_table))

    trials = rows(rotation_table)
    check_trials(trials, entries, setup)
    [chosen] = [row for row in trials if row[-1].startswith("chosen")]
    rotation = float(chosen[0].rstrip("°"))
    ends = {}
    if setup.extend:
        assert about.splitlines()[-1].split()[:3] == ["Extended", f"{setup.extend / 1000:g}", "mm"]
        ends = {row[1]: tuple(map(microns, row[7:])) for row in waiting if row[0] != "-"}
        waiting = [row[:7] for row in waiting]
    planned = check_entries(waiting + rows(star_table), entries, setup, rotation)
    cut = check_ends(planned, ends, setup)
    check_drawings(cut, entries, setup, suffix)
    check_dots(f"mask/stripes{suffix}.svg", cut, entries, setup, rotation)
    check_nothing_is_hidden(f"mask/stripes{suffix}.svg", cut, setup)
    for path in f"mask/plate{suffix}.svg", f"mask/stripes{suffix}.svg":
        check_compass(path, setup, rotation)

    # The chosen rotation has the highest total, and that's the total of the slits. Of those that
    # tie, it's the first with a slit, if any has one.
    slits = [entries[name].rank for name in cut if is_target(entries[name])]
    usable = (row for row in trials if row[2] != "-")
    assert chosen is max(usable, key=lambda row: (int(row[2]), row[1] != "0"))
    assert chosen[1:3] == [str(len(slits)), str(sum(slits))]
    stars = len(cut) - len(slits)
    assert summary.splitlines()[0] == (
        (f"Mask {number}, rotation " if number else "Rotation ")
        + f"{chosen[0]}: {len(slits)} of {len(waiting):,} target{'s' * (len(waiting) != 1)}, "
        + f"total priority {sum(slits)}, {stars} alignment star{'' if stars == 1 else 's'}"
        + (" (crowded)" if number and setup.is_crowded else "")
    )
    tried = f"the {len(trials)} rotation{'' if len(trials) == 1 else 's'} tried"
    assert summary.splitlines()[1] == (
        f"This is the best found at {tried}. The field was too crowded to rule out a better one."
        if setup.is_crowded
        else f"No mask at {tried} has a higher total."
    )
    assert not setup.is_crowded or sum(slits) >= total_by_priority(entries, setup, rotation)
    return list(cut)


def fitting_alone(entries, setup):
    """The names of the targets that would get a slit if each were the only one."""
    found = set()
    for rotation in setup.rotations:
        if star_faults(entries, setup, rotation):
            continue
        holes = {name: hole_for(entry, setup, rotation) for name, entry in entries.items()}
        stars = [hole for name, hole in holes.items() if entries[name].rank == "yes"]
        for name, hole in holes.items():
            is_clear = not any(clash(hole, star, setup) for star in stars)
            if is_target(entries[name]) and not hole.misfit and is_clear:
                found.add(name)
    return found


def check_set(entries, setup, most):
    """Saves over whatever is in the folder. Returns the text of the tables and the index."""
    result = run(entries, setup, "--masks", str(most))
    setup.center = setup.center or middle(filter(is_target, entries.values()))
    if all(star_faults(entries, setup, rotation) for rotation in setup.rotations):
        assert (result.returncode, result.stdout) == (1, "")
        return ""

    assert result.returncode == 0, result.stderr
    *lines, last_line = without_sum(result.stdout, setup).splitlines()
    assert 1 <= len(lines) <= most
    kinds = ("table-%d.txt", "stripes-%d.svg", "plate-%d.svg")
    sheets = [kind % (at + 1) for at in range(len(lines)) for kind in kinds]
    assert sorted(os.listdir("mask")) == sorted(sheets + ["index.csv"])

    slits = {name: [] for name, entry in entries.items() if is_target(entry)}
    done, seen = {}, ""
    for number, line in enumerate(lines, 1):
        with open(f"mask/table-{number}.txt", encoding="utf-8") as file:
            table = file.read()
        assert table.startswith(line + "\n")
        waiting = {name: entry for name, entry in entries.items() if name not in done}
        cut = [name for name in check_mask(table, waiting, setup, number, done) if name in slits]
        assert cut or number == 1
        for slit, name in enumerate(cut, 1):
            slits[name].append((number, slit))
            if len(slits[name]) == entries[name].visits:
                masks = ", ".join(str(mask) for mask, _ in slits[name])
                done[name] = f"done on mask{'s' if ',' in masks else ''} {masks}"
        seen += table

    statuses = dict.fromkeys(slits, "fits at no rotation")
    statuses.update(dict.fromkeys(fitting_alone(entries, setup), "needs another mask"))
    statuses.update(dict.fromkeys(done, "done"))
    with open("mask/index.csv", encoding="utf-8", newline="") as file:
        index = file.read()
    assert list(csv.reader(index.splitlines())) == [
        ["name", "priority", "visits", "slits", "status"],
        *(
            [name, str(entries[name].rank), str(entries[name].visits)]
            + [" ".join("%d:%d" % slit for slit in slits[name]), statuses[name]]
            for name in slits
        ),
    ]

    counts = collections.Counter(statuses.values())
    assert len(lines) == most or counts["needs another mask"] == 0
    assert last_line == (
        f"Masks: {len(lines)}. Done: {counts['done']}. "
        f"Need another mask: {counts['needs another mask']}. "
        f"Fit at no rotation: {counts['fits at no rotation']}."
    )
    return seen + index


def check_extended(entries, setup, amount, most=None):
    """Checks a run with --extend, and that its tables and index say all that a plain run's do."""

    def cells(text):
        return [re.split(" {2,}", line.strip()) for line in text.splitlines()]

    def checked(setup):
        return cells(check_set(entries, setup, most) if most else check(entries, setup))

    plain = checked(setup)
    longer = checked(dataclasses.replace(setup, extend=amount))

    # Only the targets' headings and the slits' rows have nine cells or more.
    without_ends = (row[:7] + row[9:] if len(row) >= 9 else row for row in longer)
    assert [row for row in without_ends if row[0] != "Extended"] == plain


def with_visits(entries, seed):
    rng, visits = random.Random(seed), (1, 1, 1, 2, 3, 20)
    return {name: it._replace(visits=rng.choice(visits)) for name, it in entries.items()}


def near(center, east, north, rank):
    ra, dec = center
    return Entry((ra + east / math.cos(math.radians(dec))) % 360, dec + north, rank)


def cluster(count, center):
    rng = random.Random(count)

    def scattered(rank):
        return near(center, rng.uniform(-0.08, 0.08), rng.uniform(-0.08, 0.08), rank())

    entries = {f"g<{i}>&": scattered(lambda: rng.randint(0, 10)) for i in range(count)}
    spares = (f"spare {i}" + "W星" * i for i in range(12))  # Some names are too long to draw.
    entries.update({name: scattered(lambda: "no") for name in spares})
    for name, east, north in ("s1", 0.04, 0.03), ("s2", -0.045, 0.01), ("s3", 0.01, -0.064):
        entries[name] = near(center, east, north, "yes")
    return entries


def check_cluster(count, center, setup):
    table = check(cluster(count, center), setup)
    assert int(re.search(r": (\d+) of", table)[1]) > 20
    return table


def sparse_field(seed, count, stripe):
    """Many short stripes lie side by side, but each competes with only a few of the others."""
    rng = random.Random(seed)
    setup = Setup(stripe=stripe, center=(10, 0), rotations=(0, 90), options="--rotations 0,90")

    def scattered():
        east, north = rng.uniform(-0.06, 0.06), rng.uniform(-0.06, 0.06)
        return near(setup.center, east, north, rng.randint(1, 10))

    return {f"g{i}": scattered() for i in range(count)}, setup


def knotted_field(seed):
    """A few knots of targets, each about as small as a slit. Some have a star at their heart."""
    rng = random.Random(seed)
    stripe = rng.choice((1_500, 5_000, 90_000))
    setup = Setup(stripe=stripe, center=(10, 0), rotations=(0,), options="--rotations 0")
    entries = {}
    for knot in range(4):
        east, north = rng.uniform(-0.04, 0.04), 0.02 * knot - 0.03
        if rng.random() < 0.3:
            entries[f"s{knot}"] = near(setup.center, east, north, "yes")
        for i in range(rng.randint(1, 2 + seed)):
            offsets = east + rng.gauss(0, 0.0003), north + rng.gauss(0, 0.0006)
            entries[f"g{knot}.{i}"] = near(setup.center, *offsets, rng.randint(1, 10))
    return entries, setup


def tiny_field(seed):
    """An instrument that's a few microns across, so that many things just fit, or just don't."""
    rng = random.Random(seed)
    size = rng.randint
    setup = Setup(
        stripe=size(7, 24),
        scale=360,
        plate=(size(30, 50), size(30, 50)),
        margin=size(1, 4),
        detector=(size(30, 60), size(24, 50)),
        slit=(size(1, 3), size(1, 8)),
        star_box=size(1, 7),
        gap=size(1, 3),
        rotations=tuple(rng.sample((0, 90, -90, 180, 12.5, -33, 47, 271.125), size(1, 4))),
    )
    width, length, box = (side * 0.36 for side in (*setup.slit, setup.star_box))
    setup.options = (
        f"--plate {setup.plate[0] / 1000}x{setup.plate[1] / 1000} --margin {setup.margin / 1000} "
        f"--detector {setup.detector[0] / 1000}x{setup.detector[1] / 1000} "
        f"--slit-width {width} --slit-length {length} --star-box {box} --gap {setup.gap / 1000} "
        f"--rotations {','.join(map(str, setup.rotations))}"
    )

    center = (round(rng.uniform(0, 360), 3), round(rng.uniform(-80, 80), 3))
    setup.center = rng.choice((center, None))

    def scattered(reach, rank):
        east, north = rng.uniform(-reach, reach), rng.uniform(-reach, reach)
        return near(center, east / 1e4, north / 1e4, rank)

    entries = {f"g{i}": scattered(22, size(0, 6)) for i in range(size(8, 60))}
    entries.update({f"spare {i}": scattered(22, "no") for i in range(size(0, 5))})
    entries.update({f"guide {i}": scattered(14, "yes") for i in range(size(0, 2))})
    return entries, setup


sys.setrecursionlimit(5_000)  # best_total goes one call deeper for each target.
check_cluster(200, (53.125, -27.8), Setup(stripe=90_000, center=(53.125, -27.8)))
check_cluster(200, (53.125, -27.8), Setup(stripe=90_000))  # with the default center
check_cluster(500, (0.01, -85.0), Setup(stripe=50_000, center=(0.01, -85.0)))  # across 0h
check_cluster(10_000, (201.4, -43.0), Setup(stripe=25_000, center=(201.4, -43.0), is_crowded=True))

# The best mask at 90° has a total of 2358, so a search that's only close picks the wrong rotation.
headline = run(*sparse_field(0, 600, 3_000)).stdout
assert re.match("Rotation 0°: .* total priority 2360,", headline), headline
for seed, (count, stripe) in enumerate(itertools.product((500, 750, 1_000), (1_500, 3_000, 5_000))):
    check(*sparse_field(seed, count, stripe))

for seed in range(30):
    check(*knotted_field(seed))

# In README.md's example, the dots are bright, and only the lettering and the legend come after them.
example = os.path.join(os.path.dirname(os.path.abspath(__file__)), "..", "example")
lists = f"{example}/targets.csv", f"{example}/stars.csv"
options = "--scale 2.9 --stripe 90 --out mask".split()
subprocess.run([os.environ["PROGRAM"], *lists, *options], check=True, capture_output=True)
layers = list(xml.parse("mask/stripes.svg").getroot())
at = [it.attrib for it in layers].index({"id": "left-out"})
assert {"target-stripes", "star-stripes"} <= {it.get("id") for it in layers[:at]}
assert layers[at + 1][0].get("font-family") == "monospace"

# Between them, the tiny fields have to show every kind of row.
seen = "".join(check(*tiny_field(seed)) for seed in range(200))
for kind in (
    *(rf"- +g\d.* {why}" for why in (OFF_PLATE, OFF_DETECTOR, "to slit", "to star hole")),
    *(f"- +spare.* {why}" for why in (OFF_PLATE, OFF_DETECTOR, "to slit", "to star hole")),
    r"\d +spare \d +no",
    *(f"required star.*: {why}" for why in (OFF_PLATE, OFF_DETECTOR, "stripes too close")),
    "nothing was saved",
):
    assert re.search(kind, seen), kind

center = (53.125, -27.8)
check_set(with_visits(cluster(200, center), 0), Setup(stripe=90_000), 20)
crowded = Setup(stripe=25_000, rotations=(0, 40), options="--rotations 0,40", is_crowded=True)
check_set(with_visits(cluster(10_000, center), 0), crowded, 3)

# Between them, the tiny sets have to show every kind of row too.
seen = ""
for seed in range(200, 300):
    entries, setup = tiny_field(seed)
    seen += check_set(with_visits(entries, seed), setup, seed % 20 + 1)
for kind in "on mask 1\n", "on masks 1, 2", ",done", "needs another", "fits at no", " 20:":
    assert kind in seen, kind

# In a cluster, few ends have room for all that's asked.
check_extended(cluster(200, center), Setup(stripe=90_000), 1_000)
upright = Setup(stripe=25_000, rotations=(0,), options="--rotations 0")
check_extended(cluster(500, center), upright, 9_000)
check_extended(with_visits(cluster(200, center), 0), Setup(stripe=90_000), 2_000, most=4)
check_extended(*sparse_field(0, 500, 3_000), 20_000)
check_extended(cluster(10_000, center), crowded, 1_000)
for seed in range(300, 400):
    entries, setup = tiny_field(seed)
    check_extended(with_visits(entries, seed), setup, (1, 2, 3, 5, 60)[seed % 5], most=seed % 4)
