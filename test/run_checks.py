"""Runs the program on a field, and checks all that it saves and prints."""
import collections
import csv
import dataclasses
import glob
import os
import re
import shutil
import xml.etree.ElementTree as xml

from drawing_checks import check_compass, check_dots, check_drawings, check_nothing_is_hidden, rects
from model import fitting_alone, is_target, microns, star_faults, total_by_priority, with_center
from program import run
from table_checks import check_ends, check_entries, check_trials, rows


def check(entries, setup):
    """Returns the text of the table, or of the refusal."""
    shutil.rmtree("mask", ignore_errors=True)
    result = run(entries, setup)
    setup = with_center(setup, entries)
    if all(star_faults(entries, setup, rotation) for rotation in setup.rotations):
        assert (result.returncode, result.stdout, os.path.exists("mask")) == (1, "", False)
        check_trials(rows(result.stderr)[:-1], entries, setup)
        return result.stderr

    assert result.returncode == 0, result.stderr
    with open("mask/table.txt", encoding="utf-8") as file:
        table = file.read()
    assert without_sum(result.stdout, setup) == table.split("\n\n")[0] + "\n"
    check_mask(table, entries, setup)
    return table


def check_set(entries, setup, most):
    """Saves over whatever is in the folder. Returns the text of the tables and the index."""
    result = run(entries, setup, "--masks", str(most))
    setup = with_center(setup, entries)
    if all(star_faults(entries, setup, rotation) for rotation in setup.rotations):
        assert (result.returncode, result.stdout) == (1, "")
        return ""

    assert result.returncode == 0, result.stderr
    *lines, last_line = without_sum(result.stdout, setup).splitlines()
    assert 1 <= len(lines) <= most
    kinds = ("table-%d.txt", "stripes-%d.svg", "plate-%d.svg")
    sheets = [kind % (at + 1) for at in range(len(lines)) for kind in kinds]
    assert sorted(os.listdir("mask")) == sorted(sheets + ["index.csv"])

    slits = {name: [] for name, entry in entries.items() if is_target(entry)}
    done, seen = {}, ""
    for number, line in enumerate(lines, 1):
        with open(f"mask/table-{number}.txt", encoding="utf-8") as file:
            table = file.read()
        assert table.startswith(line + "\n")
        waiting = {name: entry for name, entry in entries.items() if name not in done}
        cut = [name for name in check_mask(table, waiting, setup, number, done) if name in slits]
        assert cut or number == 1
        for slit, name in enumerate(cut, 1):
            slits[name].append((number, slit))
            if len(slits[name]) == entries[name].visits:
                masks = ", ".join(str(mask) for mask, _ in slits[name])
                done[name] = f"done on mask{'s' if ',' in masks else ''} {masks}"
        seen += table

    statuses = dict.fromkeys(slits, "fits at no rotation")
    statuses.update(dict.fromkeys(fitting_alone(entries, setup), "needs another mask"))
    statuses.update(dict.fromkeys(done, "done"))
    with open("mask/index.csv", encoding="utf-8", newline="") as file:
        index = file.read()
    assert list(csv.reader(index.splitlines())) == [
        ["name", "priority", "visits", "slits", "status"],
        *(
            [name, str(entries[name].rank), str(entries[name].visits)]
            + [" ".join("%d:%d" % slit for slit in slits[name]), statuses[name]]
            for name in slits
        ),
    ]

    counts = collections.Counter(statuses.values())
    assert len(lines) == most or counts["needs another mask"] == 0
    assert last_line == (
        f"Masks: {len(lines)}. Done: {counts['done']}. "
        f"Need another mask: {counts['needs another mask']}. "
        f"Fit at no rotation: {counts['fits at no rotation']}."
    )
    return seen + index


def check_extended(entries, setup, amount, most=None):
    """Checks a run with --extend, and that its tables and index say all that a plain run's do."""

    def cells(text):
        return [re.split(" {2,}", line.strip()) for line in text.splitlines()]

    def checked(setup):
        return cells(check_set(entries, setup, most) if most else check(entries, setup))

    # If the first run has to find its center, the second is given it, and has to make the same masks.
    plain = checked(setup)
    longer = checked(dataclasses.replace(with_center(setup, entries), extend=amount))

    # Only the targets' headings and the slits' rows have nine cells or more.
    without_ends = (row[:7] + row[9:] if len(row) >= 9 else row for row in longer)
    assert [row for row in without_ends if row[0] != "Extended"] == plain


def check_mask(table, entries, setup, number=None, done={}):
    """`entries` has the stars and the waiting targets, and `done` has each other target's reason.
    Returns the names that have a hole, in the order of their numbers."""
    suffix = f"-{number}" if number else ""
    summary, about, target_table, star_table, rotation_table = table.split("\n\n")
    done_rows = [(row[0], row[1], row[-1]) for row in rows(target_table) if row[1] in done]
    assert sorted(done_rows) == sorted(("-", *it) for it in done.items())
    waiting = [row for row in rows(target_table) if row[1] not in done]
    assert about.split()[1] == "%.6f,%.6f" % setup.center
    assert all(is_target(entries[row[1]]) for row in waiting)
    assert not any(is_target(entries[row[1]]) for row in rows(star_table))

    trials = rows(rotation_table)
    check_trials(trials, entries, setup)
    [chosen] = [row for row in trials if row[-1].startswith("chosen")]
    rotation = float(chosen[0].rstrip("°"))
    ends = {}
    if setup.extend:
        assert about.splitlines()[-1].split()[:3] == ["Extended", f"{setup.extend / 1000:g}", "mm"]
        ends = {row[1]: tuple(map(microns, row[7:])) for row in waiting if row[0] != "-"}
        waiting = [row[:7] for row in waiting]
    planned = check_entries(waiting + rows(star_table), entries, setup, rotation)
    cut = check_ends(planned, ends, setup)
    check_drawings(cut, entries, setup, suffix)
    check_dots(f"mask/stripes{suffix}.svg", cut, entries, setup, rotation)
    check_nothing_is_hidden(f"mask/stripes{suffix}.svg", cut, setup)
    for path in f"mask/plate{suffix}.svg", f"mask/stripes{suffix}.svg":
        check_compass(path, setup, rotation)

    # The chosen rotation has the highest total, and that's the total of the slits. Of those that
    # tie, it's the first with a slit, if any has one.
    slits = [entries[name].rank for name in cut if is_target(entries[name])]
    usable = (row for row in trials if row[2] != "-")
    assert chosen is max(usable, key=lambda row: (int(row[2]), row[1] != "0"))
    assert chosen[1:3] == [str(len(slits)), str(sum(slits))]
    stars = len(cut) - len(slits)
    assert summary.splitlines()[0] == (
        (f"Mask {number}, rotation " if number else "Rotation ")
        + f"{chosen[0]}: {len(slits)} of {len(waiting):,} target{'s' * (len(waiting) != 1)}, "
        + f"total priority {sum(slits)}, {stars} alignment star{'' if stars == 1 else 's'}"
        + (" (crowded)" if number and setup.is_crowded else "")
    )
    tried = f"the {len(trials)} rotation{'' if len(trials) == 1 else 's'} tried"
    assert summary.splitlines()[1] == (
        f"This is the best found at {tried}. The field was too crowded to rule out a better one."
        if setup.is_crowded
        else f"No mask at {tried} has a higher total."
    )
    assert not setup.is_crowded or sum(slits) >= total_by_priority(entries, setup, rotation)
    return list(cut)


def without_sum(stdout, setup):
    """Checks the last line against the saved plates, and returns what's printed before it."""
    if not setup.extend:
        return stdout
    added = 0
    for path in glob.glob("mask/plate*.svg"):
        with open(path.replace("plate", "table").replace(".svg", ".txt"), encoding="utf-8") as file:
            slits = sum(row[0] != "-" for row in rows(file.read().split("\n\n")[2]))
        holes = rects(xml.parse(path).getroot(), "holes")
        added += sum(hole.height - setup.slit_length for hole in holes[:slits])
    *lines, last_line = stdout.splitlines(keepends=True)
    assert last_line == f"Slit length added: {added // 1000}.{added % 1000:03} mm.\n"
    return "".join(lines)
