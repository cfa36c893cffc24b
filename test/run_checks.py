"""Runs the program on a field, and checks all that it saves and prints."""
import collections
import csv
import dataclasses
import glob
import os
import shutil

from drawing_checks import check_drawings, read_svg, rects
from model import fitting_alone, is_target, star_faults, with_center
from program import run
from table_checks import check_table, check_trials
from table_reader import read_table, read_trials, without_extension


@dataclasses.dataclass
class Result:
    """A single mask's table, or a set's tables and its index, or else why there's no mask."""
    tables: list = ()
    index: str = ""
    refusal: str = ""

    @property
    def text(self):
        return "".join(table.text for table in self.tables) + self.index + self.refusal


def check_single(entries, given):
    shutil.rmtree("mask", ignore_errors=True)
    finished = run(entries, given)
    setup = with_center(given, entries)
    if has_no_mask(entries, setup):
        assert not os.path.exists("mask")
        return check_refusal(finished, entries, setup)

    assert finished.returncode == 0, finished.stderr
    table, _ = check_mask(entries, setup)
    assert without_sum(finished.stdout, setup) == "\n".join(table.summary) + "\n"
    return Result([table])


def check_set(entries, given, most):
    """Saves over whatever is in the folder."""
    finished = run(entries, given, "--masks", str(most))
    setup = with_center(given, entries)
    if has_no_mask(entries, setup):
        return check_refusal(finished, entries, setup)

    assert finished.returncode == 0, finished.stderr
    *lines, last_line = without_sum(finished.stdout, setup).splitlines()
    assert 1 <= len(lines) <= most
    kinds = ("table-%d.txt", "stripes-%d.svg", "plate-%d.svg")
    sheets = [kind % (at + 1) for at in range(len(lines)) for kind in kinds]
    assert sorted(os.listdir("mask")) == sorted(sheets + ["index.csv"])

    tables, slits, done = check_masks_in_turn(lines, entries, setup)
    statuses = dict.fromkeys(slits, "fits at no rotation")
    statuses.update(dict.fromkeys(fitting_alone(entries, setup), "needs another mask"))
    statuses.update(dict.fromkeys(done, "done"))
    index = check_index(entries, slits, statuses)

    counts = collections.Counter(statuses.values())
    assert len(lines) == most or counts["needs another mask"] == 0
    assert last_line == (
        f"Masks: {len(lines)}. Done: {counts['done']}. "
        f"Need another mask: {counts['needs another mask']}. "
        f"Fit at no rotation: {counts['fits at no rotation']}."
    )
    return Result(tables, index)


def check_extended(entries, setup, amount, most=None):
    """Checks a run with --extend, and that its tables and index say all that a plain run's do."""

    def checked(setup):
        return check_set(entries, setup, most) if most else check_single(entries, setup)

    # If the first run has to find its center, the second is given it. That mustn't matter.
    plain = checked(setup)
    longer = checked(dataclasses.replace(with_center(setup, entries), extend=amount))
    assert (longer.index, longer.refusal) == (plain.index, plain.refusal)
    assert [without_extension(table) for table in longer.tables] == [
        table._replace(text=None) for table in plain.tables
    ]


def has_no_mask(entries, setup):
    return all(star_faults(entries, setup, rotation) for rotation in setup.rotations)


def check_refusal(finished, entries, setup):
    assert (finished.returncode, finished.stdout) == (1, "")
    *trials, _message = finished.stderr.splitlines()
    check_trials(read_trials(trials), entries, setup)
    return Result(refusal=finished.stderr)


def check_mask(entries, setup, number=None, done={}):
    """`entries` has the stars and the waiting targets, and `done` has each other target's reason.
    Returns the table, and the names that have a hole, in the order of their numbers."""
    suffix = f"-{number}" if number else ""
    table = read_table(f"mask/table{suffix}.txt")
    rotation, cut = check_table(table, entries, setup, number, done)
    plate, preview = read_svg(f"mask/plate{suffix}.svg"), read_svg(f"mask/stripes{suffix}.svg")
    check_drawings(plate, preview, cut, entries, setup, rotation)
    return table, list(cut)


def check_masks_in_turn(lines, entries, setup):
    """Checks the mask of each printed line against the targets that the earlier ones left waiting.
    Returns the tables, each target's slits as (mask, slit), and each finished target's reason."""
    slits = {name: [] for name, entry in entries.items() if is_target(entry)}
    tables, done = [], {}
    for number, line in enumerate(lines, 1):
        waiting = {name: entry for name, entry in entries.items() if name not in done}
        table, with_holes = check_mask(waiting, setup, number, done)
        assert table.summary[0] == line
        cut = [name for name in with_holes if name in slits]
        assert cut or number == 1
        for slit, name in enumerate(cut, 1):
            slits[name].append((number, slit))
            if len(slits[name]) == entries[name].visits:
                masks = ", ".join(str(mask) for mask, _ in slits[name])
                done[name] = f"done on mask{'s' if ',' in masks else ''} {masks}"
        tables.append(table)
    return tables, slits, done


def check_index(entries, slits, statuses):
    """Returns its text."""
    with open("mask/index.csv", encoding="utf-8", newline="") as file:
        index = file.read()
    assert list(csv.reader(index.splitlines())) == [
        ["name", "priority", "visits", "slits", "status"],
        *(
            [name, str(entries[name].rank), str(entries[name].visits)]
            + [" ".join("%d:%d" % slit for slit in slits[name]), statuses[name]]
            for name in slits
        ),
    ]
    return index


def without_sum(stdout, setup):
    """Checks the last line against the saved plates, and returns what's printed before it."""
    if not setup.extend:
        return stdout
    added = 0
    for path in glob.glob("mask/plate*.svg"):
        table = read_table(path.replace("plate", "table").replace(".svg", ".txt"))
        slits = sum(1 for row in table.targets if row.number)
        holes = rects(read_svg(path), "holes")
        added += sum(hole.height - setup.slit_length for hole in holes[:slits])
    *lines, last_line = stdout.splitlines(keepends=True)
    assert last_line == f"Slit length added: {added // 1000}.{added % 1000:03} mm.\n"
    return "".join(lines)
