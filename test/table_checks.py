"""Checks a mask's table against the model."""
import re

from model import best_total, clash, hole_for, is_target, is_within, microns, star_faults

TOO_CLOSE = r"stripe too close to (.*) (\d+) \((.*)\)"


def rows(table):
    """Returns the cells that aren't blank, of each row below the headings."""
    return [re.split(" {2,}", line.strip()) for line in table.splitlines()[1:]]


def check_trials(trials, entries, setup):
    assert [row[0] for row in trials] == [f"{rotation:g}°" for rotation in setup.rotations]
    for (_, slits, total, *note), rotation in zip(trials, setup.rotations):
        faults = star_faults(entries, setup, rotation)
        assert (slits == "-") == (total == "-") == bool(faults), rotation
        if faults:
            assert note[0] in faults, rotation
        elif setup.is_crowded:
            assert note[0].endswith("crowded, so a higher total may exist"), rotation
        else:
            assert note in ([], ["chosen"]), rotation
            assert int(total) == best_total(entries, setup, rotation), rotation


def check_entries(entry_rows, entries, setup, rotation):
    """Checks each target's row and each star's. Returns the holes that were cut, by name."""
    holes = {name: hole_for(entry, setup, rotation) for name, entry in entries.items()}

    # Everything is listed once, and the holes are numbered from 1.
    assert sorted(row[1] for row in entry_rows) == sorted(entries)
    numbered = [row for row in entry_rows if row[0] != "-"]
    assert [int(row[0]) for row in numbered] == list(range(1, len(numbered) + 1))
    cut = {row[1]: holes[row[1]] for row in numbered}

    for number, name, rank, ra, dec, *rest in entry_rows:
        entry, hole = entries[name], holes[name]
        assert rank == str(entry.rank), name
        assert (float(ra), float(dec)) == (round(entry.ra, 6), round(entry.dec, 6)), name
        if number != "-":
            assert hole.misfit is None and tuple(map(microns, rest)) == hole.center, name
            assert not any(clash(hole, cut[other], setup) for other in cut if other != name), name
            continue

        # What was left out isn't a required star, and the reason that's given is true.
        assert entry.rank != "yes", name
        [reason] = rest
        if hole.misfit:
            assert reason == hole.misfit, name
            continue
        kind, blamed, other = re.fullmatch(TOO_CLOSE, reason).groups()
        assert numbered[int(blamed) - 1][1] == other and clash(hole, cut[other], setup), name
        assert kind == ("slit" if is_target(entries[other]) else "star hole"), name
        assert not (is_target(entry) and entries[other].rank == "no"), name
    return cut


def with_ends(hole, top, bottom):
    opening, stripe = (rect._replace(top=top, bottom=bottom) for rect in (hole.opening, hole.stripe))
    return hole._replace(opening=opening, stripe=stripe)


def moved(hole, end, by):
    """The hole with its "top" or its "bottom" further out."""
    up, down = (by, 0) if end == "top" else (0, by)
    return with_ends(hole, hole.opening.top + up, hole.opening.bottom - down)


def check_ends(planned, ends, setup):
    """`ends` has the table's top and bottom for each slit. Returns the holes with those ends."""
    cut = {name: with_ends(it, *ends[name]) if name in ends else it for name, it in planned.items()}

    def is_allowed(name, hole, holes):
        return (
            is_within(hole.opening, setup.plate, setup.margin)
            and is_within(hole.stripe, setup.detector)
            and not any(clash(hole, holes[other], setup) for other in holes if other != name)
        )

    for name, (top, bottom) in ends.items():
        assert is_allowed(name, cut[name], cut), name
        up, down = top - planned[name].opening.top, planned[name].opening.bottom - bottom
        for end, facing, added in ("top", "bottom", up), ("bottom", "top", down):
            assert 0 <= added <= setup.extend, name
            if added == setup.extend:
                continue

            # An end that's short couldn't go a micron further.
            assert not is_allowed(name, moved(cut[name], end, 1), cut), name

            # Nor did it get less than its share. That micron wouldn't fit even if no other slit had
            # grown by more than this end.
            more = added + 1
            alike = planned | {other: moved(planned[other], facing, more) for other in ends}
            assert not is_allowed(name, moved(planned[name], end, more), alike), name
    return cut
