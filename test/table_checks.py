"""Checks a mask's table against the model."""
import re

from model import (
    best_total, clash, hole_for, is_target, is_within, microns, star_faults, total_by_priority,
)

TOO_CLOSE = r"stripe too close to (.*) (\d+) \((.*)\)"


def check_table(table, entries, setup, number, done):
    """Returns the chosen rotation, and the holes by name, in the order of their numbers."""
    check_about(table.about, setup)
    check_done(table.targets, done)
    waiting = [row for row in table.targets if row.name not in done]
    assert all(is_target(entries[row.name]) for row in waiting)
    assert not any(is_target(entries[row.name]) for row in table.stars)

    check_trials(table.trials, entries, setup)
    [chosen] = [trial for trial in table.trials if trial.note.startswith("chosen")]
    rotation = float(chosen.rotation.rstrip("°"))
    planned = check_entries(waiting + table.stars, entries, setup, rotation)
    cut = check_ends(planned, ends_in(table, setup), setup)

    priorities = [entries[name].rank for name in cut if is_target(entries[name])]
    check_choice(chosen, table.trials, priorities)
    assert not setup.is_crowded or sum(priorities) >= total_by_priority(entries, setup, rotation)
    assert table.summary == [
        headline(chosen, len(waiting), len(cut) - len(priorities), setup, number),
        certainty(setup),
    ]
    return rotation, cut


def check_about(about, setup):
    label, words = about[0]
    assert label == "Center" and words.startswith("%.6f,%.6f " % setup.center)
    if setup.extend:
        label, words = about[-1]
        assert label == "Extended" and words.startswith(f"{setup.extend / 1000:g} mm ")


def check_done(target_rows, done):
    """Each target that earlier masks finished is listed once, with no slit and with that reason."""
    listed = [(row.name, row.reason) for row in target_rows if row.name in done]
    assert sorted(listed) == sorted(done.items())


def check_trials(trials, entries, setup):
    assert [trial.rotation for trial in trials] == [f"{it:g}°" for it in setup.rotations]
    for trial, rotation in zip(trials, setup.rotations):
        faults = star_faults(entries, setup, rotation)
        assert (trial.slits == "-") == (trial.total == "-") == bool(faults), rotation
        if faults:
            assert trial.note in faults, rotation
        elif setup.is_crowded:
            assert trial.note.endswith("crowded, so a higher total may exist"), rotation
        else:
            assert trial.note in ("", "chosen"), rotation
            assert int(trial.total) == best_total(entries, setup, rotation), rotation


def check_choice(chosen, trials, priorities):
    """The chosen rotation has the highest total, and that's the total of the slits. Of those that
    tie, it's the first with a slit, if any has one."""
    usable = (trial for trial in trials if trial.total != "-")
    assert chosen is max(usable, key=lambda trial: (int(trial.total), trial.slits != "0"))
    assert (chosen.slits, chosen.total) == (str(len(priorities)), str(sum(priorities)))


def headline(chosen, targets, stars, setup, number):
    return (
        (f"Mask {number}, rotation " if number else "Rotation ")
        + f"{chosen.rotation}: {chosen.slits} of {targets:,} target{'s' * (targets != 1)}, "
        + f"total priority {chosen.total}, {stars} alignment star{'s' * (stars != 1)}"
        + (" (crowded)" if number and setup.is_crowded else "")
    )


def certainty(setup):
    tried = f"the {len(setup.rotations)} rotation{'s' * (len(setup.rotations) != 1)} tried"
    if not setup.is_crowded:
        return f"No mask at {tried} has a higher total."
    return f"This is the best found at {tried}. The field was too crowded to rule out a better one."


def check_entries(rows, entries, setup, rotation):
    """Checks each target's row and each star's. Returns the holes as they were planned, by name."""
    holes = {name: hole_for(entry, setup, rotation) for name, entry in entries.items()}

    # Everything is listed once, and the holes are numbered from 1.
    assert sorted(row.name for row in rows) == sorted(entries)
    numbered = [row for row in rows if row.number]
    assert [int(row.number) for row in numbered] == list(range(1, len(numbered) + 1))
    cut = {row.name: holes[row.name] for row in numbered}

    for row in rows:
        name, entry, hole = row.name, entries[row.name], holes[row.name]
        assert row.rank == str(entry.rank), name
        assert (float(row.ra), float(row.dec)) == (round(entry.ra, 6), round(entry.dec, 6)), name
        if row.number:
            assert hole.misfit is None and tuple(map(microns, row.place)) == hole.center, name
            assert not any(clash(hole, cut[other], setup) for other in cut if other != name), name
            continue

        # What was left out isn't a required star, and the reason that's given is true.
        assert entry.rank != "yes", name
        if hole.misfit:
            assert row.reason == hole.misfit, name
            continue
        kind, blamed, other = re.fullmatch(TOO_CLOSE, row.reason).groups()
        assert numbered[int(blamed) - 1].name == other and clash(hole, cut[other], setup), name
        assert kind == ("slit" if is_target(entries[other]) else "star hole"), name
        assert not (is_target(entry) and entries[other].rank == "no"), name
    return cut


def ends_in(table, setup):
    """Each slit's top and bottom, by name. Only slits have them, and only with --extend."""
    with_them = [row for row in table.targets + table.stars if row.ends]
    assert with_them == [row for row in table.targets if row.number and setup.extend]
    return {row.name: tuple(map(microns, row.ends)) for row in with_them}


def with_ends(hole, top, bottom):
    opening, stripe = (rect._replace(top=top, bottom=bottom) for rect in (hole.opening, hole.stripe))
    return hole._replace(opening=opening, stripe=stripe)


def moved(hole, end, by):
    """The hole with its "top" or its "bottom" further out."""
    up, down = (by, 0) if end == "top" else (0, by)
    return with_ends(hole, hole.opening.top + up, hole.opening.bottom - down)


def check_ends(planned, ends, setup):
    """`ends` has the table's top and bottom for each slit. Returns the holes with those ends."""
    cut = {name: with_ends(it, *ends[name]) if name in ends else it for name, it in planned.items()}

    def is_allowed(name, hole, holes):
        return (
            is_within(hole.opening, setup.plate, setup.margin)
            and is_within(hole.stripe, setup.detector)
            and not any(clash(hole, holes[other], setup) for other in holes if other != name)
        )

    for name, (top, bottom) in ends.items():
        assert is_allowed(name, cut[name], cut), name
        up, down = top - planned[name].opening.top, planned[name].opening.bottom - bottom
        for end, facing, added in ("top", "bottom", up), ("bottom", "top", down):
            assert 0 <= added <= setup.extend, name
            if added == setup.extend:
                continue

            # An end that's short couldn't go a micron further.
            assert not is_allowed(name, moved(cut[name], end, 1), cut), name

            # Nor did it get less than its share. That micron wouldn't fit even if no other slit had
            # grown by more than this end.
            more = added + 1
            alike = planned | {other: moved(planned[other], facing, more) for other in ends}
            assert not is_allowed(name, moved(planned[name], end, more), alike), name
    return cut
