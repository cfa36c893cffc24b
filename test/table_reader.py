"""Reads a table.txt into rows whose cells have names. Each cell stays as it's written."""
import collections
import re

# A row has a number and a `place`, which is (x, y), or else a reason. Only a slit that was
# lengthened has `ends`, which are (top, bottom).
Row = collections.namedtuple("Row", "number name rank ra dec place ends reason")

# The slits and the total are "-" if the rotation can't be used.
Trial = collections.namedtuple("Trial", "rotation slits total note", defaults=[""])

# `summary` is a list of lines, and `about` is a list of (label, words). `headings` are those of the
# targets, the stars and the trials.
Table = collections.namedtuple("Table", "summary about headings targets stars trials text")


def cells(line):
    """Leaves out those that are blank."""
    return re.split(" {2,}", line.strip())


def read_row(line):
    number, name, rank, ra, dec, *rest = cells(line)
    if number == "-":
        [reason] = rest
        return Row(None, name, rank, ra, dec, place=None, ends=None, reason=reason)
    x, y, *ends = rest
    return Row(number, name, rank, ra, dec, place=(x, y), ends=tuple(ends) or None, reason=None)


def read_trials(lines):
    _headings, *rows = lines
    return [Trial(*cells(line)) for line in rows]


def read_table(path):
    with open(path, encoding="utf-8") as file:
        text = file.read()
    assert text.endswith("\n"), path
    summary, about, targets, stars, trials = (it.splitlines() for it in text.split("\n\n"))
    return Table(
        summary=summary,
        about=[tuple(cells(line)) for line in about],
        headings=[cells(lines[0]) for lines in (targets, stars, trials)],
        targets=[read_row(line) for line in targets[1:]],
        stars=[read_row(line) for line in stars[1:]],
        trials=read_trials(trials),
        text=text,
    )


def without_extension(table):
    """All that the table says, apart from what --extend adds to it."""
    return table._replace(
        about=[(label, words) for label, words in table.about if label != "Extended"],
        headings=[[it for it in row if it not in ("top mm", "bottom mm")] for row in table.headings],
        targets=[row._replace(ends=None) for row in table.targets],
        text=None,
    )
