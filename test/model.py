"""A slow model of the program, which works out places, holes and best totals by itself.

Nothing here comes from the program's code. Positions are worked out again, with vectors. Lengths
are in microns, and y runs up.
"""
import collections
import dataclasses
import functools
import itertools
import math
import statistics

OFF_PLATE = "off the usable plate"
OFF_DETECTOR = "runs off the detector"

# `rank` is a target's priority, or "yes" or "no" for whether a star is required.
Entry = collections.namedtuple("Entry", "ra dec rank visits", defaults=[1])
Hole = collections.namedtuple("Hole", "center opening stripe misfit")
Point = collections.namedtuple("Point", "x y")
Size = collections.namedtuple("Size", "width height")


class Rect(collections.namedtuple("Rect", "left right bottom top")):
    @property
    def width(self):
        return self.right - self.left

    @property
    def height(self):
        return self.top - self.bottom


@dataclasses.dataclass(frozen=True)
class Setup:
    """The defaults are the program's, at this scale."""
    stripe: int
    scale: float = 2.9
    plate: Size = Size(160_000, 160_000)
    margin: int = 5_000
    detector: Size = Size(220_000, 150_000)
    slit_width: int = 345
    slit_length: int = 2_759
    star_box: int = 1_379
    gap: int = 300
    rotations: tuple = tuple(range(0, 180, 5))
    center: tuple = None
    extend: int = 0  # what's asked for at each end of a slit
    is_crowded: bool = False  # whether the program is expected to give up on the best total


def is_target(entry):
    return isinstance(entry.rank, int)


def microns(text):
    return round(float(text) * 1000)


def direction(ra, dec):
    ra, dec = math.radians(ra), math.radians(dec)
    return (math.cos(dec) * math.cos(ra), math.cos(dec) * math.sin(ra), math.sin(dec))


def dot(a, b):
    return sum(p * q for p, q in zip(a, b))


def middle(targets):
    x, y, z = map(statistics.median, zip(*(direction(it.ra, it.dec) for it in targets)))
    ra, dec = math.degrees(math.atan2(y, x)) % 360, math.degrees(math.atan2(z, math.hypot(x, y)))
    return (round(ra, 6), round(dec, 6))


def with_center(setup, entries):
    """The setup with its own center, or else with the one that the program should find."""
    center = setup.center or middle(filter(is_target, entries.values()))
    return dataclasses.replace(setup, center=center)


def near(center, east, north, rank):
    ra, dec = center
    return Entry((ra + east / math.cos(math.radians(dec))) % 360, dec + north, rank)


def on_plate(entry, setup, rotation):
    """Returns how far the light falls to the right of the plate's center, and above it."""
    toward, (ra, dec) = direction(entry.ra, entry.dec), setup.center
    east, north = dot(toward, direction(ra + 90, 0)), dot(toward, direction(ra, dec + 90))
    arcseconds = math.degrees(math.hypot(east, north) / dot(toward, direction(ra, dec))) * 3600
    distance = arcseconds / setup.scale * 1000
    bearing = math.atan2(east, north) - math.radians(rotation)
    return Point(round(-distance * math.sin(bearing)), round(distance * math.cos(bearing)))


def around(point, width, height):
    x, y = point
    return Rect(x - width // 2, x + (width + 1) // 2, y - height // 2, y + (height + 1) // 2)


def overlap(a, b):
    return a.left < b.right and b.left < a.right and a.bottom < b.top and b.bottom < a.top


def is_within(rect, size, margin=0):
    left, right, bottom, top = around((0, 0), *size)
    return min(rect.left - left, right - rect.right, rect.bottom - bottom, top - rect.top) >= margin


def hole_for(entry, setup, rotation):
    point = on_plate(entry, setup, rotation)
    slit = setup.slit_width, setup.slit_length
    width, height = slit if is_target(entry) else (setup.star_box, setup.star_box)
    opening, stripe = around(point, width, height), around(point, setup.stripe, height)
    misfit = None
    if not is_within(opening, setup.plate, setup.margin):
        misfit = OFF_PLATE
    elif not is_within(stripe if is_target(entry) else opening, setup.detector):
        misfit = OFF_DETECTOR
    return Hole(point, opening, stripe, misfit)


def clash(one, other, setup):
    a, b = one.stripe, other.stripe
    return max(a.left - b.right, b.left - a.right, a.bottom - b.top, b.bottom - a.top) < setup.gap


def star_faults(entries, setup, rotation):
    """Returns each true reason why there can't be a mask at this rotation."""
    required = (name for name, entry in entries.items() if entry.rank == "yes")
    stars = {name: hole_for(entries[name], setup, rotation) for name in required}
    faults = [f"required star {name}: {hole.misfit}" for name, hole in stars.items() if hole.misfit]
    for first, second in itertools.combinations(stars, 2):
        if clash(stars[first], stars[second], setup):
            faults.append(f"required stars {first} and {second}: stripes too close")
    return faults


def best_total(entries, setup, rotation):
    """Tries each target in and out, and remembers the answer for each set that's left. Targets
    that no chain of clashes links are added up separately."""
    holes = [(hole_for(entry, setup, rotation), entry) for entry in entries.values()]
    stars = [hole for hole, entry in holes if entry.rank == "yes"]
    usable = [
        (hole, entry.rank)
        for hole, entry in holes
        if is_target(entry) and not hole.misfit and not any(clash(hole, it, setup) for it in stars)
    ]
    usable.sort(key=lambda it: it[0].center.y)
    priorities = [priority for _, priority in usable]
    clashes = [
        sum(1 << at for at, (other, _) in enumerate(usable) if clash(hole, other, setup))
        for hole, _ in usable
    ]

    def linked_to(first, left):
        found, waiting = 0, 1 << first
        while waiting:
            at = waiting.bit_length() - 1
            found |= 1 << at
            waiting = (waiting | clashes[at] & left) & ~found
        return found

    @functools.cache
    def best(left):
        if not left:
            return 0
        top = left.bit_length() - 1
        linked = linked_to(top, left)
        if linked != left:
            return best(linked) + best(left ^ linked)
        return max(best(left ^ (1 << top)), priorities[top] + best(left & ~clashes[top]))

    return best((1 << len(usable)) - 1)


def total_by_priority(entries, setup, rotation):
    """What taking the targets in order of priority gives. A crowded mask has to do as well."""
    taken = [hole_for(entry, setup, rotation) for entry in entries.values() if entry.rank == "yes"]
    total = 0
    for entry in sorted(filter(is_target, entries.values()), key=lambda it: -it.rank):
        hole = hole_for(entry, setup, rotation)
        if not hole.misfit and not any(clash(hole, other, setup) for other in taken):
            taken.append(hole)
            total += entry.rank
    return total


def fitting_alone(entries, setup):
    """The names of the targets that would get a slit if each were the only one."""
    found = set()
    for rotation in setup.rotations:
        if star_faults(entries, setup, rotation):
            continue
        holes = {name: hole_for(entry, setup, rotation) for name, entry in entries.items()}
        stars = [hole for name, hole in holes.items() if entries[name].rank == "yes"]
        for name, hole in holes.items():
            is_clear = not any(clash(hole, star, setup) for star in stars)
            if is_target(entries[name]) and not hole.misfit and is_clear:
                found.add(name)
    return found
