"""Made-up fields. The same arguments always give the same one."""
import dataclasses
import random

from model import Setup, Size, near


def cluster(count, center):
    rng = random.Random(count)

    def scattered(rank):
        return near(center, rng.uniform(-0.08, 0.08), rng.uniform(-0.08, 0.08), rank())

    entries = {f"g<{i}>&": scattered(lambda: rng.randint(0, 10)) for i in range(count)}
    spares = (f"spare {i}" + "W星" * i for i in range(12))  # Some names are too long to draw.
    entries.update({name: scattered(lambda: "no") for name in spares})
    for name, east, north in ("s1", 0.04, 0.03), ("s2", -0.045, 0.01), ("s3", 0.01, -0.064):
        entries[name] = near(center, east, north, "yes")
    return entries


def sparse_field(seed, count, stripe):
    """Many short stripes lie side by side, but each competes with only a few of the others."""
    rng = random.Random(seed)
    setup = Setup(stripe=stripe, center=(10, 0), rotations=(0, 90))

    def scattered():
        east, north = rng.uniform(-0.06, 0.06), rng.uniform(-0.06, 0.06)
        return near(setup.center, east, north, rng.randint(1, 10))

    return {f"g{i}": scattered() for i in range(count)}, setup


def knotted_field(seed):
    """A few knots of targets, each about as small as a slit. Some have a star at their heart."""
    rng = random.Random(seed)
    stripe = rng.choice((1_500, 5_000, 90_000))
    setup = Setup(stripe=stripe, center=(10, 0), rotations=(0,))
    entries = {}
    for knot in range(4):
        east, north = rng.uniform(-0.04, 0.04), 0.02 * knot - 0.03
        if rng.random() < 0.3:
            entries[f"s{knot}"] = near(setup.center, east, north, "yes")
        for i in range(rng.randint(1, 2 + seed)):
            offsets = east + rng.gauss(0, 0.0003), north + rng.gauss(0, 0.0006)
            entries[f"g{knot}.{i}"] = near(setup.center, *offsets, rng.randint(1, 10))
    return entries, setup


def tiny_field(seed):
    """An instrument that's a few microns across, so that many things just fit, or just don't."""
    rng = random.Random(seed)
    size = rng.randint
    setup = Setup(
        stripe=size(7, 24),
        scale=360,
        plate=Size(size(30, 50), size(30, 50)),
        margin=size(1, 4),
        detector=Size(size(30, 60), size(24, 50)),
        slit_width=size(1, 3),
        slit_length=size(1, 8),
        star_box=size(1, 7),
        gap=size(1, 3),
        rotations=tuple(rng.sample((0, 90, -90, 180, 12.5, -33, 47, 271.125), size(1, 4))),
    )

    center = (round(rng.uniform(0, 360), 3), round(rng.uniform(-80, 80), 3))
    setup = dataclasses.replace(setup, center=rng.choice((center, None)))

    def scattered(reach, rank):
        east, north = rng.uniform(-reach, reach), rng.uniform(-reach, reach)
        return near(center, east / 1e4, north / 1e4, rank)

    entries = {f"g{i}": scattered(22, size(0, 6)) for i in range(size(8, 60))}
    entries.update({f"spare {i}": scattered(22, "no") for i in range(size(0, 5))})
    entries.update({f"guide {i}": scattered(14, "yes") for i in range(size(0, 2))})
    return entries, setup


def with_visits(entries, seed):
    rng, visits = random.Random(seed), (1, 1, 1, 2, 3, 20)
    return {name: it._replace(visits=rng.choice(visits)) for name, it in entries.items()}
