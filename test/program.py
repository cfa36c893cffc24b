"""Runs the built program in the current folder, where it saves in mask/."""
import os
import subprocess

from model import Setup, is_target


def options_for(setup):
    """Leaves out whatever is at its default, so that the program's own defaults are tested too."""

    def mm(*lengths):
        return "x".join(str(length / 1000) for length in lengths)

    def arcseconds(length):
        return str(length * setup.scale / 1000)

    by_field = {
        "plate": ["--plate", mm(*setup.plate)],
        "margin": ["--margin", mm(setup.margin)],
        "detector": ["--detector", mm(*setup.detector)],
        "slit_width": ["--slit-width", arcseconds(setup.slit_width)],
        "slit_length": ["--slit-length", arcseconds(setup.slit_length)],
        "star_box": ["--star-box", arcseconds(setup.star_box)],
        "gap": ["--gap", mm(setup.gap)],
        "rotations": ["--rotations", ",".join(map(str, setup.rotations))],
        "center": ["--center", ",".join(map(str, setup.center or ()))],
        "extend": ["--extend", arcseconds(setup.extend)],
    }
    options = ["--scale", str(setup.scale), "--stripe", mm(setup.stripe), "--out", "mask"]
    for field, option in by_field.items():
        if getattr(setup, field) != getattr(Setup, field):
            options += option
    return options


def run(entries, setup, *more_options):
    for path, column in ("targets.csv", "priority"), ("stars.csv", "required"):
        with open(path, "w", encoding="utf-8") as file:
            file.write(f"name,ra,dec,{column},visits\n")
            for name, entry in entries.items():
                if is_target(entry) == (column == "priority"):
                    file.write(f"{name},{entry.ra},{entry.dec},{entry.rank},{entry.visits}\n")
    lists = "targets.csv", "stars.csv"
    command = [os.environ["PROGRAM"], *lists, *options_for(setup), *more_options]
    return subprocess.run(command, capture_output=True, encoding="utf-8")
