"""Runs the built program in the current folder, where it saves in mask/."""
import os
import subprocess

from model import is_target


def run(entries, setup, *more_options):
    for path, column in ("targets.csv", "priority"), ("stars.csv", "required"):
        with open(path, "w", encoding="utf-8") as file:
            file.write(f"name,ra,dec,{column},visits\n")
            for name, entry in entries.items():
                if is_target(entry) == (column == "priority"):
                    file.write(f"{name},{entry.ra},{entry.dec},{entry.rank},{entry.visits}\n")
    options = f"--scale {setup.scale} --stripe {setup.stripe / 1000} --out mask {setup.options}"
    if setup.center:
        options += f" --center {setup.center[0]},{setup.center[1]}"
    if setup.extend:
        options += f" --extend {setup.extend * setup.scale / 1000}"
    command = [os.environ["PROGRAM"], "targets.csv", "stars.csv", *options.split(), *more_options]
    return subprocess.run(command, capture_output=True, encoding="utf-8")
