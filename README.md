# Telescope slit mask sheet

`slitmask` chooses which galaxies get a slit in a metal mask so that their spectra never overlap. It
tries a list of rotations, keeps the one with the highest total priority, and saves three sheets:

- `plate.svg`: the plate at full size. The group `cut` has only the outline and the holes.
- `stripes.svg`: a preview of the stripes on the detector.
- `table.txt`: each target and star, with its number or the reason it was left out, and each
  rotation's total.

## Running it

    stet build
    tmp/main example/targets.csv example/stars.csv --scale 2.9 --stripe 90 --out tmp/mask

That plans a mask for a made-up cluster, at 2.9 arcseconds per millimeter with stripes 90 mm long:

    Rotation 75°: 29 of 120 targets, total priority 197, 3 alignment stars
    No mask at the 36 rotations tried has a higher total.

Both lists are CSV files with the columns `name`, `ra` and `dec`, in degrees or as `03:32:30` and
`-27:48:00`. Targets also have a `priority`, a whole number, where **larger is better**.
Stars may have `required`, and one that says `no` only gets a hole if there's room after the targets.

Rotations are in degrees east of north, as in `--rotations 0,15,40` or `--rotations -90:90:5`. Give
your own instrument's `--plate` and `--detector`, both in millimeters at the plate. `--help` lists
these and the other options, with their defaults.

It exits with 1 if no rotation suits the required stars, with 2 for a bad option or list, and with 3
if it couldn't save.

When many short stripes fit side by side, or there are many thousands of targets, there may be too
many selections to compare. It then makes a good one, and says that a better one may exist. With 36
rotations, 1,000 targets usually take under a second, and crowded fields of up to 50,000 took 5 to 15.

## What's proved

These hold for the mask that's chosen, given each object's place on the plate:

- No two stripes overlap, and no two holes do.
- Each required star has a hole of its own. A rotation is given up exactly when a required star
  doesn't fit, or two of them clash.
- Every hole is on the plate, and every chosen target's whole stripe is on the detector.
- None of the masks made at the other rotations has a higher total priority.
- The list that the table is printed from has every target exactly once. A slit number leads to that
  target's own hole, and a hole that's blamed for leaving it out does clash with it.

That no target is left out while there's room for it is checked on every run.

## What's only tested

- That a rotation's mask has the highest total possible, unless it's marked as crowded. This is
  compared with trying every selection on small fields.
- That "doesn't fit" and "clashes" aren't stricter than the sizes that you gave.
- Reading the lists and options, projecting the sky onto the plate, and writing the table and the
  drawings. `test/sheets.py` checks the saved files against positions that it works out by itself.
- That a failing disk, a power cut or a second run never leaves sheets of two masks in one folder.
