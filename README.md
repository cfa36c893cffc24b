# Telescope slit mask sheet

`slitmask` chooses which galaxies get a slit in a metal mask so that their spectra never overlap. It
tries a list of rotations, keeps the one with the highest total priority, and saves three sheets:

- `plate.svg`: the plate at full size. The group `cut` has only the outline and the holes.
- `stripes.svg`: a preview of the stripes on the detector.
- `table.txt`: each target and star, with its number or the reason it was left out, and each
  rotation's total.

## Running it

    stet build
    tmp/main example/targets.csv example/stars.csv --scale 2.9 --stripe 90 --out tmp/mask

That plans a mask for a made-up cluster, at 2.9 arcseconds per millimeter with stripes 90 mm long:

    Rotation 75°: 29 of 120 targets, total priority 197, 3 alignment stars
    No mask at the 36 rotations tried has a higher total.

Both lists are CSV files with the columns `name`, `ra` and `dec`, in degrees or as `03:32:30` and
`-27:48:00`. Targets also have a `priority`, a whole number, where **larger is better**.
Stars may have `required`, and one that says `no` only gets a hole if there's room after the targets.

Rotations are in degrees east of north, as in `--rotations 0,15,40` or `--rotations -90:90:5`. Give
your own instrument's `--plate` and `--detector`, both in millimeters at the plate. `--help` lists
these and the other options, with their defaults.

It exits with 1 if no rotation suits the required stars, with 2 for a bad option or list, and with 3
if it couldn't save. If the sheets were saved but its two lines couldn't be printed, it exits with
101, or with 141 for a closed pipe.

When hundreds of targets compete with their neighbors across many short stripes, or there are many
thousands of targets, there may be too many selections to compare. It then makes a good one, and says
that a better one may exist. With 36 rotations, 1,000 targets usually take under a second. A crowded
field takes about 10 seconds, and one of 50,000 targets can take 30, or more if thousands get a slit.

## What's proved

The proofs start from each object's place on the plate and the instrument's sizes, in whole microns.
They stop at the finished plan, before it's turned into text and drawings. They're about runs that
finish, and say nothing of how long one takes.

- No two stripes overlap or come closer than the gap, and no two holes overlap.
- Each hole and its stripe are centered on their object, to half a micron, and have the given sizes.
- Every hole is on the plate, clear of the margin. The detector sees each chosen target's whole
  stripe, and each star's hole.
- Each required star has a hole of its own. A rotation is given up only if no mask there could keep
  these rules, and the stars that it blames do have that fault.
- None of the masks made at the other rotations has a higher total priority, and the first rotation
  of a tie wins.
- Unless a rotation is marked as crowded, no mask there that keeps these rules has a higher total,
  however it's chosen. So if none is marked, no mask at any rotation tried beats the chosen one.
- The list that the rotation table is printed from has each rotation in order, with the total and
  the number of slits of the mask that was made there.
- The list that the target table is printed from has every target exactly once. A slit number leads
  to that target's own hole, and the slits are numbered from the top down.
- The reason for leaving something out is true: it does miss the usable plate or the detector, or it
  does come within the gap of the stripe that's blamed. So nothing is left out while there's room for
  it. A spare star never keeps a target out.

Of the files, it's proved that none is changed until a mask has been made.

## What's only tested

- That ordinary fields, and sparse ones with short stripes, aren't marked as crowded.
- How good a crowded rotation's total is. It's compared with taking the targets in order of priority,
  and on five fields with the best total.
- Reading the lists and options, finding the default center, and projecting the sky onto the plate.
- Writing the table, the drawings and the two lines that are printed. That includes saying "No mask
  ... has a higher total" only when no rotation is marked as crowded.
- That a failing disk, a power cut or a second run never leaves sheets of two masks in one folder,
  and that neither list is overwritten.

`test/sheets.py` runs the built program on clusters of up to 10,000 targets, on sparse fields, and on
200 tiny instruments of odd and even sizes. It works out every place, hole and reason by itself, and
the best total at each rotation that isn't crowded, and compares the saved files with those. It also
checks the compasses, and that no number on a drawing covers another or is hidden.

No rule above rests on a check at run time. Indexes and sums that aren't proved to be in range are
checked as the program runs, and a failure there would stop it.
