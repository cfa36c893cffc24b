# Telescope slit mask sheet

`slitmask` chooses which galaxies get a slit in a metal mask so that their spectra never overlap. It
tries a list of rotations, keeps the one with the highest total priority, and saves three sheets:

- `plate.svg`: the plate at full size. The group `cut` has only the outline and the holes.
- `stripes.svg`: a preview of the stripes on the detector, with a dot for each target that was left
  out. If the dots would hide part of a stripe, they're all dimmed and drawn behind the stripes.
- `table.txt`: each target and star, with its number or the reason it was left out, and each
  rotation's total.

With `--masks` it plans a whole set of masks for the field, and with `--extend` it lengthens the slits.

## Running it

    stet build
    tmp/main example/targets.csv example/stars.csv --scale 2.9 --stripe 90 --out tmp/mask

That plans a mask for a made-up cluster, at 2.9 arcseconds per millimeter with stripes 90 mm long:

    Rotation 75°: 29 of 120 targets, total priority 197, 3 alignment stars
    No mask at the 36 rotations tried has a higher total.

Both lists are CSV files with the columns `name`, `ra` and `dec`, in degrees or as `03:32:30` and
`-27:48:00`. Targets also have a `priority`, a whole number, where **larger is better**.
Stars may have `required`, and one that says `no` only gets a hole if there's room after the targets.

**No cell may span lines,** in any column or in the heading, even in quotes. Such a list is refused,
since a stray `"` would otherwise swallow the rows up to the next. To put one in a cell, quote the cell
and double it, so that a ditto mark is `""""`. `#` doesn't start a comment: a row that begins with it
is read like any other.

Rotations are in degrees east of north, as in `--rotations 0,15,40` or `--rotations -90:90:5`. Give
your own instrument's `--plate` and `--detector`, both in millimeters at the plate. `--help` lists
these and the other options, with their defaults.

It exits with 1 if no rotation suits the required stars, with 2 for a bad option or list, and with 3
if it couldn't save. If the sheets were saved but its lines couldn't be printed, it exits with
101, or with 141 for a closed pipe.

It doesn't follow a link that leads out of the `--out` folder, though the folder itself may be a link.
If a list is reached through such a link, it exits with 2. If such a link has a sheet's name, even
`index.csv`, it exits with 3. Either way it says that access is denied, and changes nothing.

When hundreds of targets compete with their neighbors across many short stripes, or there are many
thousands of targets, there may be too many selections to compare. It then makes a good one, and says
that a better one may exist. With 36 rotations, 1,000 targets usually take under a second. A crowded
field takes about 10 seconds, and one of 50,000 targets can take 30, or more if thousands get a slit.

**How good is a crowded mask?** It was measured on 459 made-up crowded fields of 4,000 to 50,000
targets, of several shapes, with priorities that tie or don't, and stripes of 4 to 90 mm. Each total
was at least 99% of what the list's first half, quarter or eighth got alone. For 169 of the fields, a
search 40 times as long found the best total. The mask matched it on 132, and had at least 97% of it on
the rest. **That's no guarantee.** Another field may do worse, above all one with few slits, where a
single slit is a large share of the total.

## A set of masks

    tmp/main example/targets.csv example/stars.csv --scale 2.9 --stripe 90 --out tmp/set --masks 4

That plans up to 4 masks, and 20 is the most that you can ask for:

    Mask 1, rotation 75°: 29 of 120 targets, total priority 197, 3 alignment stars
    Mask 2, rotation 65°: 29 of 91 targets, total priority 128, 3 alignment stars
    Mask 3, rotation 85°: 25 of 62 targets, total priority 87, 5 alignment stars
    Mask 4, rotation 165°: 17 of 37 targets, total priority 38, 3 alignment stars
    Masks: 4. Done: 100. Need another mask: 16. Fit at no rotation: 4.

The targets may then have a column `visits`: on how many masks each is wanted, from 1 to 20. Blank
means 1. A target is waiting until it has that many slits, and then it's done.

Each mask is planned from the targets still waiting, at its own best rotation, and all share one
center. **Each is the best in its turn, which may not make the best set,** since nothing looks ahead.
The set ends early when no waiting target can get a slit. A mask's line ends with `(crowded)` if a
better one may exist. A target fits at no rotation if it would get no slit even as the only target.

Mask K's sheets are `plate-K.svg`, `stripes-K.svg` and `table-K.txt`. For scripts, `index.csv` has a
row for each target, with its slits as mask:slit pairs:

    name,priority,visits,slits,status
    G001,8,1,,fits at no rotation
    G002,1,1,3:25,done
    G003,8,1,,needs another mask

Each mask takes about as long as a single one. With stripes of 90 mm, 20 masks take half a second
for 1,000 targets, and about a minute for 50,000.

**Every run that saves first clears the folder of earlier sheets,** with or without `--masks`: the
three plain ones, those numbered 1 to 20, and `index.csv`. It touches no other file. If a list that
it was given has one of those names in that folder, it exits with 2 and changes nothing.

The other sheets are known by name alone, but an `index.csv` is a sheet only if it begins with the
heading above. Any other is left as it is: a single mask is saved beside it, and a run with `--masks`
exits with 2 and changes nothing.

## Longer slits, for more sky

    tmp/main example/targets.csv example/stars.csv --scale 2.9 --stripe 90 --out tmp/mask --extend 4

That plans the same mask as before, and then adds up to 4 arcseconds to each end of each slit. The
rotation, the targets, the stars and their numbers don't change, as they would with `--slit-length`.
With `--masks` it lengthens the slits of every mask. A last line sums what was added to them all:

    Rotation 75°: 29 of 120 targets, total priority 197, 3 alignment stars
    No mask at the 36 rotations tried has a higher total.
    Slit length added: 43.829 mm.

**An end gets less than you asked for if there's no room.** It stops at the plate's margin, at the
detector's edge, or a gap away from another stripe, and two slits that face each other share the room
between them. Above, the whole amount would have come to 79.982 mm.

So a galaxy may be off the middle of its slit. In the table, `x mm` and `y mm` are still the galaxy's
place, and `top mm` and `bottom mm` are the ends that the slit really has. The row `Extended` is the
amount that was asked for.

This takes no noticeable time unless thousands get a slit. With 47,000 slits, it adds half a minute.

## What's proved

The proofs start from each object's place on the plate and the instrument's sizes, in whole microns,
and stop at the finished plan. Reading the lists, finding those places, and writing the plan out as
sheets and printed lines are only tested. Nothing is proved about how long a run takes, or that it ends.

Of each mask as it's planned, before any `--extend`:

- No two stripes overlap or come closer than the gap, and no two holes overlap.
- Each hole and its stripe are centered on their object, to half a micron, and have the given sizes.
- Every hole is on the plate, clear of the margin. The detector sees each chosen target's whole
  stripe, and each star's hole.
- Each required star has a hole of its own. A rotation is given up only if no mask there could keep
  these rules, and the reason that's given is true.
- None of the masks made at the other rotations has a higher total priority. Of rotations that tie,
  the first that has a slit wins, or the first if none has.
- Unless a rotation is marked as crowded, no mask there that keeps these rules has a higher total.
  So if none is marked, no mask with the same center beats the chosen one at any rotation tried.
- Each rotation is listed in order, with the total and the number of slits of the mask made there.
- Every target is listed exactly once. A slit number leads to that target's own hole, and the slits
  are numbered from the top down.
- The reason for leaving something out is true: it misses the usable plate or the detector, it comes
  within the gap of the stripe that's named, or earlier masks gave it all its visits. So nothing else
  would fit on the chosen mask. A spare star never keeps a target out.

Of a set:

- Every mask has the same center, and is planned as a single one is, from the targets that are still
  waiting. So all of the above holds for it.
- No target gets more slits than its visits, or two on one mask.
- There are no more masks than were asked for, and each after the first has a slit. There are fewer
  only if no waiting target could get a slit at any rotation. Planning fails only if no rotation
  suits the required stars.
- The index has every target once, in order, with all of its slits, and each leads to that target's
  own hole. A target is called done exactly when it has all its visits. Otherwise it needs another
  mask if it would get a slit as the only target, and fits at no rotation if it wouldn't. That's about
  this center and the rotations tried, so it may still fit with others.

Of `--extend`:

- The rotation, the totals, the holes' numbers and what became of each target and star stay the same.
  So do the stars' holes, and each slit's width and its galaxy's place.
- No end moves inward, or outward by more than the amount, and each stripe is as tall as its slit.
- The stripes still keep the gap, no two holes overlap, every hole is clear of the margin, and the
  detector sees each target's whole stripe. These rules are only about objects that have a hole. A
  longer slit may take in a galaxy or a star that was left out.
- An end gets less than the amount only if going further would break one of those rules. If there's
  room for the whole amount at every end, they all get it.
- A stripe that's named as keeping something out still does.

No file is changed until a mask has been made.

## What's only tested

- That ordinary fields, and sparse ones with short stripes, aren't marked as crowded.
- How good a crowded rotation's total is. It's compared with taking the targets in order of priority,
  and on five fields with the best total. `test/crowds.py` checks that 34 dense fields each get 95% of
  what a first part of their list does. Given the argument 600, it measures the 459 above.
- Reading the lists and options, finding the default center, and projecting the sky onto the plate.
  That includes making one target of each row, or else refusing the list.
- That a set's first mask is, slit for slit, the one that a run without `--masks` makes, and that a
  later one is what cutting the list by hand would give.
- How two slits share the room between them, and that the table's ends and the printed sum agree
  with the plates.
- Writing the tables, the drawings, the index and the lines that are printed. That includes saying
  "No mask ... has a higher total" only when no rotation is marked as crowded, and "(crowded)" only
  when one is.
- That a failing disk, a power cut or a second run never leaves sheets of two runs in one folder, or
  an index without its sheets, and that neither list nor any other file is replaced or removed. That
  includes telling an earlier index from an `index.csv` of your own.

`test/sheets.py` runs the built program on clusters of up to 10,000 targets, on sparse fields, and on
200 tiny instruments of odd and even sizes. It works out every place, hole and reason by itself, and
the best total at each rotation that isn't crowded, and compares the saved files with those. It also
checks the compasses, that no number on a drawing covers another or is hidden, and that the dots never
hide more than half of a stripe or a hole. It does the same for each mask of about 100 sets, and
checks their indexes and last lines. It runs about 100 fields with and without `--extend`, compares
their tables and indexes, and checks each slit's ends and the sum against the plates.

No rule above rests on a check at run time. Indexes and sums that aren't proved to be in range are
checked as the program runs, and a failure there would stop it.
