# Telescope slit mask sheet

A slit mask is a metal plate that lets a telescope take the spectra of many galaxies at once. Each
galaxy's light passes through a tiny slit, and is spread into a band on the detector, which is called
its *stripe*. Stripes that overlap spoil each other, so not every galaxy can have a slit. The plate
also needs a hole for each *alignment star*, by which the astronomer lines it up with the sky.

`slitmask` chooses which galaxies get a slit. You give it a list of galaxies, called *targets*, with a
priority for each, and a list of stars. It tries the plate at several rotations, keeps the one with the
highest total priority, and draws that plate at full size.

## Planning a mask

Both lists are CSV files. The folder `example` has a made-up cluster, whose `targets.csv` begins:

    name,ra,dec,priority
    G001,53.047511,-27.855482,8
    G002,53.053362,-27.756044,1
    G003,53.058947,-27.851350,8

A priority is a whole number, and **larger is better**. Priorities add up, so two targets of 3 beat
one of 5. In either list, `ra` and `dec` may be in degrees, or written as they are in `stars.csv`:

    name,ra,dec,required
    S1,03:32:18.695,-27:46:00.00,yes
    S2,03:32:42.435,-27:49:10.00,yes
    S3,03:32:27.739,-27:51:10.00,yes
    S4,03:32:34.522,-27:44:50.00,no

A required star always gets a hole, or else no mask is made. One that says `no` is a *spare*, and only
gets a hole if there's room after the targets. Without that column, every star is required.

These commands build the program, and plan a mask for a plate scale of 2.9 arcseconds per millimeter
and stripes that are 90 mm long. Run them from the top of the project.

    stet build
    tmp/main example/targets.csv example/stars.csv --scale 2.9 --stripe 90 --out tmp/mask

The second one prints:

    Rotation 75°: 29 of 120 targets, total priority 197, 3 alignment stars
    No mask at the 36 rotations tried has a higher total.

It also saves three files, called *sheets*, in `tmp/mask`:

- `plate.svg` is the plate at full size. Its group `cut` has only the outline and the holes.
- `stripes.svg` is a preview of the stripes on the detector, with a dot for each target that was left
  out. If the dots would hide part of a stripe, they're all dimmed and drawn behind the stripes.
- `table.txt` lists each target and star, with its number or the reason it was left out, and then each
  rotation's total.

Here are a few of the table's rows:

    Slit  Target  Priority         RA         Dec     x mm     y mm  Left out because
       1  G111           1  53.175811  -27.753504   42.334   69.383
       2  G115          10  53.185720  -27.805935  -23.348   63.020
       -  G026          10  53.096107  -27.832867                    stripe too close to slit 25 (G022)
       -  G001           8  53.047511  -27.855482                    off the usable plate

    Hole  Star  Required         RA         Dec     x mm     y mm  Left out because
      30  S2         yes  53.176812  -27.819444  -37.010   49.226
       -  S4          no  53.143842  -27.747222                    stripe too close to slit 8 (G097)

The slits are numbered from 1, from the top of the plate down. The required stars' holes follow, and
then the spares'. `x mm` is measured to the right of the plate's center, and `y mm` above it.

### Rotations, the center and your instrument

Rotations are in degrees east of north. The program tries every 5° from 0° to 175°, unless you give a
list such as `--rotations 0,15,40` or a range such as `--rotations -90:90:5`. The plate points at the
median of the whole list of targets, unless you give `--center RA,DEC`.

The default sizes belong to no real instrument, so give your own `--plate` and `--detector`, both in
millimeters at the plate. The plate's rim stays uncut to the width of `--margin`, and stripes keep at
least `--gap` apart. `--help` lists these and the other options, with their defaults.

### A set of masks

One mask seldom has room for every target. With `--masks`, the program plans several for the field:

    tmp/main example/targets.csv example/stars.csv --scale 2.9 --stripe 90 --out tmp/set --masks 4

It prints a line for each mask, and one for the set:

    Mask 1, rotation 75°: 29 of 120 targets, total priority 197, 3 alignment stars
    Mask 2, rotation 65°: 29 of 91 targets, total priority 128, 3 alignment stars
    Mask 3, rotation 85°: 25 of 62 targets, total priority 87, 5 alignment stars
    Mask 4, rotation 165°: 17 of 37 targets, total priority 38, 3 alignment stars
    Masks: 4. Done: 100. Need another mask: 16. Fit at no rotation: 4.

The list of targets may then have a column `visits`, which says on how many masks each is wanted. A
blank means 1. A target is *waiting* until it has that many slits, and then it's *done*. It *fits at no
rotation* if it would get no slit even as the only target.

Each mask is planned from the targets still waiting, at its own best rotation, and all share one
center. **Each is the best in its turn, which may not make the best set,** since nothing looks ahead.
The set ends early when no waiting target can get a slit.

Mask K's sheets are `plate-K.svg`, `stripes-K.svg` and `table-K.txt`. For scripts, `index.csv` has a
row for each target, with its slits as mask:slit pairs:

    name,priority,visits,slits,status
    G001,8,1,,fits at no rotation
    G002,1,1,3:25,done
    G003,8,1,,needs another mask

### Longer slits, for more sky

With `--extend`, the program plans the same mask as before, and then lengthens its slits. This adds up
to 4 arcseconds to each end of each one:

    tmp/main example/targets.csv example/stars.csv --scale 2.9 --stripe 90 --out tmp/mask --extend 4

The rotation, the targets, the stars and their numbers don't change, as they would with
`--slit-length`. With `--masks` it lengthens the slits of every mask. A last line sums what was added:

    Rotation 75°: 29 of 120 targets, total priority 197, 3 alignment stars
    No mask at the 36 rotations tried has a higher total.
    Slit length added: 43.829 mm.

**An end gets less than you asked for if there's no room.** It stops at the plate's margin, at the
detector's edge, or a gap away from another stripe, and two slits that face each other share the room
between them. Above, the whole amount would have come to 79.982 mm.

So a galaxy may be off the middle of its slit. In the table, `x mm` and `y mm` are still the galaxy's
place, and `top mm` and `bottom mm` are the ends that the slit really has. The row `Extended` is the
amount that was asked for.

## Limits, exit codes and the folder

### Lists and options

- A priority is from 0 to a billion. `--masks` and `visits` are from 1 to 20.
- A length is from a micron to a kilometer, so a `--gap` or a `--margin` of 0 is refused. So is a size
  in millimeters, or a rotation, with more than three decimal places.
- One bad row, a name that's used twice in a list, or a list with no targets refuses the whole run.
  The list of stars may be just a heading.
- **No cell may span lines,** in any column or in the heading, even in quotes. Such a list is refused,
  since a stray `"` would otherwise swallow the rows up to the next. To put one in a cell, quote the
  cell and double it, so that a ditto mark is `""""`.
- `#` doesn't start a comment. A row that begins with it is read like any other.

### Crowded fields

When hundreds of targets compete with their neighbors across many short stripes, or there are many
thousands of targets, there may be too many selections to compare. The field is then *crowded*. The
program makes a good mask, and says that a better one may exist. In a set, that mask's line ends with
`(crowded)`.

The quality of such masks was measured on 459 made-up crowded fields of 4,000 to 50,000 targets, of
several shapes, with priorities that tie or don't, and stripes of 4 to 90 mm. Each total was at least
99% of what the list's first half, quarter or eighth got alone. For 169 of the fields, a search 40
times as long found the best total. The mask matched it on 132, and had at least 97% of it on the
rest. **That's no guarantee.** Another field may do worse, above all one with few slits, where a
single slit is a large share of the total.

### Time

With 36 rotations, 1,000 targets usually take under a second. A crowded field takes about 10 seconds,
and one of 50,000 targets can take 30, or more if thousands get a slit.

Each mask of a set takes about as long as a single one. With stripes of 90 mm, 20 masks take half a
second for 1,000 targets, and about a minute for 50,000. `--extend` takes no noticeable time unless
thousands get a slit. With 47,000 slits, it adds half a minute.

### Exit codes

| Code | Meaning |
|-|-|
| 0 | The sheets were saved. |
| 1 | No rotation suits the required stars. |
| 2 | An option or a list is bad, or saving would lose a list or an `index.csv` of your own. |
| 3 | The sheets couldn't all be saved. |
| 101 | The sheets were saved, but the lines couldn't be printed. |
| 141 | The sheets were saved, but the lines were printed to a closed pipe. |

### The `--out` folder

- **Every run that saves first clears the folder of earlier sheets,** with or without `--masks`. Those
  are the three plain ones, those numbered 1 to 20, and `index.csv`. It touches no other file.
- A run that's refused leaves the earlier sheets alone. One that fails while saving may leave some
  sheets missing, but then it leaves no index that names them.
- If a list that the run was given has a sheet's name in that folder, it exits with 2 and changes
  nothing.
- The other sheets are known by name alone, but an `index.csv` is a sheet only if it begins with
  `name,priority,visits,slits,status`. Any other is left as it is: a single mask is saved beside it, and
  a run with `--masks` exits with 2 and changes nothing. If `index.csv` can't be read, any run exits
  with 3 and changes nothing.
- The program doesn't follow a link that leads out of the folder, though the folder itself may be a
  link. If a list is reached through such a link, it exits with 2. If such a link has a sheet's name,
  even `index.csv`, it exits with 3. Either way it says that access is denied, and changes nothing.

## What's proved

The proofs start from each object's place on the plate and the instrument's sizes, in whole microns,
and stop at the finished plan. Reading the lists, finding those places, and writing the plan out as
sheets and printed lines are only tested. Nothing is proved about how long a run takes, or that it ends.

These rules are proved of each mask as it's planned, before any `--extend`:

- No two stripes overlap or come closer than the gap, and no two holes overlap.
- Each hole and its stripe are centered on their object, to half a micron, and have the given sizes.
- Every hole is on the plate, clear of the margin. The detector sees each chosen target's whole
  stripe, and each star's hole.
- Each required star has a hole of its own. A rotation is given up only if no mask there could keep
  these rules, and the reason that's given is true.
- None of the masks made at the other rotations has a higher total priority. Of rotations that tie,
  the first that has a slit wins, or the first if none has.
- Unless a rotation is marked as crowded, no mask there that keeps these rules has a higher total.
  So if none is marked, no mask with the same center beats the chosen one at any rotation tried.
- Each rotation is listed in order, with the total and the number of slits of the mask made there.
- Every target is listed exactly once. A slit number leads to that target's own hole, and the slits
  are numbered from the top down.
- The reason for leaving something out is true: it misses the usable plate or the detector, it comes
  within the gap of the stripe that's named, or earlier masks gave it all its visits. So nothing else
  would fit on the chosen mask. A spare star never keeps a target out.

These are proved of a set:

- Every mask has the same center, and is planned as a single one is, from the targets that are still
  waiting. So all of the above holds for it.
- No target gets more slits than its visits, or two on one mask.
- There are no more masks than were asked for, and each after the first has a slit. There are fewer
  only if no waiting target could get a slit at any rotation. Planning fails only if no rotation
  suits the required stars.
- The index has every target once, in order, with all of its slits, and each leads to that target's
  own hole. A target is called done exactly when it has all its visits. Otherwise it needs another
  mask if it would get a slit as the only target, and fits at no rotation if it wouldn't. That's about
  this center and the rotations tried, so it may still fit with others.

These are proved of `--extend`:

- The rotation, the totals, the holes' numbers and what became of each target and star stay the same.
  So do the stars' holes, and each slit's width and its galaxy's place.
- No end moves inward, or outward by more than the amount, and each stripe is as tall as its slit.
- The stripes still keep the gap, no two holes overlap, every hole is clear of the margin, and the
  detector sees each target's whole stripe. These rules are only about objects that have a hole. A
  longer slit may take in a galaxy or a star that was left out.
- An end gets less than the amount only if going further would break one of those rules. If there's
  room for the whole amount at every end, they all get it.
- A stripe that's named as keeping something out still does.

It's also proved that no file is changed until a mask has been made.

No rule above rests on a check at run time. Indexes and sums that aren't proved to be in range are
checked as the program runs, and a failure there would stop it.

## What's only tested

- Reading the lists and options is only tested, and that includes making one target of each row. So
  are finding the default center and projecting the sky onto the plate.
- Writing the sheets and the printed lines is only tested. That includes saying whether a field was
  crowded, and giving ends and a sum that agree with the plates.
- The tests check that ordinary fields aren't called crowded, and that a crowded mask's total is good.
- They check that a set's first mask is the one that a run without `--masks` makes, and that a later
  one is what cutting the list by hand would give.
- They check how two slits share the room between them.
- They check that a failing disk, a power cut or a second run never mixes two runs' sheets or leaves an
  index without its own, and that no file but a sheet is replaced or removed.

`stet prove` checks the proofs, and `stet test --scripts` runs the tests. Among them, `test/sheets.py`
compares the sheets of several hundred runs with a separate model. `test/crowds.py` compares dense
fields with the first parts of their lists, and given the argument 600, it measures the 459 above.
