# Reviews

## 2027-01-07, of b30b4c1, a second look

Two more bugs, both in fields of many thousands of targets. No lost list or panic was found. The
code is the same as in the review below, so its three bugs are still open.

### What was tried

- 120 dense fields with only one to three priorities, each against a half, a quarter and an eighth
  of its own list. 600 timed runs on grids, clumps, thin disks and even fields, with priorities that
  tie, are all different or follow the position.
- A catalog of a million rows (12 s, 590 MB), 20 masks from 200,000 rows (39 s), 1,000 other columns,
  and 50,000 spare stars. None took minutes.
- About 90 small lists: names that look like markup or formulas, ways of writing angles, priorities
  and `required`, and headers as pandas, R and spreadsheets write them. A list that was accepted
  was read rightly, apart from the heading below.
- Options in other orders and forms, paths with `..`, a linked `--out`, and a list under a sheet's
  name given as standard input. An interrupt, a kill and a limit on file size during a save.
- The drawings of wide, tall and tiny plates and of dense fields, in a browser.

### Bugs

Both start from these lists, and `ARGS` is `none.csv --scale 2.9 --stripe 90 --center 180,0 --out mask`.

    echo name,ra,dec > none.csv
    field() { python3 -c "import random as r; r.seed(1); print('name,ra,dec,priority'); [print(f'G{i},{r.gauss(180,$2):.6f},{r.gauss(0,$2):.6f},{r.randint(1,3)}') for i in range($1)]"; }
    field 50000 .03 > wide.csv; field 8000 .004 > tight.csv

1. **A crowded mask can lose over 40% of its total when many priorities tie.**

       slitmask wide.csv ARGS --rotations 0 --masks 2

   Mask 1 should total at least 271, or near it, since mask 2 gets that with 91 slits from just the
   targets that mask 1 left out. README.md says that a crowded field still gets "a good one", and
   gives times for 50,000 targets. Mask 1 got 52 slits and 156, as does a run without `--masks`. It's
   marked as crowded, but so is mask 2, and nothing tells a near miss from a plate with 39 too few
   slits. The review below saw at most 3.6%, with ten priorities.

   It also spoils the choice of rotation. Of this list's 36 default rotations, 22 total 143 to 184, and
   the other 14 total 258 to 279. Trying them all doesn't always help: `slitmask tight.csv ARGS` got
   11 slits and 32, where the list's first 4,000 targets alone got 13 slits and 38.

2. **In a dense field, the preview doesn't show the stripes.**

       slitmask wide.csv ARGS

   `stripes.svg` should show the 94 stripes, each with "its slit in black" as its legend says. The dots
   of the targets that were left out cover them. The middle of the detector is a solid pale patch, with
   names on it but no stripe or slit to be seen. With the list's first 10,000 targets the middle is
   already hard to read, and with 2,000 it's fine.

### For the owner to decide

- **A mask can have no alignment star, though the list has several.** With every `yes` in
  example/stars.csv changed to `no`, the example's mask has none of its five stars, and the run exits
  with 0. The first line does say "0 alignment stars", but such a plate can't be aligned. Should there
  be a least number of stars?
- **A heading that's nearly `visits` is ignored without warning.** With `visit`, or `visits` and a
  no-break space, a target that's wanted twice gets one slit and is called done.
- **A run that's killed while saving can leave a hidden file,** such as
  `.stripes-2.svg.4db0fafd0a391906.saving~`. A later run without `--masks` didn't clear it.

## 2027-01-07, of 4ecfc77

Three bugs, all of them runs that are wrongly refused. No wrong mask, lost list or panic was found.

### What was tried

- 600 random fields, on the poles, across 0h and elsewhere, as single masks and as sets, with and
  without `--extend`. In the 2,285 masks that they made, a separate script checked each hole's place,
  the gaps, the table's rows and ends, the index and the printed sum. All agreed.
- Lists with a byte order mark, odd line endings, quotes, a last row cut short, and odd names and
  numbers. Lists from a pipe, behind a link and under a sheet's name. Six runs at once in one folder.
- The smallest and largest sizes, 36,000 rotations, and 20,000 targets at one spot. Up to 50,000
  targets, with short and long stripes: the slowest mask took 26 s, and a set of 20 took 73 s.
- Both drawings of a lengthened mask, in a browser.

### Bugs

Each starts in a folder with copies of the two example lists, and `ARGS` is `--scale 2.9 --stripe 90`.

1. **A list can't be read if it's in the `--out` folder and links to somewhere else.**

       mkdir night; ln -s ../targets.csv night/targets.csv; cd night
       slitmask targets.csv ../stars.csv ARGS --out .

   It should save the example's mask, as it does with `--out mask`, or with a copy in place of the
   link. The list is readable and has no sheet's name, and linking a shared catalog into the night's
   folder is ordinary. It saved nothing and exited with 2, with `targets.csv: access is denied` and
   advice to edit package.stet. The same happens for `lists/targets.csv`, where `lists` is the link.

2. **A folder whose name ends in `/.` can't be saved in.**

       slitmask targets.csv stars.csv ARGS --out mask/.

   It should save in `mask`, as it does for `mask/` and `mask/./`. A script's `--out "$base/$sub"`
   gives such a name when `sub` is `.`, and plain `.` works. It planned the mask, left `mask` empty and
   exited with 3: `the sheets weren't all saved: (an invalid path, …)`.

3. **A link that has a sheet's name and leads out of the folder stops any run from saving there.**

       mkdir mask; touch old.svg; ln -s ../old.svg mask/plate-9.svg
       slitmask targets.csv stars.csv ARGS --out mask

   README.md says that earlier sheets are cleared. So the link should go, as one to a file in the same
   folder does, and `old.svg` should stay. It changed nothing and exited with 3, with
   `access is denied` and advice to edit package.stet. If the link leads to one of the lists,
   README.md promises exit 2, and that gave 3 as well.

### For the owner to decide

These follow README.md, NOTES.md or the rules of CSV, but could hurt a user. Unless it's said
otherwise, they use `--scale 3.6 --stripe 90` and no stars. A target is given as name,ra,dec,priority.

- **`--extend` can put a listed object in a slit's "blank sky", without warning.** Take `A,180,0,5`,
  `B,180,0.002,3` and a spare star at `180,-0.0018`, with `--center 180,0 --rotations 0 --extend 4`.
  B and the star are left out. A's slit grows from ±1.111 to ±2.222 mm, and so takes in both, at 2 and
  -1.8 mm. Should an end stop short of them, or the table say so?
- **`--extend` gives less than was asked, and only the sum and the table's ends show it.** That's the
  open question in NOTES.md. A spare star, which nobody needs, can also be what stops an end.
- **A single run removes any `index.csv` or `table-3.txt` in `--out`, even one that it never wrote.**
  With `--out .`, a user's own `index.csv` was gone, and nothing was printed about it.
- **The default center can lose a target that would fit.** With `A,180,0.06,1`, `B,180,0.055,1`,
  `C,180,-0.06,9` and `--masks 2`, C "fits at no rotation" and the total is 2. With `--center 180,0`,
  all three get a slit and the total is 11. Nothing suggests moving the center.
- **In a crowded field, a longer list can give a worse mask.** The list below, with `--center 180,0`,
  got 1011 at 115°. Its targets of priority 9 and 10 alone got 1035 at 5°. Both runs said that they
  were crowded. The largest such loss seen was 3.6%.

      python3 -c 'import random as r; r.seed(1); print("name,ra,dec,priority"); [print(f"G{i},{r.gauss(180,.03):.6f},{r.gauss(0,.03):.6f},{r.randint(1,10)}") for i in range(50000)]'

- **A tie between rotations ignores how many slits they have.** With `A,180,0,0`, `B,180.01,0,0`,
  `C,179.99,0,0` and `--masks 5`, it makes three plates of one slit. At 90°, one plate holds all three.
- **Two ditto marks can drop a target.** If a column of notes has a lone `"` on two rows, CSV reads
  all that's between them as one cell. The second row's target was in no sheet, and the run exited
  with 0. Should a cell that spans lines be refused?
- **A row that's commented out with `#` still gets a slit,** under a name such as `#B`.
