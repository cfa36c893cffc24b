# Reviews

## 2027-01-07, of 4ecfc77

Three bugs, all of them runs that are wrongly refused. No wrong mask, lost list or panic was found.

### What was tried

- 600 random fields, on the poles, across 0h and elsewhere, as single masks and as sets, with and
  without `--extend`. In the 2,285 masks that they made, a separate script checked each hole's place,
  the gaps, the table's rows and ends, the index and the printed sum. All agreed.
- Lists with a byte order mark, odd line endings, quotes, a last row cut short, and odd names and
  numbers. Lists from a pipe, behind a link and under a sheet's name. Six runs at once in one folder.
- The smallest and largest sizes, 36,000 rotations, and 20,000 targets at one spot. Up to 50,000
  targets, with short and long stripes: the slowest mask took 26 s, and a set of 20 took 73 s.
- Both drawings of a lengthened mask, in a browser.

### Bugs

Each starts in a folder with copies of the two example lists, and `ARGS` is `--scale 2.9 --stripe 90`.

1. **A list can't be read if it's in the `--out` folder and links to somewhere else.**

       mkdir night; ln -s ../targets.csv night/targets.csv; cd night
       slitmask targets.csv ../stars.csv ARGS --out .

   It should save the example's mask, as it does with `--out mask`, or with a copy in place of the
   link. The list is readable and has no sheet's name, and linking a shared catalog into the night's
   folder is ordinary. It saved nothing and exited with 2, with `targets.csv: access is denied` and
   advice to edit package.stet. The same happens for `lists/targets.csv`, where `lists` is the link.

2. **A folder whose name ends in `/.` can't be saved in.**

       slitmask targets.csv stars.csv ARGS --out mask/.

   It should save in `mask`, as it does for `mask/` and `mask/./`. A script's `--out "$base/$sub"`
   gives such a name when `sub` is `.`, and plain `.` works. It planned the mask, left `mask` empty and
   exited with 3: `the sheets weren't all saved: (an invalid path, …)`.

3. **A link that has a sheet's name and leads out of the folder stops any run from saving there.**

       mkdir mask; touch old.svg; ln -s ../old.svg mask/plate-9.svg
       slitmask targets.csv stars.csv ARGS --out mask

   README.md says that earlier sheets are cleared. So the link should go, as one to a file in the same
   folder does, and `old.svg` should stay. It changed nothing and exited with 3, with
   `access is denied` and advice to edit package.stet. If the link leads to one of the lists,
   README.md promises exit 2, and that gave 3 as well.

### For the owner to decide

These follow README.md, NOTES.md or the rules of CSV, but could hurt a user. Unless it's said
otherwise, they use `--scale 3.6 --stripe 90` and no stars. A target is given as name,ra,dec,priority.

- **`--extend` can put a listed object in a slit's "blank sky", without warning.** Take `A,180,0,5`,
  `B,180,0.002,3` and a spare star at `180,-0.0018`, with `--center 180,0 --rotations 0 --extend 4`.
  B and the star are left out. A's slit grows from ±1.111 to ±2.222 mm, and so takes in both, at 2 and
  -1.8 mm. Should an end stop short of them, or the table say so?
- **`--extend` gives less than was asked, and only the sum and the table's ends show it.** That's the
  open question in NOTES.md. A spare star, which nobody needs, can also be what stops an end.
- **A single run removes any `index.csv` or `table-3.txt` in `--out`, even one that it never wrote.**
  With `--out .`, a user's own `index.csv` was gone, and nothing was printed about it.
- **The default center can lose a target that would fit.** With `A,180,0.06,1`, `B,180,0.055,1`,
  `C,180,-0.06,9` and `--masks 2`, C "fits at no rotation" and the total is 2. With `--center 180,0`,
  all three get a slit and the total is 11. Nothing suggests moving the center.
- **In a crowded field, a longer list can give a worse mask.** The list below, with `--center 180,0`,
  got 1011 at 115°. Its targets of priority 9 and 10 alone got 1035 at 5°. Both runs said that they
  were crowded. The largest such loss seen was 3.6%.

      python3 -c 'import random as r; r.seed(1); print("name,ra,dec,priority"); [print(f"G{i},{r.gauss(180,.03):.6f},{r.gauss(0,.03):.6f},{r.randint(1,10)}") for i in range(50000)]'

- **A tie between rotations ignores how many slits they have.** With `A,180,0,0`, `B,180.01,0,0`,
  `C,179.99,0,0` and `--masks 5`, it makes three plates of one slit. At 90°, one plate holds all three.
- **Two ditto marks can drop a target.** If a column of notes has a lone `"` on two rows, CSV reads
  all that's between them as one cell. The second row's target was in no sheet, and the run exited
  with 0. Should a cell that spans lines be refused?
- **A row that's commented out with `#` still gets a slit,** under a name such as `#B`.
