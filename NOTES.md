# Notes

## Open questions about the spec

None.

## Rules that must always hold

Rules 1 to 6 hold for a single mask, and for every mask of a set, with or without `--extend`.

1. No two stripes overlap, whether they come from targets or from stars.
2. Each required alignment star has a hole of its own, or else no mask is made.
3. Every hole is on the plate, and every chosen target's whole stripe is on the detector.
4. No rotation that was tried has a higher total priority than the one that's chosen. Unless the
   output says that the field was crowded, neither has any mask that could be made at one of them.
   In a set, this compares masks of the targets that are still waiting.
5. Every target is listed exactly once, with its slit number or a true reason why it was left out.
   That's every row of the list, or else the run is refused.
6. The plate is drawn at full size, with each hole where its object's light falls.
7. A mask's plate, preview and table all describe the same mask.
8. No target gets more slits than its visits, or two on one mask, and the index agrees with the plates.
9. A folder never holds sheets of two runs, even after a failure.
10. Neither list is ever replaced or removed, and no file but a sheet is touched. An `index.csv` is a
    sheet only if it begins with `name,priority,visits,slits,status`.
11. `--extend` never changes which targets get a slit, and never makes a slit shorter.
12. The table's ends and the printed sum agree with the slits on the plates.

## Other rules that a user would notice

- A priority is a weight, and not a place in a queue: two targets of 3 beat one of 5.
- The plate is drawn as the sky looks: at rotation 0, north is up and east is left.
- The default sizes of the plate and the detector belong to no real instrument.
- A star makes a stripe too, which nothing may overlap. But it may run off the detector.
- In a crowded field, the rotations are compared by the best masks that were found. Each should
  total at least 95% of what the list's first half, quarter or eighth gets alone, at the same center.
  The same lists and options always give the same masks.
- `--gap` and `--margin` have to be at least a micron, so 0 is refused.
- Of rotations with the same total, the first that has a slit wins, or the first if none has. One
  that's listed twice is tried once, even as 0 and 360.
- A stripe is centered on its hole, runs across the plate, and is as tall as the hole.
- With `--extend`, an end of a slit gets the whole amount unless it first reaches the margin, the
  detector's edge or the gap around another stripe, even a spare star's. The other end isn't affected.
- Two slits that grow toward each other are each offered half of the room between them, rounded down
  to a micron. Whatever is still free then goes to the slits in the order of their numbers.
- The table's rows `Slits` and `Extended` give the planned size and the amount asked for. Its totals
  and reasons are about slits of the planned size. Only targets with a slit have `top mm` and
  `bottom mm`, and the line "Slit length added" is in no sheet.
- Without `--center`, the plate points at the median of the whole list of targets, at every rotation
  and on every mask of a set.
- Slits are numbered from 1 on each mask, from the top of the plate down. The required stars' holes
  follow, and then the spares'.
- On the drawings, each number is beside its hole, toward the middle. Where it would cover another
  hole or number, or leave its stripe in the preview, it loses its name and then shrinks. A set's
  heading shrinks too, if it's long.
- The preview's dots go behind the stripes once they might cover half of any stretch of one, about a
  twentieth of the picture's width long. Otherwise they're on top, and only a hole that they might
  half cover is drawn over them.
- A target of priority 0 adds nothing to the total, but gets a slit if there's room.
- A single mask, or the first of a set, is saved even if no target fits, and its table says why. A
  set ends early when no waiting target can get a slit at any rotation.
- A target is waiting until it has as many slits as visits. Its priority is the same on each mask,
  however many visits it has left. Spare stars are tried afresh on each mask.
- A target fits at no rotation if it would get no slit even as the only target. So a required star's
  stripe can rule it out, and a rotation that doesn't suit the required stars doesn't count.
- In a set, each table's second line and its rotations' totals are about the targets that were
  waiting. Those already done are listed among the others that were left out, by priority.
- One bad row, a name that's used twice in a list, or a list with no targets refuses the whole run.
  So does a column that's read and is there twice. Other columns are ignored, whatever they're called,
  and without `--masks` that includes `visits`. The list of stars may be just a header.
- A carriage return in a quoted cell counts as spanning lines. A quote that's left open is reported
  before any other fault in its list.
- A run that's refused leaves the folder's earlier sheets alone. One that fails while saving may
  leave some sheets missing, but then it leaves no index that names them.
- The index's heading is matched byte for byte, whatever follows it. So an index that a spreadsheet
  saved with a byte order mark is the user's own, and one with a column added at the end is still a
  sheet. A folder, a pipe or a broken link isn't a sheet. If `index.csv` can't be read, the run exits
  with 3 and changes nothing.
- Places, and sizes that are given in arcseconds, are rounded to a micron. A size in millimeters or a
  rotation with more than three decimal places is refused. To keep the arithmetic in range, a length
  can be at most a kilometer, and a priority at most a billion.
