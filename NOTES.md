# Notes

## Rules that must always hold

They hold for a single mask, and for every mask of a set, with or without `--extend`.

1. No two stripes overlap, whether they come from targets or from stars.
2. Each required alignment star has a hole of its own, or else no mask is made.
3. Every hole is on the plate, and every chosen target's whole stripe is on the detector.
4. No rotation that was tried has a higher total priority than the one that's chosen. Unless the
   output says that the field was crowded, neither has any mask that could be made at one of them.
   In a set, this compares masks of the targets that are still waiting.
5. Every target is listed exactly once, with its slit number or a true reason why it was left out.
   That's every row of the list, or else the run is refused.
6. The plate is drawn at full size, with each hole where its object's light falls.
7. The previews, the tables, the index and the printed sum all agree with the plates, even on where
   each slit ends.
8. No target gets more slits than its visits, or two on one mask.
9. `--extend` never changes which targets get a slit, and never makes a slit shorter.
10. A folder never holds sheets of two runs, even after a failure.
11. Neither list is ever replaced or removed, and no file but a sheet is touched. An `index.csv` of the
    user's own isn't a sheet.

## Other rules that a user would notice

These are the ones that neither SPEC.md nor README.md gives.

### Reading

- A column that's read can't be there twice. Other columns are ignored, whatever they're called, and
  without `--masks` that includes `visits`.
- A carriage return in a quoted cell counts as spanning lines. A quote that's left open is reported
  before any other fault in its list.
- A rotation that's listed twice is tried once, even as 0 and 360.
- Places, and sizes that are given in arcseconds, are rounded to a micron.

### Planning

- The same lists and options always give the same masks.
- A stripe runs across the plate, and is as tall as its hole. A star's may run off the detector.
- A target of priority 0 adds nothing to the total, but gets a slit if there's room.
- In a crowded field, the rotations are compared by the best masks that were found. Each should
  total at least 95% of what the list's first half, quarter or eighth gets alone, at the same center.
- A target's priority is the same on each mask, however many visits it has left. Spare stars are
  tried afresh on each mask.
- A required star's stripe can be why a target fits at no rotation, and a rotation that doesn't suit
  the required stars doesn't count as one where it fits.
- Each end of a slit grows by itself, and even a spare star's stripe can stop it. Two slits that grow
  toward each other are each offered half of the room between them, rounded down to a micron.
  Whatever is still free then goes to the slits in the order of their numbers.

### The sheets

- A single mask, or the first of a set, is saved even if no target fits, and its table says why.
- The plate is drawn as the sky looks: at rotation 0, north is up and east is left.
- On the drawings, each number is beside its hole, toward the middle. Where it would cover another
  hole or number, or leave its stripe in the preview, it loses its name and then shrinks. A set's
  heading shrinks too, if it's long.
- The preview's dots count as hiding part of a stripe once they might cover half of any stretch of it,
  about a twentieth of the picture's width long. When they're on top, only a hole that they might half
  cover is drawn over them.
- In a set, each table's second line and its rotations' totals are about the targets that were
  waiting. Those already done are listed among the others that were left out, by priority.
- With `--extend`, the table's row `Slits`, its totals and its reasons are about slits of the planned
  size. Only targets with a slit have `top mm` and `bottom mm`, and the line "Slit length added" is in
  no sheet.
- The index's heading is matched byte for byte, whatever follows it. So an index that a spreadsheet
  saved with a byte order mark is the user's own, and one with a column added at the end is still a
  sheet. A folder, a pipe or a broken link isn't a sheet.
