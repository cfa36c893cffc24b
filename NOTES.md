# Notes

## Open questions about the spec

- **Is a target's rank a weight or a place in a queue?** The spec adds priorities up, so they're
  weights here: larger is better, and two targets of 3 beat one of 5. A list in which 1 means "most
  wanted" has to be turned around first.
- **Which face of the plate does the cutter see?** The plate is drawn as the sky looks: at rotation
  0, north is up and east is left. An instrument that mirrors the field needs the drawing flipped.
- **How large are the plate and the detector?** The spec doesn't say, so they're options, whose
  defaults belong to no real instrument.
- **Does an alignment star make a stripe?** Its light goes through the same grating, so here it
  does, and nothing may overlap that stripe. But it may run off the detector, since nobody measures it.
- **Is a good mask enough when a field is crowded?** There the rotations are compared by the best
  masks that were found, so another rotation may have a better one, and the output says so. The
  alternatives are to refuse such a field, or to search for as long as it takes.
- **May stripes touch, or a hole reach the plate's edge?** `--gap` and `--margin` have to be at least
  a micron, so 0 is refused. The spec only rules out overlap.

## Rules that must always hold

1. No two stripes overlap, whether they come from targets or from stars.
2. Each required alignment star has a hole of its own, or else no mask is made.
3. Every hole is on the plate, and every chosen target's whole stripe is on the detector.
4. No rotation that was tried has a higher total priority than the one that's chosen. Unless the
   output says that the field was crowded, neither has any mask that could be made at one of them.
5. Every target is listed exactly once, with its slit number or a true reason why it was left out.
6. The plate is drawn at full size, with each hole where its object's light falls.
7. The plate, the preview and the table in a folder all describe the same mask.

## Other rules that a user would notice

- Of rotations with the same total, the first in the list wins. One that's listed twice is tried once,
  even as 0 and 360.
- A stripe is centered on its hole, runs across the plate, and is as tall as the hole.
- Without `--center`, the plate points at the median of the targets, at every rotation.
- Slits are numbered from the top of the plate down. The required stars' holes follow, and then the spares'.
- On the drawings, each number is beside its hole, toward the middle. Where it would cover another
  hole or number, or leave its stripe in the preview, it loses its name and then shrinks.
- A target of priority 0 adds nothing to the total, but gets a slit if there's room.
- A mask on which no target fits is still saved, and its table says why.
- One bad row, a name that's used twice in a list, or a list with no targets refuses the whole run.
  So does a column that's read and is there twice. Other columns are ignored, whatever they're called.
  The list of stars may be just a header.
- A run that's refused leaves the folder's earlier sheets alone. One that fails while saving may
  leave some sheets missing. Neither list is ever overwritten.
- Places, and sizes that are given in arcseconds, are rounded to a micron. A size in millimeters or a
  rotation with more than three decimal places is refused. To keep the arithmetic in range, a length
  can be at most a kilometer, and a priority at most a billion.
