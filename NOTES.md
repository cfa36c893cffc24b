# Notes

## Open questions about the spec

- **Is a target's rank a weight or a place in a queue?** The spec adds priorities up, so they're
  weights here: larger is better, and two targets of 3 beat one of 5. A list in which 1 means "most
  wanted" has to be turned around first.
- **Which face of the plate does the cutter see?** The plate is drawn as the sky looks: at rotation
  0, north is up and east is left. An instrument that mirrors the field needs the drawing flipped.
- **How large are the plate and the detector?** The spec doesn't say, so they're options, whose
  defaults belong to no real instrument.
- **Does an alignment star make a stripe?** Its light goes through the same grating, so here it
  does, and nothing may overlap that stripe. But it may run off the detector, since nobody measures it.

## Rules that must always hold

1. No two stripes overlap, whether they come from targets or from stars.
2. Each required alignment star has a hole of its own, or else no mask is made.
3. Every hole is on the plate, and every chosen target's whole stripe is on the detector.
4. No rotation that was tried has a higher total priority than the one that's chosen.
5. Every target is listed exactly once, with its slit number or a true reason why it was left out.
6. The plate is drawn at full size, with each hole where its object's light falls.
7. The plate, the preview and the table in a folder all describe the same mask.
