// The lines that a run prints. A mask's own lines also head its sheets.
import ./extension
import ./geometry { millimeters }
import ./mask_set { MaskSet }
import ./notation { degrees, mask_number }
import ./plan { Field, Plan }

// What was chosen, in a line. A mask only has a number if it's one of a set.
pub fn headline(field: Field, made: Plan, number: Int? = none) -> Text {
  targets = field.entries.count(entry => entry.role is :target(_))
    - made.mask.outcomes.count(outcome => outcome is :misfit(:done))
  slits = made.mask.slit_count()
  stars = made.mask.holes.size - slits
  choice = "{degrees(made.rotation)}: {slits} of {targets.with_noun("target", "targets")}, "
    + "total priority {made.mask.total()}, {stars.with_noun("alignment star", "alignment stars")}"
  shown = number else return "Rotation {choice}"
  "Mask {shown}, rotation {choice}{if made.is_best() { "" } else { " (crowded)" }}"
}

pub fn of_mask(field: Field, made: Plan, number: Int? = none) -> Text {
  tried = made.trials.size.with_noun("rotation", "rotations")
  certainty = if made.is_best() {
    "No mask at the {tried} tried has a higher total."
  } else {
    "This is the best found at the {tried} tried. The field was too crowded to rule out a better one."
  }

  "{headline(field, made, number)}\n{certainty}\n"
}

pub fn of_set(set: MaskSet) -> Text {
  var text = ""
  for at, made in set.plans {
    text.add("{headline(set.field_before(at), made, mask_number(at))}\n")
  }

  text
    + "Masks: {set.plans.size}. Done: {set.count(:done)}. "
    + "Need another mask: {set.count(:needs_another_mask)}. "
    + "Fit at no rotation: {set.count(:fits_at_no_rotation)}.\n"
}

// The last line that a run prints, or nothing if it didn't lengthen its slits.
pub fn of_extension(field: Field, plans: [Plan]) -> Text {
  if plans.all(made => made.extension is none) { return "" }
  added = plans.sum(made => extension.length_added(field.instrument, made))
  "Slit length added: {millimeters(added).text()} mm.\n"
}
