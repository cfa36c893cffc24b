// The lines that a run prints. A mask's own lines also head its sheets.
import ./extension
import ./geometry { millimeters }
import ./mask_set { MaskSet }
import ./notation { degrees, mask_number }
import ./plan { Field, Plan }

// A run makes either a single mask or a set, whose masks are numbered.
pub type MaskKind = single | in_set(number: Int)

// What was chosen, in a line. A drawing may make it smaller to fit, if `may_shrink` says so.
pub data Headline { words: Text, may_shrink: Bool }

pub fn headline(field: Field, made: Plan, kind: MaskKind) -> Headline {
  targets = field.entries.count(entry => entry.role is :target(_))
    - made.mask.outcomes.count(outcome => outcome is :misfit(:done))
  slits = made.mask.slit_count()
  stars = made.mask.holes.size - slits
  choice = "{degrees(made.rotation)}: {slits} of {targets.with_noun("target", "targets")}, "
    + "total priority {made.mask.total()}, {stars.with_noun("alignment star", "alignment stars")}"
  match kind {
    :single => Headline { words: "Rotation {choice}", may_shrink: false }
    // This line is longer, and "(crowded)" has to stay in view.
    :in_set(number) => Headline {
      words: "Mask {number}, rotation {choice}{if made.is_best() { "" } else { " (crowded)" }}",
      may_shrink: true,
    }
  }
}

// The headline, and a line on whether a better mask may exist.
pub fn of_mask(made: Plan, title: Headline) -> Text {
  tried = made.trials.size.with_noun("rotation", "rotations")
  certainty = if made.is_best() {
    "No mask at the {tried} tried has a higher total."
  } else {
    "This is the best found at the {tried} tried. The field was too crowded to rule out a better one."
  }

  "{title.words}\n{certainty}\n"
}

pub fn of_set(set: MaskSet) -> Text {
  var text = ""
  for at, made in set.plans {
    text.add("{headline(set.field_before(at), made, :in_set(mask_number(at))).words}\n")
  }

  text
    + "Masks: {set.plans.size}. Done: {set.count(:done)}. "
    + "Need another mask: {set.count(:needs_another_mask)}. "
    + "Fit at no rotation: {set.count(:fits_at_no_rotation)}.\n"
}

// The last line that a run prints, or nothing if it didn't lengthen its slits.
pub fn of_extension(field: Field, plans: [Plan]) -> Text {
  if plans.all(made => made.extension is none) { return "" }
  added = plans.sum(made => extension.length_added(field.instrument, made))
  "Slit length added: {millimeters(added).text()} mm.\n"
}
