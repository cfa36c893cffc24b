// The lines that a run prints. A mask's own lines also head its sheets.
import ./geometry { millimeters }
import ./mask_set { MaskSet }
import ./notation { degrees }
import ./plan { Field, Plan }

// A run makes either a single mask or a set, whose masks are numbered.
pub type MaskKind = single | in_set(number: Int)

// What was chosen, in a line. A drawing may make it smaller to fit, if `may_shrink` says so.
pub data Headline { words: Text, may_shrink: Bool }

pub fn headline(field: Field, made: Plan, kind: MaskKind) -> Headline {
  targets = field.entries.count(entry => entry.role is :target(_))
    - made.mask.outcomes.count(outcome => outcome is :misfit(:done))
  slits = made.mask.slit_count()
  stars = made.mask.holes.size - slits
  choice = "{degrees(made.rotation)}: {slits} of {targets.with_noun("target", "targets")}, "
    + "total priority {made.mask.total()}, {stars.with_noun("alignment star", "alignment stars")}"
  match kind {
    :single => Headline { words: "Rotation {choice}", may_shrink: false }
    // This line is longer, and "(crowded)" has to stay in view.
    :in_set(number) => Headline {
      words: "Mask {number}, rotation {choice}{if made.is_best() { "" } else { " (crowded)" }}",
      may_shrink: true,
    }
  }
}

// The headline, and a line on whether a better mask may exist.
pub fn of_mask(made: Plan, title: Headline) -> Text {
  tried = made.trials.size.with_noun("rotation", "rotations")
  certainty = if made.is_best() {
    "No mask at the {tried} tried has a higher total."
  } else {
    "This is the best found at the {tried} tried. The field was too crowded to rule out a better one."
  }

  "{title.words}\n{certainty}\n"
}

// The line that follows the headlines of a set's masks.
pub fn of_set(set: MaskSet) -> Text {
  "Masks: {set.plans.size}. Done: {set.count(:done)}. "
    + "Need another mask: {set.count(:needs_another_mask)}. "
    + "Fit at no rotation: {set.count(:fits_at_no_rotation)}.\n"
}

// The last line of a run that lengthened its slits.
pub fn of_extension(microns_added: Int) -> Text {
  "Slit length added: {millimeters(microns_added).text()} mm.\n"
}
