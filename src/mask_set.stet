// Plans several masks for one field. Each is the best in its turn, with no looking ahead.
part proofs/mask_set

import ./instrument { Instrument, Source }
import ./mask { Mask, has_room_alone, stars_allow_a_mask }
import ./plan { Field, Plan, Slit }
import ./sky { Rotation }

pub const most_masks = 20

// The size of a set, or the number of its masks that a target is wanted on.
pub type MaskCount = Int where 1 <= it <= most_masks, "has to be from 1 to 20"

pub type Status = done | needs_another_mask | fits_at_no_rotation

// What the whole set did for the target at `source` in the field's entries.
pub data Progress { source: Size, slits: List<Slit>, status: Status }

pub data MaskSet {
  field: Field,  // as the first mask found it
  plans: List<Plan>,
  targets: List<Progress>,  // in the list's order
}

// The field as it was when the plan at this position was made.
pub fn MaskSet.field_before(self, at: Size) -> Field { @field.after(@plans[..at]) }

pub fn MaskSet.count(self, status: Status) -> Int {
  @targets.count(target => target.status == status)
}

pub fn make(field: Field, rotations: [Rotation], most: MaskCount) -> MaskSet {
  require field.earlier.is_empty()
  claim fails == are_stars_impossible(field, rotations)
  claim if succeeds {
    identical(result.field, field) and is_right_set(result.plans, field, rotations, most)
  }

  claim if succeeds {
    tell_of(result.targets, field, rotations, result.plans, field.entries.size)
  }

  claim if succeeds {
    every made in result.plans { field.instrument.are_sound(made.mask.holes) }
  }

  plans = plan_in_turn(field, rotations, most)
  MaskSet { field, targets: progress(field, rotations, plans), plans }
}

// On how many plates a hole is cut for the entry.
spec fn plates_with(plans: [Plan], index: Size) -> Int {
  plans.count(made => made.mask.holes.any(hole => hole.source == index))
}

// The entry is a waiting target that would get a slit if it were the only one.
spec fn fits_somewhere(field: Field, rotations: [Rotation], index: Size) -> Bool {
  any rotation in rotations {
    has_room_alone(field.instrument, field.sources(rotation), index)
  }
}

// Each plan is the one that a single run would make of what the plans before it left waiting.
spec fn are_in_turn(plans: [Plan], field: Field, rotations: [Rotation]) -> Bool {
  opaque
  every at in 0..plans.size {
    plan.make(field.after(plans[..at]), rotations) returns made and made == plans[at]
  }
}

// No target has more slits than its visits.
spec fn keep_to_visits(plans: [Plan], field: Field) -> Bool {
  every index, entry in field.entries {
    if entry.role is :target(_) { plates_with(plans, index) <= entry.visits }
  }
}

spec fn are_stars_impossible(field: Field, rotations: [Rotation]) -> Bool {
  every rotation in rotations {
    not stars_allow_a_mask(field.instrument, field.sources(rotation))
  }
}

// All that's promised of a set's plans. No plate after the first is empty, and the set only ends
// early if it has to.
spec fn is_right_set(plans: [Plan], field: Field, rotations: [Rotation], most: Int) -> Bool {
  1 <= plans.size <= most
    and are_in_turn(plans, field, rotations)
    and keep_to_visits(plans, field)
    and (every at in 1..plans.size { plans[at].mask.has_slit() })
    and (plans.size == most or every index in 0..field.entries.size {
      not fits_somewhere(field.after(plans), rotations, index)
    })
}

// Each slit is the target's own hole, none is missing, and the status is true.
spec fn Progress.is_true_of(self, field: Field, rotations: [Rotation], plans: [Plan]) -> Bool {
  @source < field.entries.size
    and field.entries[@source].role is :target(_)
    and @slits.size == plates_with(plans, @source)
    and (every slit in @slits {
      slit.mask < plans.size
        and slit.hole < plans[slit.mask].mask.holes.size
        and plans[slit.mask].mask.holes[slit.hole].source == @source
    })
    and (every at in 1..@slits.size { @slits[at - 1].mask < @slits[at].mask })
    and (@status == :done) == (@slits.size >= field.entries[@source].visits)
    and (@status == :needs_another_mask) == fits_somewhere(field.after(plans), rotations, @source)
}

// Each target before `end` is there once, in the list's order, with what's true of it.
spec fn tell_of(
  targets: [Progress],
  field: Field,
  rotations: [Rotation],
  plans: [Plan],
  end: Int,
) -> Bool {
  (every target in targets {
    target.source < end and target.is_true_of(field, rotations, plans)
  })
    and (every at in 1..targets.size { targets[at - 1].source < targets[at].source })
    and every index, entry in field.entries {
      if index < end and entry.role is :target(_) {
        any target in targets { target.source == index }
      }
    }
}

fn plan_in_turn(field: Field, rotations: [Rotation], most: MaskCount) -> List<Plan> {
  claim fails == are_stars_impossible(field, rotations)
  claim if succeeds { is_right_set(result, field, rotations, most) }
  claim if succeeds {
    every made in result { is_indexed(made.mask, field.entries.size) }
  }

  claim if succeeds {
    every made in result { field.instrument.are_sound(made.mask.holes) }
  }

  var plans = List<Plan>()
  while plans.size < most {
    invariant plans.size <= most, are_in_turn(plans, field, rotations), keep_to_visits(plans, field)
    invariant every made in plans { is_indexed(made.mask, field.entries.size) }
    invariant every made in plans { field.instrument.are_sound(made.mask.holes) }
    invariant every at in 1..plans.size { plans[at].mask.has_slit() }
    invariant plans.is_empty() or not are_stars_impossible(field, rotations)

    waiting = field.after(plans)
    prove every rotation in rotations {
      stars_allow_a_mask(field.instrument, waiting.sources(rotation))
        == stars_allow_a_mask(field.instrument, field.sources(rotation))
    } by {
      earlier_masks_leave_the_stars(field, plans, rotation)
    }

    next = plan.make(waiting, rotations)
    if not plans.is_empty() and not next.mask.has_slit() { break }
    proof right_mask_is_indexed(next.mask, field.instrument, waiting.sources(next.rotation))
    proof one_more_turn(plans, next, field, rotations)
    prove keep_to_visits(plans + [next], field) by {
      prove every index in 0..field.entries.size {
        waiting.earlier.count(made => made.hole_of(index) is not none) == plates_with(plans, index)
      } by {
        earlier_masks_count_the_plates(field, plans, index)
      }
    }

    plans.push(next)
  }

  plans
}

fn progress(field: Field, rotations: [Rotation], plans: [Plan]) -> List<Progress> {
  proved require every made in plans { is_indexed(made.mask, field.entries.size) }
  claim tell_of(result, field, rotations, plans, field.entries.size)

  last = field.after(plans)
  fits = fit_at_any_rotation(last, rotations)
  var targets = List<Progress>()
  for source, entry in last.entries {
    invariant tell_of(targets, field, rotations, plans, source)

    if entry.role is not :target(_) { continue }
    proof earlier_masks_count_the_plates(field, plans, source)
    status = status_of(last.is_done(source), fits[source])
    targets.push(Progress { source, slits: last.slits_of(source), status })
  }

  targets
}

table status_of(is_done: Bool, fits: Bool) -> Status {
  true  | _     => :done
  false | true  => :needs_another_mask
  false | false => :fits_at_no_rotation
}

// For each entry, whether it's a waiting target that would get a slit if it were the only one.
fn fit_at_any_rotation(field: Field, rotations: [Rotation]) -> List<Bool> {
  claim result.size == field.entries.size
  claim every index, fits in result { fits == fits_somewhere(field, rotations, index) }

  var fits = List.filled(field.entries.size, false)
  for rotation in rotations {
    fits_here = mask.fit_alone(field.instrument, field.sources(rotation))
    fits = List.filled_by(fits.size, index => fits[index] or fits_here[index])
  }

  fits
}
