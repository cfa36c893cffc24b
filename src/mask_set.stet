// Plans several masks for one field. Each is the best in its turn, with no looking ahead.
import ./catalog { MaskCount }
import ./mask
import ./plan { Field, Plan, Slit }
import ./sky { Rotation }

pub type Status = done | needs_another_mask | fits_at_no_rotation

// What the whole set did for the target at `source` in the field's entries.
pub data Progress { source: Size, slits: List<Slit>, status: Status }

pub data MaskSet {
  field: Field,  // as the first mask found it
  plans: List<Plan>,
  targets: List<Progress>,  // in the list's order
}

// The field as it was when the plan at this position was made.
pub fn MaskSet.field_before(self, at: Size) -> Field { @field.after(@plans[..at]) }

pub fn MaskSet.count(self, status: Status) -> Int {
  @targets.count(target => target.status == status)
}

pub fn make(field: Field, rotations: [Rotation], most: MaskCount) -> MaskSet {
  var plans: List<Plan> = [plan.make(field, rotations)]
  while plans.size < most {
    next = plan.make(field.after(plans), rotations)
    if not next.mask.has_slit() { break }
    plans.push(next)
  }

  MaskSet { field, targets: progress(field, rotations, plans), plans }
}

fn progress(field: Field, rotations: [Rotation], plans: [Plan]) -> List<Progress> {
  last = field.after(plans)
  fits = fit_at_any_rotation(last, rotations)
  var targets = List<Progress>()
  for source, entry in last.entries {
    if entry.role is not :target(_) { continue }
    status = status_of(last.is_done(source), fits[source])
    targets.push(Progress { source, slits: last.slits_of(source), status })
  }

  targets
}

table status_of(is_done: Bool, fits: Bool) -> Status {
  true  | _     => :done
  false | true  => :needs_another_mask
  false | false => :fits_at_no_rotation
}

// For each entry, whether it's a waiting target that would get a slit if it were the only one.
fn fit_at_any_rotation(field: Field, rotations: [Rotation]) -> List<Bool> {
  var fits = List.filled(field.entries.size, false)
  for rotation in rotations {
    fits_here = mask.fit_alone(field.instrument, field.sources(rotation))
    fits = List.filled_by(fits.size, index => fits[index] or fits_here[index])
  }

  fits
}
