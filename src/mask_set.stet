// Plans several masks for one field. Each is the best in its turn, with no looking ahead.
import ./catalog { MaskCount }
import ./plan { Field, Plan }
import ./sky { Rotation }

// `field` is as the first mask found it.
pub data MaskSet { field: Field, plans: List<Plan> }

// The field as it was when the plan at this position was made.
pub fn MaskSet.field_before(self, at: Size) -> Field { @field.after(@plans[..at]) }

pub fn make(field: Field, rotations: [Rotation], most: MaskCount) -> MaskSet {
  var plans: List<Plan> = [plan.make(field, rotations)]
  while plans.size < most {
    next = plan.make(field.after(plans), rotations)
    if not next.mask.has_slit() { break }
    plans.push(next)
  }

  MaskSet { field, plans }
}
