// Why planning masks in turn keeps a set's promises.
part of mask_set

proof fn earlier_masks_leave_the_stars(field: Field, plans: [Plan], rotation: Rotation) {
  claim stars_allow_a_mask(field.instrument, field.after(plans).sources(rotation))
    == stars_allow_a_mask(field.instrument, field.sources(rotation))
}

// The outcomes lead to the holes, and there are no other holes.
spec fn is_indexed(made: Mask, count: Int) -> Bool {
  made.outcomes.size == count and every index in 0..count {
    match made.outcomes[index] {
      :cut(at) => at < made.holes.size and made.holes[at].source == index
      else => every hole in made.holes { hole.source != index }
    }
  }
}

proof fn right_mask_is_indexed(made: Mask, instrument: Instrument, sources: [Source]) {
  require made.is_right_for(instrument, sources)
  claim is_indexed(made, sources.size)
  claim every hole in made.holes {
    hole.source < sources.size and not sources[hole.source].is_done
  }
}

proof fn earlier_masks_count_the_plates(field: Field, plans: [Plan], index: Size) {
  require index < field.entries.size,
    every made in plans { is_indexed(made.mask, field.entries.size) }
  claim field.after(plans).earlier.count(made => made.hole_of(index) is not none)
    == plates_with(plans, index)
}

proof fn one_more_turn(plans: [Plan], next: Plan, field: Field, rotations: [Rotation]) {
  require are_in_turn(plans, field, rotations)
  require plan.make(field.after(plans), rotations) returns made and made == next
  claim are_in_turn(plans + [next], field, rotations)
}
