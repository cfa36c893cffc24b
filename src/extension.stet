// Lengthens the slits of a mask that's already planned. An end stops short only where going on
// would take it into the margin, off the detector or within the gap of another stripe.
part proofs/extension

import ./geometry { Length, Rect, keep_a_gap, share_no_point }
import ./instrument { Hole, Instrument }
import ./mask { Mask }
import ./plan { Plan }

// A star's hole is as it was planned. A slit's ends have each moved out by 0 to `amount`, its
// stripe's have moved with them, and nothing else has changed.
spec fn is_lengthened(hole: Hole, planned: Hole, amount: Int) -> Bool {
  up = hole.opening.top - planned.opening.top
  down = planned.opening.bottom - hole.opening.bottom
  most = if planned.role is :target(_) { amount } else { 0 }
  0 <= up <= most
    and 0 <= down <= most
    and (hole.source, hole.role, hole.center) == (planned.source, planned.role, planned.center)
    and (hole.opening.left, hole.opening.right) == (planned.opening.left, planned.opening.right)
    and (hole.stripe.left, hole.stripe.right) == (planned.stripe.left, planned.stripe.right)
    and (hole.stripe.top, hole.stripe.bottom) == (hole.opening.top, hole.opening.bottom)
}

spec fn are_lengthened(holes: [Hole], planned: [Hole], amount: Int) -> Bool {
  holes.size == planned.size
    and every at, hole in holes { is_lengthened(hole, planned[at], amount) }
}

// The hole could be number `at`, beside all the other holes.
spec fn has_room(instrument: Instrument, hole: Hole, at: Int, holes: [Hole]) -> Bool {
  instrument.is_on_plate(hole) and instrument.is_recorded(hole) and every i, other in holes {
    if i != at { not instrument.clash(hole, other) }
  }
}

spec fn all_have_room(instrument: Instrument, holes: [Hole]) -> Bool {
  every at, hole in holes { has_room(instrument, hole, at, holes) }
}

// Of the holes before `end`, none has room for an end that's nearer to what was asked.
spec fn are_longest(
  instrument: Instrument,
  holes: [Hole],
  planned: [Hole],
  amount: Int,
  end: Int,
) -> Bool {
  every at in 0..min(end, min(holes.size, planned.size)), rival: Hole {
    if is_lengthened(rival, planned[at], amount) and has_room(instrument, rival, at, holes) {
      reaches_as_far(holes[at], rival)
    }
  }
}

spec fn reaches_as_far(hole: Hole, other: Hole) -> Bool {
  hole.opening.top >= other.opening.top and hole.opening.bottom <= other.opening.bottom
}

// What lengthened slits mean to the astronomer.
pub proof fn spoils_no_spectrum(
  instrument: Instrument,
  holes: [Hole],
  planned: [Hole],
  amount: Length,
) {
  require instrument.are_sound(planned), are_lengthened(holes, planned, amount)
  require all_have_room(instrument, holes)
  claim every i in 0..holes.size, j in 0..i {
    keep_a_gap(holes[i].stripe, holes[j].stripe, instrument.gap)
      and share_no_point(holes[i].stripe, holes[j].stripe)
      and share_no_point(holes[i].opening, holes[j].opening)
  }

  // What a hole kept out, it still keeps out.
  claim every at in 0..holes.size, wanted: Hole {
    if instrument.clash(wanted, planned[at]) { instrument.clash(wanted, holes[at]) }
  }
}

// If there's room for the whole amount at each end of each slit, then that's what they all get.
pub proof fn gives_all_that_fits(
  instrument: Instrument,
  holes: [Hole],
  whole: [Hole],
  planned: [Hole],
  amount: Length,
) {
  require instrument.are_sound(planned), are_lengthened(holes, planned, amount)
  require are_longest(instrument, holes, planned, amount, holes.size)
  require are_lengthened(whole, planned, amount), all_have_room(instrument, whole)
  require every hole in whole {
    if hole.role is :target(_) {
      hole.opening.top - hole.opening.bottom == instrument.slit.height + 2 * amount
    }
  }

  claim every at, hole in holes { hole == whole[at] }
}

// The plan with up to `amount` added to each end of each slit, or as it is if there's no amount.
pub fn apply(instrument: Instrument, made: Plan, amount: Length?) -> Plan {
  proved require instrument.are_sound(made.mask.holes)
  claim if amount is none { result == made }
  claim result.rotation == made.rotation and result.trials == made.trials
  claim result.mask.outcomes == made.mask.outcomes and result.mask.is_best == made.mask.is_best
  claim if amount is some(asked) {
    holes = result.mask.holes
    result.extension == asked
      and are_lengthened(holes, made.mask.holes, asked)
      and all_have_room(instrument, holes)
      and are_longest(instrument, holes, made.mask.holes, asked, holes.size)
  }

  asked = amount else return made
  holes = lengthen(instrument, made.mask.holes, asked)
  Plan { ..made, mask: Mask { ..made.mask, holes }, extension: asked }
}

// How much longer the plan's slits are than the instrument's, in all.
pub fn length_added(instrument: Instrument, made: Plan) -> Int {
  made.mask.holes.sum(hole => {
    length = hole.opening.top - hole.opening.bottom
    if hole.role is :target(_) { length - instrument.slit.height } else { 0 }
  })
}

// Each slit first gets its share of the room, so that none is crowded out by a neighbor. Then each
// takes what its neighbors couldn't use.
fn lengthen(instrument: Instrument, planned: [Hole], amount: Length) -> List<Hole> {
  proved require instrument.are_sound(planned)
  claim are_lengthened(result, planned, amount), all_have_room(instrument, result)
  claim are_longest(instrument, result, planned, amount, result.size)

  var holes = planned.map(hole => stretch(instrument, hole, amount, planned, is_sharing: true))
  for at, hole in planned {
    invariant are_lengthened(holes, planned, amount), all_have_room(instrument, holes)
    invariant are_longest(instrument, holes, planned, amount, at)

    holes[at] = stretch(instrument, hole, amount, holes, is_sharing: false)
  }

  holes
}

// The planned hole, with each end moved as far as `holes` allow. If it's sharing, it only takes
// half of the room between itself and another slit.
fn stretch(
  instrument: Instrument,
  planned: Hole,
  amount: Length,
  holes: [Hole],
  is_sharing: Bool,
) -> Hole {
  proved require instrument.is_sound(planned)
  claim is_lengthened(result, planned, amount)
  claim instrument.is_on_plate(result), instrument.is_recorded(result)
  claim adds_no_clash(instrument, result, planned, holes)
  claim if is_sharing {
    every other in holes {
      if other.role is :target(_) and not instrument.clash(planned, other) {
        leaves_half(result.stripe, planned.stripe, other.stripe, instrument.gap)
      }
    }
  } else {
    every rival: Hole {
      if is_lengthened(rival, planned, amount)
          and instrument.is_on_plate(rival)
          and instrument.is_recorded(rival)
          and adds_no_clash(instrument, rival, planned, holes) {
        reaches_as_far(result, rival)
      }
    }
  }

  if planned.role is not :target(_) { return planned }
  stripe = planned.stripe
  plate = instrument.plate_rect()
  detector = instrument.detector_rect()
  var up = min(amount, min(plate.top - instrument.margin, detector.top) - stripe.top)
  var down = min(amount, stripe.bottom - max(plate.bottom + instrument.margin, detector.bottom))
  for other in holes {
    if are_side_by_side(stripe, other.stripe, instrument.gap) { continue }
    is_halved = is_sharing and other.role is :target(_)
    above = other.stripe.bottom - stripe.top - instrument.gap
    below = stripe.bottom - other.stripe.top - instrument.gap
    if above >= 0 {
      up = min(up, if is_halved { above / 2 } else { above })
    }

    if below >= 0 {
      down = min(down, if is_halved { below / 2 } else { below })
    }
  }

  Hole { ..planned, opening: taller(planned.opening, up, down), stripe: taller(stripe, up, down) }
}

// Such stripes keep the gap however tall they are.
fn are_side_by_side(a: Rect, b: Rect, gap: Length) -> Bool {
  b.left - a.right >= gap or a.left - b.right >= gap
}

fn taller(rect: Rect, up: Int, down: Int) -> Rect {
  Rect { ..rect, top: rect.top + up, bottom: rect.bottom - down }
}
