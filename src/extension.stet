// Lengthens the slits of a mask that's already planned. An end stops short only where going on
// would take it into the margin, off the detector or within the gap of another stripe.
import ./geometry { Length, Rect }
import ./instrument { Hole, Instrument }
import ./mask { Mask }
import ./plan { Plan }

// The plan with up to `amount` added to each end of each slit, or as it is if there's no amount.
pub fn apply(instrument: Instrument, made: Plan, amount: Length?) -> Plan {
  asked = amount else return made
  holes = lengthen(instrument, made.mask.holes, asked)
  Plan { ..made, mask: Mask { ..made.mask, holes }, extension: asked }
}

// How much longer the plan's slits are than the instrument's, in all.
pub fn length_added(instrument: Instrument, made: Plan) -> Int {
  made.mask.holes.sum(hole => {
    length = hole.opening.top - hole.opening.bottom
    if hole.role is :target(_) { length - instrument.slit.height } else { 0 }
  })
}

// Each slit first gets its share of the room, so that none is crowded out by a neighbor. Then each
// takes what its neighbors couldn't use.
fn lengthen(instrument: Instrument, planned: [Hole], amount: Length) -> List<Hole> {
  var holes = planned.map(hole => stretch(instrument, hole, amount, planned, is_sharing: true))
  for at, hole in planned {
    holes[at] = stretch(instrument, hole, amount, holes, is_sharing: false)
  }

  holes
}

// The planned hole, with each end moved as far as `holes` allow. If it's sharing, it only takes
// half of the room between itself and another slit.
fn stretch(
  instrument: Instrument,
  planned: Hole,
  amount: Length,
  holes: [Hole],
  is_sharing: Bool,
) -> Hole {
  if planned.role is not :target(_) { return planned }
  stripe = planned.stripe
  plate = instrument.plate_rect()
  detector = instrument.detector_rect()
  var up = min(amount, min(plate.top - instrument.margin, detector.top) - stripe.top)
  var down = min(amount, stripe.bottom - max(plate.bottom + instrument.margin, detector.bottom))
  for other in holes {
    if are_side_by_side(stripe, other.stripe, instrument.gap) { continue }
    is_halved = is_sharing and other.role is :target(_)
    above = other.stripe.bottom - stripe.top - instrument.gap
    below = stripe.bottom - other.stripe.top - instrument.gap
    if above >= 0 {
      up = min(up, if is_halved { above / 2 } else { above })
    }

    if below >= 0 {
      down = min(down, if is_halved { below / 2 } else { below })
    }
  }

  Hole { ..planned, opening: taller(planned.opening, up, down), stripe: taller(stripe, up, down) }
}

// Such stripes keep the gap however tall they are.
fn are_side_by_side(a: Rect, b: Rect, gap: Length) -> Bool {
  b.left - a.right >= gap or a.left - b.right >= gap
}

fn taller(rect: Rect, up: Int, down: Int) -> Rect {
  Rect { ..rect, top: rect.top + up, bottom: rect.bottom - down }
}
