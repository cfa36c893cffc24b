// The spectrograph, and whether one source of light fits it. Light is spread along x, and slits
// run along y.
import ./geometry { Extent, Length, Point, Rect, origin }

// All sizes are measured in the plane of the plate, even the detector's.
pub data Instrument {
  plate: Extent,
  margin: Length,  // the rim of the plate that has to stay uncut
  detector: Extent,
  slit: Extent,
  star_box: Length,  // the side of an alignment star's square hole
  stripe_length: Length,
  gap: Length,  // the least distance between two stripes
} where slit.width <= stripe_length, star_box <= stripe_length

pub type Priority = Int where 0 <= it <= 1_000_000_000
pub type Role = target(Priority) | required_star | spare_star

// A target or a star at one rotation. It has no place if its light comes nowhere near the plate.
// A target is done once earlier masks have given it all the slits that it's wanted for.
pub data Source { role: Role, place: Point?, is_done: Bool = false }

// `opening` is cut out of the plate, and lights `stripe` on the detector.
pub data Hole { source: Size, role: Role, center: Point, opening: Rect, stripe: Rect }

pub type Misfit = off_plate | off_detector | done
pub type Fit = fits(Hole) | misfit(Misfit)

// What a hole adds to the mask's total.
pub fn Role.priority(self) -> Priority {
  if self is :target(priority) { priority } else { 0 }
}

pub fn Instrument.plate_rect(self) -> Rect {
  claim result.is_around(origin, @plate.width, @plate.height)

  Rect.around(origin, @plate)
}

pub fn Instrument.detector_rect(self) -> Rect {
  claim result.is_around(origin, @detector.width, @detector.height)

  Rect.around(origin, @detector)
}

// Returns the hole that `sources[index]` would get if it were alone, or why it can't have one.
pub fn Instrument.fit(self, sources: [Source], index: Size) -> Fit {
  require index < sources.size
  claim if result is :fits(hole) {
    hole.source == index and hole.is_for(sources) and @is_sound(hole)
  }

  // A source is only refused if its hole breaks a rule, and the reason names that rule.
  claim sources[index].is_done == (result == :misfit(:done))
  claim if sources[index].place is none and not sources[index].is_done {
    result == :misfit(:off_plate)
  }

  claim every hole: Hole {
    if hole.source == index and hole.is_for(sources) and @is_in_shape(hole) {
      match result {
        :fits(fitting) => fitting == hole
        :misfit(:off_plate) => not @is_on_plate(hole)
        :misfit(:off_detector) => @is_on_plate(hole) and not @is_recorded(hole)
        :misfit(:done) => false
      }
    }
  }

  if sources[index].is_done { return :misfit(:done) }
  role = sources[index].role
  center = sources[index].place else return :misfit(:off_plate)
  extent = if role is :target(_) { @slit } else { Extent { width: @star_box, height: @star_box } }
  opening = Rect.around(center, extent)
  stripe = Rect.around(center, Extent { width: @stripe_length, height: extent.height })
  if not @plate_rect().holds(opening, @margin) { return :misfit(:off_plate) }

  // A star is only looked at without the grating, so its stripe may run off the detector.
  recorded = if role is :target(_) { stripe } else { opening }
  if not @detector_rect().holds(recorded) { return :misfit(:off_detector) }
  :fits(Hole { source: index, role, center, opening, stripe })
}

// The hole is of its source's kind, and its center is where that source's light falls. No hole is
// for a target that's done.
pub spec fn Hole.is_for(self, sources: [Source]) -> Bool {
  @source < sources.size
    and @role == sources[@source].role
    and sources[@source].place == @center
    and not sources[@source].is_done
}

// All that's asked of one hole.
pub spec fn Instrument.is_sound(self, hole: Hole) -> Bool {
  @is_in_shape(hole)
    and hole.stripe.holds(hole.opening)
    and @is_on_plate(hole)
    and @is_recorded(hole)
}

// Each hole is sound, and no two clash.
pub spec fn Instrument.are_sound(self, holes: [Hole]) -> Bool {
  (every hole in holes { @is_sound(hole) }) and every i in 0..holes.size, j in 0..holes.size {
    if i != j { not @clash(holes[i], holes[j]) }
  }
}

// The opening and the stripe both lie around the hole's center, and have the sizes that were given.
spec fn Instrument.is_in_shape(self, hole: Hole) -> Bool {
  (width, height) = match hole.role {
    :target(_) => (@slit.width, @slit.height)
    :required_star | :spare_star => (@star_box, @star_box)
  }

  hole.opening.is_around(hole.center, width, height)
    and hole.stripe.is_around(hole.center, @stripe_length, height)
}

pub spec fn Instrument.is_on_plate(self, hole: Hole) -> Bool {
  @plate_rect().holds(hole.opening, @margin)
}

// The detector sees a target's whole stripe, or a star's hole.
pub spec fn Instrument.is_recorded(self, hole: Hole) -> Bool {
  @detector_rect().holds(if hole.role is :target(_) { hole.stripe } else { hole.opening })
}

// Whether the two holes are too close to be on one mask.
pub fn Instrument.clash(self, a: Hole, b: Hole) -> Bool {
  claim result == not geometry.keep_a_gap(a.stripe, b.stripe, @gap)

  not geometry.are_apart(a.stripe, b.stripe, @gap)
}
