// Lays out the mask for one rotation. The search only suggests targets, and `offer` decides, so no
// rule here depends on the search being right.
part proofs/mask

import ./geometry { keep_a_gap, share_no_point }
import ./instrument { Hole, Instrument, Misfit, Role, Source }
import ./search
import ./sweep { Candidate, Spacing, worth }

// What became of a source. The numbers are positions in the mask's holes.
pub type Outcome = cut(Size) | blocked_by(Size) | misfit(Misfit)

pub data Mask {
  holes: List<Hole>,        // the slits from the top down, and then the stars' boxes
  outcomes: List<Outcome>,  // one for each source
  is_best: Bool,            // whether the search ruled out a higher total
}

// Why there's no mask at a rotation. The numbers are positions in the sources.
pub type Unusable = star_misfit(Size, Misfit) | stars_clash(Size, Size)

pub spec fn total_of(holes: [Hole]) -> Int {
  holes.sum(hole => if hole.role is :target(priority) { priority } else { 0 })
}

pub fn Mask.total(self) -> Int {
  claim result == total_of(@holes)

  @holes.sum(hole => hole.role.priority())
}

pub fn Mask.slit_count(self) -> Int {
  // Every hole that isn't a star's is a slit.
  claim result + @holes.count(hole => hole.role is :required_star | :spare_star) == @holes.size

  @holes.count(hole => hole.role is :target(_))
}

// The position of the source's hole, if it has one.
pub fn Mask.hole_of(self, source: Size) -> Size? {
  if @outcomes.get(source) is some(:cut(at)) { at } else { none }
}

pub fn Mask.has_slit(self) -> Bool {
  claim result == any hole in @holes { hole.role is :target(_) }
  claim result or total_of(@holes) == 0

  @slit_count() > 0
}

// Each hole is the one that its source should have, and no two clash.
spec fn can_be_cut(instrument: Instrument, sources: [Source], holes: [Hole]) -> Bool {
  (every hole in holes {
    hole.source < sources.size and instrument.fit(sources, hole.source) == :fits(hole)
  })
    and every i in 0..holes.size, j in 0..holes.size {
      if i != j { not instrument.clash(holes[i], holes[j]) }
    }
}

spec fn has_required_stars(sources: [Source], holes: [Hole]) -> Bool {
  every index in 0..sources.size {
    if sources[index].role is :required_star {
      any hole in holes { hole.source == index }
    }
  }
}

// A spare star only gets the room that the targets left, so it's never what keeps one out.
spec fn keeps_out(instrument: Instrument, hole: Hole, wanted: Hole) -> Bool {
  instrument.clash(wanted, hole) and not (wanted.role is :target(_) and hole.role is :spare_star)
}

// The slits go from the top down. The required stars' holes follow, and then the spares'.
spec fn are_in_order(holes: [Hole]) -> Bool {
  every later in 0..holes.size, earlier in 0..later {
    match (holes[earlier].role, holes[later].role) {
      (:target(_), :target(_)) => holes[earlier].center.y >= holes[later].center.y
      (_, :target(_)) | (:spare_star, :required_star) => false
      else => true
    }
  }
}

spec fn is_true(
  outcome: Outcome,
  instrument: Instrument,
  sources: [Source],
  index: Size,
  holes: [Hole],
) -> Bool {
  index < sources.size and match outcome {
    :cut(at) => at < holes.size and holes[at].source == index
    :misfit(reason) => instrument.fit(sources, index) == :misfit(reason)
    :blocked_by(at) => at < holes.size
      and (every hole in holes { hole.source != index })
      and instrument.fit(sources, index) is :fits(wanted)
      and keeps_out(instrument, holes[at], wanted)
  }
}

// All that's promised of a mask.
pub spec fn Mask.is_right_for(self, instrument: Instrument, sources: [Source]) -> Bool {
  can_be_cut(instrument, sources, @holes)
    and has_required_stars(sources, @holes)
    and are_in_order(@holes)
    and @outcomes.size == sources.size
    and every index in 0..sources.size {
      is_true(@outcomes[index], instrument, sources, index, @holes)
    }
}

// What the astronomer asks of any mask, in terms that don't rely on `fit` or `clash`.
pub spec fn keeps_the_rules(instrument: Instrument, sources: [Source], holes: [Hole]) -> Bool {
  (every hole in holes { hole.is_for(sources) and instrument.is_sound(hole) })
    and has_required_stars(sources, holes)
    and every i in 0..holes.size, j in 0..i {
      keep_a_gap(holes[i].stripe, holes[j].stripe, instrument.gap)
    }
}

// No holes that keep the rules add up to more than `total`, whoever chooses them.
pub spec fn is_unbeaten(total: Int, instrument: Instrument, sources: [Source]) -> Bool {
  every rival: List<Hole> {
    if keeps_the_rules(instrument, sources, rival) { total_of(rival) <= total }
  }
}

// A rotation is only given up if nobody could make a mask for it.
pub proof fn no_mask_without_its_stars(instrument: Instrument, sources: [Source]) {
  require not stars_allow_a_mask(instrument, sources)
  claim every holes: List<Hole> { not keeps_the_rules(instrument, sources, holes) }
}

// What a right mask means to the astronomer.
pub proof fn spoils_no_spectrum(mask: Mask, instrument: Instrument, sources: [Source]) {
  require mask.is_right_for(instrument, sources)
  claim keeps_the_rules(instrument, sources, mask.holes)
  claim every i in 0..mask.holes.size, j in 0..i {
    share_no_point(mask.holes[i].stripe, mask.holes[j].stripe)
      and share_no_point(mask.holes[i].opening, mask.holes[j].opening)
      and mask.holes[i].source != mask.holes[j].source
  }
}

// Required stars come first, and then the targets. Spare stars get the room that's left.
pub fn lay_out(instrument: Instrument, sources: [Source], effort: Int) -> Mask {
  claim if succeeds { result.is_right_for(instrument, sources) }
  claim fails == not stars_allow_a_mask(instrument, sources)
  claim if fails Unusable(reason) { reason.is_true_of(instrument, sources) }
  claim if succeeds and result.is_best { is_unbeaten(total_of(result.holes), instrument, sources) }

  var holes = required_holes(instrument, sources)
  is_best = add_targets(instrument, sources, effort, edit holes)
  fill_gaps(instrument, sources, edit holes)
  holes.sort_by(hole => (numbering_group(hole.role), -hole.center.y, hole.center.x))
  Mask { outcomes: explain_all(instrument, sources, holes), holes, is_best }
}

// A source that's left out blames the first hole that it clashes with. Spare stars come last, since
// they're never what kept a target out.
table numbering_group(role: Role) -> Int {
  :target(_)     => 0
  :required_star => 1
  :spare_star    => 2
}

// Each required star fits, and no two of them clash.
pub spec fn stars_allow_a_mask(instrument: Instrument, sources: [Source]) -> Bool {
  every i in 0..sources.size {
    if sources[i].role is :required_star {
      instrument.fit(sources, i) is :fits(hole) and every j in 0..i {
        if sources[j].role is :required_star and instrument.fit(sources, j) is :fits(other) {
          not instrument.clash(hole, other)
        }
      }
    }
  }
}

// The stars that are blamed are required ones, and do have that fault.
pub spec fn Unusable.is_true_of(self, instrument: Instrument, sources: [Source]) -> Bool {
  match self {
    :star_misfit(star, reason) => star < sources.size
      and sources[star].role is :required_star
      and instrument.fit(sources, star) == :misfit(reason)
    :stars_clash(first, second) => first < second < sources.size
      and sources[first].role is :required_star
      and sources[second].role is :required_star
      and instrument.fit(sources, first) is :fits(one)
      and instrument.fit(sources, second) is :fits(other)
      and instrument.clash(one, other)
  }
}

// The source is a target that fits, and is clear of each required star.
pub spec fn has_room_alone(instrument: Instrument, sources: [Source], index: Size) -> Bool {
  index < sources.size
    and stars_allow_a_mask(instrument, sources)
    and sources[index].role is :target(_)
    and instrument.fit(sources, index) is :fits(hole)
    and every star in 0..sources.size {
      if sources[star].role is :required_star and instrument.fit(sources, star) is :fits(other) {
        not instrument.clash(hole, other)
      }
    }
}

// Nobody could give a slit to a target that has no room alone.
pub proof fn no_slit_without_room(instrument: Instrument, sources: [Source], holes: [Hole]) {
  require keeps_the_rules(instrument, sources, holes)
  claim every hole in holes {
    if hole.role is :target(_) { has_room_alone(instrument, sources, hole.source) }
  }
}

// Only another slit can keep out a target that has room alone. So if it's the only one, it's cut.
pub proof fn room_makes_a_slit(mask: Mask, instrument: Instrument, sources: [Source]) {
  require mask.is_right_for(instrument, sources)
  claim mask.has_slit()
    == any index in 0..sources.size { has_room_alone(instrument, sources, index) }
}

// For each source, whether it's a target that would get a slit if it were the only one.
pub fn fit_alone(instrument: Instrument, sources: [Source]) -> List<Bool> {
  claim result.size == sources.size
  claim every index, fits in result { fits == has_room_alone(instrument, sources, index) }

  var fits = List.filled(sources.size, false)
  stars = required_holes(instrument, sources) catch _ { return fits }
  found = candidates(instrument, sources, stars)
  for at, candidate in found {
    invariant every index, is_marked in fits {
      is_marked == any earlier in 0..at { found[earlier].source == index }
    }

    fits[candidate.source] = true
  }

  fits
}

fn required_holes(instrument: Instrument, sources: [Source]) -> List<Hole> {
  claim if succeeds { can_be_cut(instrument, sources, result) }
  claim if succeeds { has_required_stars(sources, result) }
  claim if succeeds { result.all(hole => hole.role is :required_star) }
  claim fails == not stars_allow_a_mask(instrument, sources)
  claim if fails Unusable(reason) { reason.is_true_of(instrument, sources) }

  var holes = List<Hole>()
  for index, source in sources {
    invariant can_be_cut(instrument, sources, holes)
    invariant every hole in holes { hole.source < index and hole.role is :required_star }

    if source.role is not :required_star { continue }
    hole = match instrument.fit(sources, index) {
      :fits(fitting) => fitting
      :misfit(reason) => fail Unusable.star_misfit(index, reason)
    }

    if holes.first_where(other => instrument.clash(hole, other)) is some(other) {
      fail Unusable.stars_clash(other.source, index)
    }

    holes.push(hole)
  }

  holes
}

// Adds the targets that the search suggests. Returns whether it ruled out a higher total.
fn add_targets(
  instrument: Instrument,
  sources: [Source],
  effort: Int,
  edit holes: List<Hole>,
) -> Bool {
  proved require can_be_cut(instrument, sources, holes), has_required_stars(sources, holes)
  proved require holes.all(hole => hole.role is :required_star)
  claim can_be_cut(instrument, sources, holes), has_required_stars(sources, holes)
  claim has_no_spare(holes)
  claim if result { is_unbeaten(total_of(holes), instrument, sources) }

  spec stars = holes
  found = candidates(instrument, sources, holes)
  choice = search.choose(found, spacing(instrument), effort)
  for at, candidate in choice.chosen {
    // None of a best choice is turned down.
    invariant if choice.is_best {
      total_of(holes) >= worth(choice.chosen[..at]) and every hole in holes {
        stars.has(hole) or any earlier in 0..at { stands_for(choice.chosen[earlier], hole) }
      }
    }

    offer(instrument, sources, candidate.source, edit holes)
  }

  proof if choice.is_best {
    best_choice_is_unbeaten(instrument, sources, stars, found, choice.chosen)
  }

  choice.is_best
}

// The targets that fit, and are clear of the holes so far.
fn candidates(instrument: Instrument, sources: [Source], holes: [Hole]) -> List<Candidate> {
  claim are_the_candidates(result, instrument, sources, holes, sources.size)

  var found = List<Candidate>()
  for index, source in sources {
    invariant are_the_candidates(found, instrument, sources, holes, index)

    :target(priority) = source.role else continue
    :fits(hole) = instrument.fit(sources, index) else continue
    if not holes.any(other => instrument.clash(hole, other)) {
      found.push(Candidate { source: index, center: hole.center, priority })
    }
  }

  found
}

fn spacing(instrument: Instrument) -> Spacing {
  // The search and the mask agree on which targets clash, whether the sizes are odd or even.
  claim every a: Hole, b: Hole, one: Candidate, other: Candidate {
    if instrument.is_sound(a)
        and instrument.is_sound(b)
        and stands_for(one, a)
        and stands_for(other, b) {
      result.clash(one, other) == instrument.clash(a, b)
    }
  }

  Spacing {
    x: instrument.stripe_length + instrument.gap,
    y: instrument.slit.height + instrument.gap,
  }
}

// Gives a hole to each source that still has room.
fn fill_gaps(instrument: Instrument, sources: [Source], edit holes: List<Hole>) {
  proved require can_be_cut(instrument, sources, holes), has_required_stars(sources, holes)
  proved require has_no_spare(holes)
  claim can_be_cut(instrument, sources, holes), has_required_stars(sources, holes)
  claim total_of(holes) >= total_of(old holes)
  claim every index in 0..sources.size { is_settled(instrument, sources, index, holes) }

  order = by_preference(sources)
  for at, index in order {
    invariant every done in 0..at { is_settled(instrument, sources, order[done], holes) }
    invariant if at < order.size and sources[order[at]].role is :target(_) { has_no_spare(holes) }

    offer(instrument, sources, index, edit holes)
  }
}

// The positions of all the sources: the targets from the highest priority down, and then the stars.
fn by_preference(sources: [Source]) -> List<Size> {
  claim every index in result { index < sources.size }
  claim every index in 0..sources.size { result.has(index) }
  claim every at in 1..result.size {
    if sources[result[at]].role is :target(_) { sources[result[at - 1]].role is :target(_) }
  }

  positions: List<Size> = List.filled_by(sources.size, index => index)
  positions.sorted_by(at => (sources[at].role is not :target(_), -sources[at].role.priority()))
}

// Adds the source's hole if there's room. A hole clashes with itself, so none is added twice.
fn offer(instrument: Instrument, sources: [Source], index: Size, edit holes: List<Hole>) {
  proved require can_be_cut(instrument, sources, holes), has_required_stars(sources, holes)
  claim can_be_cut(instrument, sources, holes), has_required_stars(sources, holes)
  claim if instrument.fit(sources, index) is :fits(wanted)
      and is_clear(instrument, wanted, old holes) {
    holes == old holes + [wanted]
  } else {
    holes == old holes
  }

  :fits(hole) = instrument.fit(sources, index) else return
  if not holes.any(other => instrument.clash(hole, other)) { holes.push(hole) }
}

fn explain_all(instrument: Instrument, sources: [Source], holes: [Hole]) -> List<Outcome> {
  proved require are_in_order(holes)
  proved require every index in 0..sources.size { is_settled(instrument, sources, index, holes) }
  claim result.size == sources.size
  claim every index in 0..sources.size { is_true(result[index], instrument, sources, index, holes) }

  List.filled_by(sources.size, index => explain(instrument, sources, index, holes))
}

fn explain(instrument: Instrument, sources: [Source], index: Size, holes: [Hole]) -> Outcome {
  proved require are_in_order(holes), is_settled(instrument, sources, index, holes)
  claim is_true(result, instrument, sources, index, holes)
  claim never panics

  match instrument.fit(sources, index) {
    :misfit(reason) => :misfit(reason)
    :fits(wanted) => {
      if holes.find_where(hole => hole.source == index) is some(at) { return :cut(at) }
      blocker = holes.find_where(hole => instrument.clash(wanted, hole))
      :blocked_by(blocker else panic("every source that had room was given a hole"))
    }
  }
}
