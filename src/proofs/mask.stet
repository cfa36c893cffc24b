// What holds while a mask is laid out, and why the best set of candidates makes the best mask.
part of mask

spec fn is_clear(instrument: Instrument, hole: Hole, holes: [Hole]) -> Bool {
  every other in holes { not instrument.clash(hole, other) }
}

spec fn has_no_spare(holes: [Hole]) -> Bool { holes.all(hole => hole.role is not :spare_star) }

// There's no room to add the source. A hole that it has already counts, since it clashes with
// itself.
spec fn is_settled(instrument: Instrument, sources: [Source], index: Size, holes: [Hole]) -> Bool {
  index < sources.size and match instrument.fit(sources, index) {
    :fits(wanted) => any hole in holes { keeps_out(instrument, hole, wanted) }
    :misfit(_) => true
  }
}

spec fn as_candidate(hole: Hole) -> Candidate {
  Candidate { source: hole.source, center: hole.center, priority: hole.role.priority() }
}

// The hole is a slit, and the candidate is what the search sees of it.
spec fn stands_for(candidate: Candidate, hole: Hole) -> Bool {
  hole.role is :target(_) and candidate == as_candidate(hole)
}

// Each of `found` is a target that fits beside the stars, and none before `end` is missing.
spec fn are_the_candidates(
  found: [Candidate],
  instrument: Instrument,
  sources: [Source],
  stars: [Hole],
  end: Int,
) -> Bool {
  (every one in found {
    one.source < sources.size
      and instrument.fit(sources, one.source) is :fits(hole)
      and stands_for(one, hole)
      and is_clear(instrument, hole, stars)
  })
    and every index in 0..min(end, sources.size) {
      if instrument.fit(sources, index) is :fits(hole)
          and hole.role is :target(_)
          and is_clear(instrument, hole, stars) {
        found.has(as_candidate(hole))
      }
    }
}

spec fn slits_of(holes: [Hole]) -> [Candidate] {
  claim worth(result) == total_of(holes), result.size <= holes.size

  holes.filter(hole => hole.role is :target(_)).map(hole => as_candidate(hole))
}

proof fn best_choice_is_unbeaten(
  instrument: Instrument,
  sources: [Source],
  stars: [Hole],
  found: [Candidate],
  chosen: [Candidate],
) {
  require can_be_cut(instrument, sources, stars), stars.all(hole => hole.role is :required_star)
  require are_the_candidates(found, instrument, sources, stars, sources.size)
  require spacing(instrument).none_beats(chosen, found)
  claim is_unbeaten(worth(chosen), instrument, sources)

  prove every rival: List<Hole> {
    if keeps_the_rules(instrument, sources, rival) { total_of(rival) <= worth(chosen) }
  } by {
    slits_are_allowed(instrument, sources, stars, found, rival)
  }
}

// A rival has the required stars' holes too, so its slits are all among the candidates.
proof fn slits_are_allowed(
  instrument: Instrument,
  sources: [Source],
  stars: [Hole],
  found: [Candidate],
  rival: [Hole],
) {
  require can_be_cut(instrument, sources, stars), stars.all(hole => hole.role is :required_star)
  require are_the_candidates(found, instrument, sources, stars, sources.size)
  require can_be_cut(instrument, sources, rival), has_required_stars(sources, rival)
  claim spacing(instrument).allows(slits_of(rival), found)

  prove every hole in rival {
    if hole.role is :target(_) { found.has(as_candidate(hole)) }
  }

  prove every i in 0..rival.size, j in 0..i {
    if rival[i].role is :target(_) and rival[j].role is :target(_) {
      not spacing(instrument).clash(as_candidate(rival[i]), as_candidate(rival[j]))
    }
  }
}
