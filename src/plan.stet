// Tries each rotation, and keeps the mask with the highest total priority.
import ./catalog { Entry }
import ./geometry { Length }
import ./instrument { Hole, Instrument, Source }
import ./mask {
  Mask, Unusable, has_room_alone, is_unbeaten, keeps_the_rules, lay_out, stars_allow_a_mask,
  total_of,
}
import ./search
import ./sky { Pointing, Rotation }

// All that decides a mask, apart from the rotation.
pub data Field {
  instrument: Instrument,
  pointing: Pointing,
  entries: List<Entry>,
  earlier: List<Mask> = [],  // the masks of its set that have been made for these entries
}

// A hole in one of the earlier masks. Both numbers are positions.
pub data Slit { mask: Size, hole: Size }

pub data Score { total: Int, slits: Int, is_best: Bool }
pub type Verdict = usable(Score) | unusable(Unusable)
pub data Trial { rotation: Rotation, verdict: Verdict }

// The mask's sources are the field's entries, in the same order.
pub data Plan {
  rotation: Rotation,
  mask: Mask,
  trials: List<Trial>,
  extension: Length? = none,  // what was asked for at each end, if the slits have been lengthened
}

// Each rotation failed, because of the required stars.
pub data NoMask { trials: List<Trial> }

// The field as the next mask finds it, when these are the plans so far.
pub fn Field.after(self, plans: [Plan]) -> Field {
  // All the masks of a set share one center, and the first is the one that a single run makes.
  claim identical(result, Field { ..self, earlier: result.earlier })
  claim if plans.is_empty() and @earlier.is_empty() { identical(result, self) }

  Field { ..self, earlier: plans.map(made => made.mask) }
}

// The slits that an entry has had so far, in the order of the masks.
pub fn Field.slits_of(self, index: Size) -> List<Slit> {
  claim result.size == @earlier.count(made => made.hole_of(index) is not none)
  claim every slit in result {
    slit.mask < @earlier.size and @earlier[slit.mask].hole_of(index) == slit.hole
  }

  claim every at in 1..result.size { result[at - 1].mask < result[at].mask }

  var slits = List<Slit>()
  for at, made in @earlier {
    if made.hole_of(index) is some(hole) { slits.push(Slit { mask: at, hole }) }
  }

  slits
}

pub fn Field.is_done(self, index: Size) -> Bool {
  require index < @entries.size

  entry = @entries[index]
  entry.role is :target(_)
    and @earlier.count(made => made.hole_of(index) is not none) >= entry.visits
}

pub fn Field.sources(self, rotation: Rotation) -> List<Source> {
  claim result.size == @entries.size
  claim every i, entry in @entries {
    result[i].role == entry.role
      and result[i].place == @pointing.place(entry.position, rotation)
      and result[i].is_done == @is_done(i)
  }

  var sources = List<Source>()
  for index, entry in @entries {
    place = @pointing.place(entry.position, rotation)
    sources.push(Source { role: entry.role, place, is_done: @is_done(index) })
  }

  sources
}

pub fn Field.mask_at(self, rotation: Rotation) -> Mask {
  claim if succeeds { result.is_right_for(@instrument, @sources(rotation)) }
  claim fails == not stars_allow_a_mask(@instrument, @sources(rotation))
  claim if fails Unusable(reason) { reason.is_true_of(@instrument, @sources(rotation)) }
  claim if succeeds and result.is_best {
    is_unbeaten(total_of(result.holes), @instrument, @sources(rotation))
  }

  lay_out(@instrument, @sources(rotation), search.usual_effort)
}

// The trial has the score of the mask at its rotation, or a true reason why there's none.
spec fn Trial.is_true_of(self, field: Field) -> Bool {
  match @verdict {
    :usable(score) => field.mask_at(@rotation) returns made
      and score.total == made.total()
      and score.slits == made.slit_count()
      and score.is_best == made.is_best
    :unusable(reason) => reason.is_true_of(field.instrument, field.sources(@rotation))
  }
}

// Unless it's marked as crowded, no mask at the trial's rotation does better than it says.
spec fn Trial.is_unbeaten_in(self, field: Field) -> Bool {
  match @verdict {
    :usable(score) =>
      not score.is_best or is_unbeaten(score.total, field.instrument, field.sources(@rotation))
    :unusable(_) => every holes: List<Hole> {
      not keeps_the_rules(field.instrument, field.sources(@rotation), holes)
    }
  }
}

// There's one true trial for each rotation, in the same order.
spec fn tell_of(trials: [Trial], field: Field, rotations: [Rotation]) -> Bool {
  trials.size == rotations.size and every i, trial in trials {
    trial.rotation == rotations[i] and trial.is_true_of(field) and trial.is_unbeaten_in(field)
  }
}

pub fn make(field: Field, rotations: [Rotation]) -> Plan {
  claim if succeeds { rotations.has(result.rotation) }
  claim if succeeds { field.mask_at(result.rotation) == result.mask }
  claim if succeeds {
    result.mask.is_right_for(field.instrument, field.sources(result.rotation))
  }

  claim if succeeds {
    every rotation in rotations {
      if field.mask_at(rotation) returns other { other.total() <= result.mask.total() }
    }
  }

  // This is what the user is told: "No mask at the rotations tried has a higher total."
  claim if succeeds and result.is_best() {
    every rotation in rotations {
      is_unbeaten(total_of(result.mask.holes), field.instrument, field.sources(rotation))
    }
  }

  claim fails == every rotation in rotations {
    not stars_allow_a_mask(field.instrument, field.sources(rotation))
  }

  claim if succeeds { tell_of(result.trials, field, rotations) }
  claim if fails NoMask { trials } { tell_of(trials, field, rotations) }

  // Of rotations that tie, the first that has a slit wins, or the first if none has.
  claim if succeeds {
    every i, rotation in rotations {
      if not rotations[..=i].has(result.rotation) and field.mask_at(rotation) returns earlier {
        earlier.total() < result.mask.total() or not earlier.has_slit() and result.mask.has_slit()
      }
    }
  }

  // Nobody is given an empty plate when another rotation has a slit, or has room for one.
  claim if succeeds {
    every rotation in rotations {
      if field.mask_at(rotation) returns other and other.has_slit() { result.mask.has_slit() }
    }
  }

  claim if succeeds and not result.mask.has_slit() {
    every rotation in rotations, index in 0..field.entries.size {
      not has_room_alone(field.instrument, field.sources(rotation), index)
    }
  }

  var best: (Rotation, Mask)? = none, trials = List<Trial>()
  for at, rotation in rotations {
    invariant trials.size == at
    invariant best is some((_, leader)) and leader.has_slit()
      or every i in 0..at, index in 0..field.entries.size {
        not has_room_alone(field.instrument, field.sources(rotations[i]), index)
      }

    invariant if best is some((chosen, _)) { rotations[..at].has(chosen) }
    invariant every trial in trials {
      if trial.verdict is :usable(score) {
        best is some((_, leader))
          and score.total <= total_of(leader.holes)
          and (score.slits == 0 or leader.has_slit())
      }
    }

    invariant every i, trial in trials {
      if trial.verdict is :usable(score)
          and best is some((chosen, leader))
          and not rotations[..=i].has(chosen) {
        score.total < total_of(leader.holes) or score.slits == 0 and leader.has_slit()
      }
    }

    tried = field.mask_at(rotation) catch reason {
      proof mask.no_mask_without_its_stars(field.instrument, field.sources(rotation))
      trials.push(Trial { rotation, verdict: :unusable(reason) })
      continue
    }

    proof mask.room_makes_a_slit(tried, field.instrument, field.sources(rotation))
    score = Score { total: tried.total(), slits: tried.slit_count(), is_best: tried.is_best }
    trials.push(Trial { rotation, verdict: :usable(score) })
    if best is some((_, leader)) and not beats(tried, leader) { continue }
    best = (rotation, tried)
  }

  (rotation, winner) = best else fail NoMask { trials }
  prove every i, tried_at in rotations {
    if field.mask_at(tried_at) returns other {
      trials[i].verdict is :usable(score)
        and score.total == other.total()
        and (score.slits > 0) == other.has_slit()
    }
  }

  Plan { rotation, mask: winner, trials }
}

// Targets of priority 0 add nothing to the total, but their slits still beat an empty plate.
fn beats(rival: Mask, leader: Mask) -> Bool {
  if rival.total() != leader.total() { return rival.total() > leader.total() }
  rival.has_slit() and not leader.has_slit()
}

// Whether the search ruled out a higher total at every rotation.
pub fn Plan.is_best(self) -> Bool {
  @trials.all(trial => if trial.verdict is :usable(score) { score.is_best } else { true })
}
