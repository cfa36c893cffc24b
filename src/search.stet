// Chooses among targets that compete for the detector. The problem is NP-hard, so a group that's
// too crowded for one sweep gets a good answer in place of the best.
part proofs/search

import ./geometry { Point }
import ./packing
import ./sweep { Candidate, Spacing, worth }

// A count of steps gives every run the same answer, which a time limit wouldn't.
pub const usual_effort = 5_000_000

// Each member of a group is compared with all the candidates that are left, which would be slow in
// a dense field. So a group that grows past this size just takes them all.
const largest_group = 500

// `is_best` means that no other set has a higher total.
pub data Choice { chosen: List<Candidate>, is_best: Bool }

spec fn Choice.is_true_of(self, candidates: [Candidate], spacing: Spacing) -> Bool {
  (every one in @chosen { candidates.has(one) })
    and (not @is_best
      or spacing.allows(@chosen, candidates) and spacing.none_beats(@chosen, candidates))
}

// Returns candidates that don't clash, which are worth at least as much as taking them by priority.
// Groups that don't compete are searched apart, so that their selections don't multiply.
pub fn choose(candidates: [Candidate], spacing: Spacing, effort: Int) -> Choice {
  claim result.is_true_of(candidates, spacing)

  var choice = Choice { chosen: [], is_best: true }, rest = copy candidates
  spec var done = List<Candidate>()
  while not rest.is_empty() {
    invariant are_split(candidates, done, rest), are_separate(done, rest, spacing)
    invariant choice.is_true_of(done, spacing)

    group = take_group(edit rest, spacing)
    part = choose_in_group(group, spacing, effort)
    proof if choice.is_best and part.is_best {
      best_sets_join(spacing, done, choice.chosen, group, part.chosen)
    }

    choice.chosen.extend(part.chosen)
    choice.is_best = choice.is_best and part.is_best
    spec done += group
  }

  choice
}

// Removes a candidate from `rest`, with all that a chain of clashes links to it.
fn take_group(edit rest: List<Candidate>, spacing: Spacing) -> List<Candidate> {
  require rest.size > 0
  claim are_split(old rest, result, rest), are_separate(result, rest, spacing)

  var group = rest.split_off(rest.size - 1), at = 0
  while at < group.size and not rest.is_empty() {
    invariant are_split(old rest, group, rest), are_separate(group[..at], rest, spacing)

    member = group[at]
    takes_all = group.size > largest_group
    group.extend(rest.filter(other => takes_all or spacing.clash(member, other)))
    rest.retain(other => not (takes_all or spacing.clash(member, other)))
    at += 1
  }

  // Ties are settled in the order of the list of targets.
  group.sorted_by(member => member.source)
}

fn choose_in_group(candidates: [Candidate], spacing: Spacing, effort: Int) -> Choice {
  claim result.is_true_of(candidates, spacing)

  if sweep.best_set(candidates, spacing, effort) is some(chosen) {
    return Choice { chosen, is_best: true }
  }

  sources = good_set(candidates, spacing, effort)
  Choice { chosen: candidates.filter(candidate => sources.has(candidate.source)), is_best: false }
}

// Returns the sources of the best packing, once it's been improved with pieces of the others. Their
// members are few enough to sweep, in upright lanes and then in level ones.
fn good_set(candidates: [Candidate], spacing: Spacing, effort: Int) -> Set<Size> {
  var packings = packing.shake(candidates, spacing, effort)
  packings.push(by_priority(candidates, spacing))
  var packed = Set<Size>()
  for one in packings { packed.extend(sources_of(one)) }

  best = packings.max_by(total) else panic("one was just added")
  shortlist = candidates.filter(candidate => packed.has(candidate.source))
  upright = improved(Set.of(sources_of(best)), shortlist, spacing, effort)
  improved(upright, shortlist.map(transposed), Spacing { x: spacing.y, y: spacing.x }, effort)
}

fn sources_of(candidates: [Candidate]) -> List<Size> { candidates.map(one => one.source) }

fn transposed(candidate: Candidate) -> Candidate {
  Candidate { ..candidate, center: Point { x: candidate.center.y, y: candidate.center.x } }
}

// There may be many lanes, so each gets a tenth of the effort.
fn improved(
  take chosen: Set<Size>,
  candidates: [Candidate],
  spacing: Spacing,
  effort: Int,
) -> Set<Size> {
  var lanes = Lanes { candidates: candidates.sorted_by(one => one.center.x), spacing, chosen }
  while lanes.improve_all(2 * spacing.x, effort / 10) {}
  lanes.chosen
}

fn by_priority(candidates: [Candidate], spacing: Spacing) -> List<Candidate> {
  var chosen = List<Candidate>()
  for candidate in candidates.sorted_by(one => -one.priority) {
    if not chosen.any(other => spacing.clash(candidate, other)) { chosen.push(candidate) }
  }

  chosen
}

fn total(candidates: [Candidate]) -> Int { candidates.sum(candidate => candidate.priority) }

// A selection that's improved one upright lane at a time, while the rest of it stays fixed.
type Lanes {
  candidates: List<Candidate>,  // from left to right
  spacing: Spacing,
  chosen: Set<Size>,  // their sources
}

fn Lanes.has(self, candidate: Candidate) -> Bool { @chosen.has(candidate.source) }

fn Lanes.between(self, left: Int, right: Int) -> List<Candidate> {
  start = @candidates.partition_point(candidate => candidate.center.x < left)
  end = @candidates.partition_point(candidate => candidate.center.x < right)
  copy @candidates[start..end]
}

// Goes once across the field, in lanes that overlap. Returns whether the total rose.
fn Lanes.improve_all(edit self, width: Int, effort: Int) -> Bool {
  var has_improved = false, next_left = Int.min_value()
  for at in 0..@candidates.size {
    left = @candidates[at].center.x
    if left < next_left { continue }
    next_left = left + width / 2
    if @improve(left, left + width, effort) { has_improved = true }
  }

  has_improved
}

fn Lanes.improve(edit self, left: Int, right: Int, effort: Int) -> Bool {
  lane = @between(left, right)
  beside = @between(left - @spacing.x, left) + @between(right, right + @spacing.x)
  fixed = beside.filter(candidate => @has(candidate))
  free = lane.filter(candidate => not fixed.any(other => @spacing.clash(candidate, other)))
  best = sweep.best_set(free, @spacing, effort) else return false
  if total(best) <= total(lane.filter(candidate => @has(candidate))) { return false }

  for candidate in lane { _ = @chosen.swap_remove(candidate.source) }
  for candidate in best { _ = @chosen.add(candidate.source) }
  true
}
