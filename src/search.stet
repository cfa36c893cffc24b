// Chooses among targets that compete for the detector. The problem is NP-hard, so a group that's
// too crowded for one sweep gets a good answer in place of the best.
part proofs/search

import ./packing
import ./sweep { Candidate, Spacing, worth }

// A count of steps gives every run the same answer, which a time limit wouldn't.
pub const usual_effort = 5_000_000

// Each member of a group is compared with all the candidates that are left, which would be slow in
// a dense field. So a group that grows past this size just takes them all.
const largest_group = 500

// `is_best` means that no other set has a higher total.
pub data Choice { chosen: List<Candidate>, is_best: Bool }

spec fn Choice.is_true_of(self, candidates: [Candidate], spacing: Spacing) -> Bool {
  (every one in @chosen { candidates.has(one) })
    and (not @is_best
      or spacing.allows(@chosen, candidates) and spacing.none_beats(@chosen, candidates))
}

// Returns candidates that don't clash, which are worth at least as much as taking them by priority.
// Groups that don't compete are searched apart, so that their selections don't multiply.
pub fn choose(candidates: [Candidate], spacing: Spacing, effort: Int) -> Choice {
  claim result.is_true_of(candidates, spacing)

  var choice = Choice { chosen: [], is_best: true }, rest = copy candidates
  spec var done = List<Candidate>()
  while not rest.is_empty() {
    invariant are_split(candidates, done, rest), are_separate(done, rest, spacing)
    invariant choice.is_true_of(done, spacing)

    group = take_group(edit rest, spacing)
    part = choose_in_group(group, spacing, effort)
    proof if choice.is_best and part.is_best {
      best_sets_join(spacing, done, choice.chosen, group, part.chosen)
    }

    choice.chosen.extend(part.chosen)
    choice.is_best = choice.is_best and part.is_best
    spec done += group
  }

  choice
}

// Removes a candidate from `rest`, with all that a chain of clashes links to it.
fn take_group(edit rest: List<Candidate>, spacing: Spacing) -> List<Candidate> {
  require rest.size > 0
  claim are_split(old rest, result, rest), are_separate(result, rest, spacing)

  var group = rest.split_off(rest.size - 1), at = 0
  while at < group.size and not rest.is_empty() {
    invariant are_split(old rest, group, rest), are_separate(group[..at], rest, spacing)

    member = group[at]
    takes_all = group.size > largest_group
    group.extend(rest.filter(other => takes_all or spacing.clash(member, other)))
    rest.retain(other => not (takes_all or spacing.clash(member, other)))
    at += 1
  }

  // Ties are settled in the order of the list of targets.
  group.sorted_by(member => member.source)
}

fn choose_in_group(candidates: [Candidate], spacing: Spacing, effort: Int) -> Choice {
  claim result.is_true_of(candidates, spacing)

  if sweep.best_set(candidates, spacing, effort) is some(chosen) {
    return Choice { chosen, is_best: true }
  }

  Choice { chosen: packing.good_set(candidates, spacing, effort), is_best: false }
}
