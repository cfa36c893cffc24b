// Finds the set of stripes with the highest total priority in which no two clash.
//
// A line sweeps up the detector. Of the stripes chosen so far, only those that the line has just
// passed can still block another. So among the selections that agree on those, only the best needs
// to be kept. There are few when a few stripes fit side by side, and very many when lots do.
part proofs/sweep

import ./geometry { Point }
import ./instrument { Priority }

pub data Candidate { source: Size, center: Point, priority: Priority }

// Two candidates clash if their centers are closer than this in both x and y.
pub data Spacing { x: Int, y: Int } where x > 0, y > 0

pub fn Spacing.clash(self, a: Candidate, b: Candidate) -> Bool {
  (a.center.x - b.center.x).abs() < @x and (a.center.y - b.center.y).abs() < @y
}

pub spec fn worth(chosen: [Candidate]) -> Int { chosen.sum(one => one.priority) }

// Each is one of the candidates, and no two clash. So none is there twice.
pub spec fn Spacing.allows(self, chosen: [Candidate], candidates: [Candidate]) -> Bool {
  (every one in chosen { candidates.has(one) })
    and every i in 0..chosen.size, j in 0..i { not @clash(chosen[i], chosen[j]) }
}

// No set that's allowed is worth more.
pub spec fn Spacing.none_beats(self, chosen: [Candidate], candidates: [Candidate]) -> Bool {
  every rival: List<Candidate> {
    if @allows(rival, candidates) { worth(rival) <= worth(chosen) }
  }
}

// A selection is a chain of links from its highest candidate downward. Chains share their tails.
data Link { candidate: Size, below: Size? }

data Selection {
  total: Int,
  top: Size?,
  members: ProofOnly<List<Size>> = proof_only([]),  // the candidates on its chain
}

type Sweep {
  candidates: [Candidate],  // from the bottom up
  spacing: Spacing,
  links: List<Link> = [],
  first_near: Size = 0,  // Candidates before this one are too far down to block any that are left.

  // Think of each selection as a binary number, with bit i set if it has candidate i. These are in
  // increasing order, so the ones that agree from `first_near` on are always neighbors.
  selections: List<Selection> = [Selection { total: 0, top: none }],
}

// Returns a best set, or none if finding it would mean looking at more than `effort` selections.
pub fn best_set(candidates: [Candidate], spacing: Spacing, effort: Int) -> List<Candidate>? {
  claim if result is some(chosen) { spacing.allows(chosen, candidates) }
  claim if result is some(chosen) { spacing.none_beats(chosen, candidates) }

  rising = candidates.sorted_by(candidate => candidate.center.y)
  var sweep = Sweep { candidates: rising, spacing }, effort_left = effort
  for next in 0..rising.size {
    // However the candidates so far could be chosen, a selection that's as good has been kept.
    invariant sweep.is_valid(next), sweep.matches_every_rival(next)

    spec before_move = sweep
    sweep.move_to(next)
    proof moving_loses_no_match(before_move, sweep, next)
    effort_left -= sweep.selections.size
    if effort_left < 0 { return none }
    spec before_offer = sweep
    sweep.offer(next)
    proof offering_matches_new_rivals(before_offer, sweep, next)
  }

  sweep.best()
}

// Moves the line up to a candidate, and keeps the best of the selections that now look alike.
fn Sweep.move_to(edit self, next: Size) {
  proved require next < @candidates.size, @is_valid(next)
  claim @candidates == old @candidates, @spacing == old @spacing, @is_valid(next)
  claim @is_thinned_from(old self)

  reach = @candidates[next].center.y - @spacing.y
  first_near = @candidates.partition_point(candidate => candidate.center.y <= reach)
  if first_near == @first_near { return }
  @first_near = first_near

  // The first selection blocks nothing, so another is only worth keeping if its total is higher.
  var last_kept = 0
  for at in 1..@selections.size {
    invariant last_kept < at, @selections.size == old @selections.size
    invariant every one in @selections { @has_valid(one, next) }
    invariant @selections[at..] == (old @selections)[at..], @blocks_nothing(@selections[0])
    invariant every seen in 0..at {
      any kept in 0..=last_kept { @is_as_good(@selections[kept], (old @selections)[seen]) }
    }

    selection = @selections[at]
    if selection.total <= @selections[0].total { continue }
    if not @look_alike(selection, @selections[last_kept]) {
      last_kept += 1
      @selections[last_kept] = selection
    } else if selection.total > @selections[last_kept].total {
      @selections[last_kept] = selection
    }
  }

  @selections.truncate(last_kept + 1)
}

// For each selection that has room for the candidate, adds one that includes it.
fn Sweep.offer(edit self, next: Size) {
  proved require next < @candidates.size, @is_valid(next)
  claim @candidates == old @candidates, @spacing == old @spacing, @is_valid(next + 1)
  claim @is_grown_from(old self, next)

  candidate = @candidates[next]
  count = @selections.size
  for at in 0..count {
    invariant every one in @selections { @has_valid(one, next + 1) }
    invariant every seen in 0..at {
      if not @is_in_the_way(@selections[seen], candidate) {
        any grown in @selections { @adds(grown, @selections[seen], next) }
      }
    }

    selection = @selections[at]
    if @blocks(selection, candidate) { continue }
    @selections.push(Selection {
      total: selection.total + candidate.priority,
      top: @links.size,
      members: proof_only([next] + selection.members),
    })

    @links.push(Link { candidate: next, below: selection.top })
  }
}

// Returns the link, if there is one and its candidate can still block another.
fn Sweep.near_link(self, at: Size?) -> Link? {
  link = @links[try at]
  if link.candidate >= @first_near { link } else { none }
}

fn Sweep.look_alike(self, a: Selection, b: Selection) -> Bool {
  proved require @has_valid(a, @candidates.size), @has_valid(b, @candidates.size)
  claim if result { @blocks_no_more(a, b) and @blocks_no_more(b, a) }

  var in_a = @near_link(a.top), in_b = @near_link(b.top)
  spec var passed = 0
  while in_a is some(one) and in_b is some(other) and one.candidate == other.candidate {
    invariant 0 <= passed <= min(a.members.size, b.members.size)
    invariant every i in 0..passed { a.members[i] == b.members[i] }
    invariant @leads(in_a, a.members[passed..]), @leads(in_b, b.members[passed..])

    spec passed += 1
    in_a = @near_link(one.below)
    in_b = @near_link(other.below)
  }

  in_a is none and in_b is none
}

fn Sweep.blocks(self, selection: Selection, candidate: Candidate) -> Bool {
  proved require @has_valid(selection, @candidates.size)
  claim result == @is_in_the_way(selection, candidate)

  var at = selection.top
  spec var passed = 0
  while @near_link(at) is some(link) {
    invariant 0 <= passed <= selection.members.size
    invariant is_chain(@links, at, selection.members[passed..])

    if @spacing.clash(@candidates[link.candidate], candidate) { return true }
    at = link.below
    spec passed += 1
  }

  false
}

fn Sweep.best(self) -> List<Candidate> {
  proved require @is_valid(@candidates.size)
  claim @spacing.allows(result, @candidates)
  claim every selection in @selections { selection.total <= worth(result) }

  winner = @selections.max_by(selection => selection.total) else panic("one is always kept")
  var chosen = List<Candidate>(), at = winner.top
  while at is some(link) {
    invariant chosen.size <= winner.members.size
    invariant is_chain(@links, at, winner.members[chosen.size..])
    invariant every i, one in chosen { one == @candidates[winner.members[i]] }

    chosen.push(@candidates[@links[link].candidate])
    at = @links[link].below
  }

  chosen
}
