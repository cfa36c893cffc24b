// Why the sweep's answer has no clash, and why no other beats it.
part of sweep

// Following the links down from `top` visits just these candidates.
spec fn is_chain(links: [Link], top: Size?, members: [Size]) -> Bool {
  at = top else return members.is_empty()
  at < links.size
    and members.size > 0
    and links[at].candidate == members[0]
    and is_chain(links, links[at].below, members[1..])
}

proof fn new_link_keeps_chain(links: [Link], link: Link, top: Size?, members: [Size]) {
  about is_chain(links + [link], top, members)
  claim if is_chain(links, top, members) { is_chain(links + [link], top, members) }
}

// The members are all before `next`, from the highest down, and no two of them clash.
spec fn are_in_order(
  members: [Size],
  candidates: [Candidate],
  spacing: Spacing,
  next: Int,
) -> Bool {
  (every member in members { member < next and member < candidates.size })
    and every i in 0..members.size, j in 0..i {
      members[i] < members[j] and not spacing.clash(candidates[members[i]], candidates[members[j]])
    }
}

spec fn priority_of(members: [Size], candidates: [Candidate]) -> Int {
  members.sum(member => if member < candidates.size { candidates[member].priority } else { 0 })
}

spec fn Sweep.has_valid(self, selection: Selection, next: Int) -> Bool {
  is_chain(@links, selection.top, selection.members)
    and are_in_order(selection.members, @candidates, @spacing, next)
    and selection.total == priority_of(selection.members, @candidates)
}

// What holds once the candidates before `next` have been offered.
spec fn Sweep.is_valid(self, next: Int) -> Bool {
  0 <= @first_near <= next <= @candidates.size
    and (every i in 0..@candidates.size, j in 0..i {
      @candidates[j].center.y <= @candidates[i].center.y
    })
    and (every far in 0..@first_near, ahead in next..@candidates.size {
      @candidates[far].center.y <= @candidates[ahead].center.y - @spacing.y
    })
    and @selections.size > 0
    and @blocks_nothing(@selections[0])
    and every selection in @selections { @has_valid(selection, next) }
}

// The link is the first of these members, or else none of them is near.
spec fn Sweep.leads(self, link: Link?, members: [Size]) -> Bool {
  first = link else return members.is_empty() or members[0] < @first_near
  members.size > 0 and first.candidate == members[0] and is_chain(@links, first.below, members[1..])
}

spec fn Sweep.blocks_nothing(self, selection: Selection) -> Bool {
  every member in selection.members { member < @first_near }
}

spec fn Sweep.is_in_the_way(self, selection: Selection, candidate: Candidate) -> Bool {
  any member in selection.members {
    @first_near <= member < @candidates.size and @spacing.clash(@candidates[member], candidate)
  }
}

spec fn Sweep.blocks_no_more(self, a: Selection, b: Selection) -> Bool {
  every member in a.members { member < @first_near or b.members.has(member) }
}

// Whatever could be made of `b`, as much can be made of `a`.
spec fn Sweep.is_as_good(self, a: Selection, b: Selection) -> Bool {
  a.total >= b.total and @blocks_no_more(a, b)
}

// A selection was only dropped in favor of one that's as good.
spec fn Sweep.is_thinned_from(self, before: Sweep) -> Bool {
  @first_near >= before.first_near and every earlier in before.selections {
    any kept in @selections { @is_as_good(kept, earlier) }
  }
}

spec fn Sweep.adds(self, grown: Selection, base: Selection, next: Size) -> Bool {
  next < @candidates.size
    and grown.total == base.total + @candidates[next].priority
    and grown.members == [next] + base.members
}

// Each selection is still there, and so is one with `next` added, if there was room for it.
spec fn Sweep.is_grown_from(self, before: Sweep, next: Size) -> Bool {
  @first_near == before.first_near
    and next < @candidates.size
    and before.selections.is_prefix_of(@selections)
    and every base in before.selections {
      @is_in_the_way(base, @candidates[next])
        or any grown in @selections { @adds(grown, base, next) }
    }
}

// The selection is worth at least as much as the rival, and blocks nothing that the rival doesn't.
spec fn Sweep.matches(self, selection: Selection, rival: [Candidate]) -> Bool {
  selection.total >= worth(rival) and every member in selection.members {
    if @first_near <= member < @candidates.size { rival.has(@candidates[member]) }
  }
}

// It's a choice that could be made among the candidates before `next`. The size is the most that
// any List can have, which a lemma wouldn't otherwise know.
spec fn Sweep.is_rival(self, rival: [Candidate], next: Int) -> Bool {
  rival.size <= 1 << 48
    and 0 <= next <= @candidates.size
    and @spacing.allows(rival, @candidates[..next])
}

spec fn Sweep.has_match(self, rival: [Candidate]) -> Bool {
  any selection in @selections { @matches(selection, rival) }
}

// This is the heart of the proof. However the candidates before `next` could be chosen, the sweep
// has kept a selection that matches that choice. So at the end, its best one beats them all.
spec fn Sweep.matches_every_rival(self, next: Int) -> Bool {
  every rival: List<Candidate> {
    if @is_rival(rival, next) { @has_match(rival) }
  }
}

proof fn finds_match(sweep: Sweep, next: Int, rival: List<Candidate>) {
  require sweep.matches_every_rival(next), sweep.is_rival(rival, next)
  claim sweep.has_match(rival)
}

proof fn moving_loses_no_match(before: Sweep, after: Sweep, next: Size) {
  require after.candidates == before.candidates, after.spacing == before.spacing
  require before.matches_every_rival(next), after.is_thinned_from(before)
  claim after.matches_every_rival(next)
}

proof fn offering_matches_new_rivals(before: Sweep, after: Sweep, next: Size) {
  require after.candidates == before.candidates, after.spacing == before.spacing
  require before.matches_every_rival(next), after.is_grown_from(before, next)
  claim after.matches_every_rival(next + 1)

  prove every rival: List<Candidate> {
    if after.is_rival(rival, next + 1) { after.has_match(rival) }
  } by {
    offering_matches(before, after, next, rival)
  }
}

// A rival that has the new candidate is matched by adding it to the match for the rest.
proof fn offering_matches(before: Sweep, after: Sweep, next: Size, rival: List<Candidate>) {
  require after.candidates == before.candidates, after.spacing == before.spacing
  require before.matches_every_rival(next), after.is_grown_from(before, next)
  require after.is_rival(rival, next + 1)
  claim after.has_match(rival)

  candidate = after.candidates[next]
  if rival.find(candidate) is some(at) {
    rest = rival.without(at)
    prove every one in rest { not after.spacing.clash(one, candidate) }
    finds_match(before, next, rest)
    prove worth(rival) == worth(rest) + candidate.priority
    if before.selections.first_where(one => before.matches(one, rest)) is some(base) {
      prove not after.is_in_the_way(base, candidate)
      if after.selections.first_where(one => after.adds(one, base, next)) is some(grown) {
        prove after.matches(grown, rival)
      }
    }
  }
}
