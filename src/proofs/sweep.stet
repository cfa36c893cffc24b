// Why the sweep's answer is right.
part of sweep

// Following the links down from `top` visits just these candidates.
spec fn is_chain(links: [Link], top: Size?, members: [Size]) -> Bool {
  at = top else return members.is_empty()
  at < links.size
    and members.size > 0
    and links[at].candidate == members[0]
    and is_chain(links, links[at].below, members[1..])
}

proof fn new_link_keeps_chain(links: [Link], link: Link, top: Size?, members: [Size]) {
  about is_chain(links + [link], top, members)
  claim if is_chain(links, top, members) { is_chain(links + [link], top, members) }
}

// The members are all before `next`, from the highest down, and no two of them clash.
spec fn are_in_order(
  members: [Size],
  candidates: [Candidate],
  spacing: Spacing,
  next: Int,
) -> Bool {
  (every member in members { member < next and member < candidates.size })
    and every i in 0..members.size, j in 0..i {
      members[i] < members[j] and not spacing.clash(candidates[members[i]], candidates[members[j]])
    }
}

spec fn Sweep.has_valid(self, selection: Selection, next: Int) -> Bool {
  is_chain(@links, selection.top, selection.members)
    and are_in_order(selection.members, @candidates, @spacing, next)
}

// What holds once the candidates before `next` have been offered.
spec fn Sweep.is_valid(self, next: Int) -> Bool {
  0 <= @first_near <= next <= @candidates.size
    and (every i in 0..@candidates.size, j in 0..i {
      @candidates[j].center.y <= @candidates[i].center.y
    })
    and (every far in 0..@first_near, ahead in next..@candidates.size {
      @candidates[far].center.y <= @candidates[ahead].center.y - @spacing.y
    })
    and @selections.size > 0
    and every selection in @selections { @has_valid(selection, next) }
}
