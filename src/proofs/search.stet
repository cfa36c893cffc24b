// Why the best sets of groups that don't compete make the best set of all.
part of search

// The two lists have all of `whole` between them, and nothing else.
spec fn are_split(whole: [Candidate], first: [Candidate], second: [Candidate]) -> Bool {
  every one: Candidate { whole.has(one) == (first.has(one) or second.has(one)) }
}

spec fn are_separate(first: [Candidate], second: [Candidate], spacing: Spacing) -> Bool {
  every one in first, other in second { not spacing.clash(one, other) }
}

proof fn best_sets_join(
  spacing: Spacing,
  first: [Candidate],
  first_best: [Candidate],
  second: [Candidate],
  second_best: [Candidate],
) {
  require are_separate(first, second, spacing)
  require spacing.allows(first_best, first), spacing.none_beats(first_best, first)
  require spacing.allows(second_best, second), spacing.none_beats(second_best, second)
  claim spacing.allows(first_best + second_best, first + second)
  claim spacing.none_beats(first_best + second_best, first + second)

  // A rival splits into one set from each group, and neither beats that group's best.
  prove every rival: List<Candidate> {
    if spacing.allows(rival, first + second) {
      worth(rival) <= worth(first_best) + worth(second_best)
    }
  } by {
    prove spacing.allows(rival.filter(one => first.has(one)), first)
    prove spacing.allows(rival.filter(one => not first.has(one)), second)
    filter_sum(rival, one => first.has(one), one => one.priority)
  }
}
