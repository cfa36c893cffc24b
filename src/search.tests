import random
import ./geometry { Point }
import ./packing { total }
import ./samples { scattered }

const spacing = Spacing { x: 100, y: 10 }

// What taking the candidates in order of priority gives.
fn total_by_priority(candidates: [Candidate]) -> Int {
  first = candidates.max_by(one => one.priority) else return 0
  first.priority + total_by_priority(candidates.filter(other => not spacing.clash(first, other)))
}

test "with any effort, nothing clashes and the total is no worse than by priority" (
  seed: u32,
  effort: u8,
) {
  candidates = scattered(seed, 40, 500, 40)
  choice = choose(candidates, spacing, Int(effort) * 20)
  expect total(choice.chosen) >= total_by_priority(candidates.sorted_by(one => one.source))
  for i, one in choice.chosen {
    expect not choice.chosen[..i].any(other => spacing.clash(one, other))
  }

  if choice.is_best {
    expect total(choice.chosen) == total(choose(candidates, spacing, usual_effort).chosen)
  }
}

// Tries every set, by leaving the first candidate out and by taking it.
fn best_total(candidates: [Candidate]) -> Int {
  first = candidates.first() else return 0
  clear = candidates[1..].filter(other => not spacing.clash(first, other))
  max(best_total(candidates[1..]), first.priority + best_total(clear))
}

test "any number of small crowds that don't reach each other get their best total" (seed: u32) {
  var rng = random.new(seed), candidates = List<Candidate>(), expected = 0
  rows = 1 + rng.below(3)
  for column in 0..rng.below(40) {
    for row in 0..rows {
      crowd = List.filled_by(rng.below(9), at => Candidate {
        source: candidates.size + at,
        center: Point { x: 400 * column + rng.below(301), y: 30 * row + rng.below(21) },
        priority: rng.below(10),
      })

      expected += best_total(crowd)
      candidates.extend(crowd)
    }
  }

  // That's enough effort to look at every set of one crowd.
  rng.shuffle(edit candidates)
  choice = choose(candidates, spacing, 256)
  expect choice.is_best and total(choice.chosen) == expected
}

test "lanes come within 3% of the best on these crowded fields" {
  candidates = scattered(u32(each(0..5)), 600, 600, 400)
  best = choose(candidates, spacing, usual_effort)
  good = choose(candidates, spacing, 10_000)
  expect best.is_best and not good.is_best
  expect total(good.chosen) * 100 >= total(best.chosen) * 97
}
