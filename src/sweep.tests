import random

const spacing = Spacing { x: 4, y: 3 }

fn at(source: Size, x: Int, y: Int, priority: Priority) -> Candidate {
  Candidate { source, center: Point { x, y }, priority }
}

fn are_clear(a: Candidate, b: Candidate) -> Bool {
  (a.center.x - b.center.x).abs() >= 4 or (a.center.y - b.center.y).abs() >= 3
}

// Tries every set, by leaving the first candidate out and by taking it.
fn best_total(candidates: [Candidate]) -> Int {
  first = candidates.first() else return 0
  rest = candidates[1..]
  max(best_total(rest), first.priority + best_total(rest.filter(other => are_clear(first, other))))
}

test "two lesser targets beat the one that blocks them both" {
  candidates = [at(0, 0, 2, 5), at(1, 0, 0, 3), at(2, 0, 4, 3)]
  chosen = best_set(candidates, spacing, 100) else panic("that's enough effort")
  expect chosen.map(one => one.source).sorted() == [1, 2]
}

test "matches trying every set" (seed: u32) {
  var rng = random.new(seed), candidates = List<Candidate>()
  width = 1 + rng.below(16)
  height = 1 + rng.below(16)
  for source in 0..rng.below(19) {
    candidates.push(at(source, rng.below(width), rng.below(height), rng.below(10)))
  }

  chosen = best_set(candidates, spacing, 1_000_000) else panic("that's enough effort")
  expect chosen.sum(one => one.priority) == best_total(candidates)
  for i, one in chosen {
    expect candidates.has(one) and chosen[..i].all(other => are_clear(one, other))
  }
}

test "gives up when there are too many ways to fill a row" {
  row = List.filled_by(40, source => at(source, 3 * source, 0, 1))
  expect best_set(row, spacing, 10_000) is none
}

expect best_set([], spacing, 0) == List<Candidate>()
