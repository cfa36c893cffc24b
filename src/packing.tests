import ./geometry

type Reach = Int where 1 <= it <= 12

fn scattered(seed: u32, width: Int, height: Int) -> List<Candidate> {
  var rng = random.new(seed)
  List.filled_by(1 + rng.below(30), at => Candidate {
    source: 100 - at,
    center: Point { x: rng.below(width) - 5, y: rng.below(height) - 5 },
    priority: rng.below(10),
  })
}

fn total(chosen: [Candidate]) -> Int { chosen.sum(one => one.priority) }

test "every packing is made of the candidates, and no two in it clash" (
  seed: u32,
  x: Reach,
  y: Reach,
) {
  spacing = Spacing { x, y }
  candidates = scattered(seed, 20, 20)
  for packing in shake(candidates, spacing, 0) {
    for i, one in packing {
      expect candidates.has(one) and not packing[..i].any(other => spacing.clash(one, other))
    }
  }
}

test "a single column or row gets its best total" (seed: u32, x: Reach, y: Reach, is_row: Bool) {
  spacing = Spacing { x, y }
  candidates = if is_row { scattered(seed, 40, y) } else { scattered(seed, x, 40) }
  best = sweep.best_set(candidates, spacing, 10_000_000) else panic("that's enough effort")
  expect shake(candidates, spacing, 0).map(total).max() == total(best)
}

test "two columns at the sides replace a better one down the middle" {
  candidates = List.filled_by(30, at => Candidate {
    source: at,
    center: Point { x: 60 * (at % 3), y: 10 * (at / 3) },
    priority: if at % 3 == 1 { 3 } else { 2 },
  })

  expect shake(candidates, Spacing { x: 100, y: 10 }, 0).map(total).max() == 40
}

test "the smallest stripes and the furthest places are no trouble" {
  far = geometry.max_microns
  candidates = [-far, far].map(it => Candidate {
    source: it + far,
    center: Point { x: it, y: -it },
    priority: 1_000_000_000,
  })

  expect shake(candidates, Spacing { x: 1, y: 1 }, 0).all(packing => packing.size == 2)
}
