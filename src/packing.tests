import ./geometry
import ./samples { scattered }

type Reach = Int where 1 <= it <= 12
type Count = Int where 1 <= it <= 30

test "every packing is made of the candidates, and no two in it clash" (
  seed: u32,
  count: Count,
  x: Reach,
  y: Reach,
) {
  spacing = Spacing { x, y }
  candidates = scattered(seed, count, 20, 20, least_priority: 0)
  for packing in shake(candidates, spacing, 0) {
    for i, one in packing {
      expect candidates.has(one) and not packing[..i].any(other => spacing.clash(one, other))
    }
  }
}

// A row is made by mirroring a column, since the sweep can give up on a long row.
test "a single column or row gets its best total" (seed: u32, count: Count, x: Reach, y: Reach) {
  column = scattered(seed, count, x, 40, least_priority: 0)
  best = sweep.best_set(column, Spacing { x, y }, 10_000_000) else panic("that's enough effort")
  expect shake(column, Spacing { x, y }, 0).map(total).max() == total(best)

  row = column.map(one => Candidate { ..one, center: Point { x: one.center.y, y: one.center.x } })
  expect shake(row, Spacing { x: y, y: x }, 0).map(total).max() == total(best)
}

test "two columns at the sides replace a better one down the middle" {
  candidates = List.filled_by(30, at => Candidate {
    source: at,
    center: Point { x: 60 * (at % 3), y: 10 * (at / 3) },
    priority: if at % 3 == 1 { 3 } else { 2 },
  })

  expect shake(candidates, Spacing { x: 100, y: 10 }, 0).map(total).max() == 40
}

test "the smallest stripes and the furthest places are no trouble" {
  far = geometry.max_microns
  candidates = [-far, far].map(it => Candidate {
    source: it + far,
    center: Point { x: it, y: -it },
    priority: 1_000_000_000,
  })

  expect shake(candidates, Spacing { x: 1, y: 1 }, 0).all(packing => packing.size == 2)
}
