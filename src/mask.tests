import random
import ./samples { source, target, toy }

fn toy_mask(sources: [Source]) -> Mask { lay_out(toy, sources, search.usual_effort) }

test "slits are numbered from the top, and each source that's left out is told why" {
  mask = toy_mask([
    target(3, 0, -10),
    target(5, 0, 0),
    target(3, 0, 10),
    target(9, 51, 0),
    target(9, 200, 0),
    source(:required_star, 0, 30),
    target(9, 20, 32),
  ])
  expect mask.outcomes == [
    :cut(1),
    :blocked_by(0),
    :cut(0),
    :misfit(:off_detector),
    :misfit(:off_plate),
    :cut(2),
    :blocked_by(2),
  ]
  expect mask.total() == 6 and mask.slit_count() == 2 and mask.is_best
}

test "a spare star gives way to any target, and one of priority 0 still fills a space" {
  mask = toy_mask([source(:spare_star, 0, 0), source(:spare_star, 0, 30), target(0, 0, 1)])
  expect mask.outcomes == [:blocked_by(0), :cut(1), :cut(0)]
}

test "a target blames the required star that kept it out, and not a spare that took its room" {
  mask = toy_mask([source(:spare_star, 0, 8), target(1, 0, 0), source(:required_star, 0, -8)])
  expect mask.outcomes == [:cut(1), :blocked_by(0), :cut(0)]
}

test "of two targets at one place with one priority, just one gets a slit" {
  expect toy_mask([target(4, 0, 0), target(4, 0, 0)]).outcomes == [:cut(0), :blocked_by(0)]
}

test "there's no mask unless every required star has a hole of its own" {
  star = source(:required_star, 0, 0)
  expect toy_mask([star, source(:required_star, 60, 0)]) fails :star_misfit(1, :off_plate)
  expect toy_mask([star, target(1, 0, 20), star]) fails :stars_clash(0, 2)
}

expect toy_mask([]) == Mask { holes: [], outcomes: [], is_best: true }

// The model has the toy instrument's sizes worked in by hand.
data Galaxy { x: Int, y: Int, priority: Int }

fn best_total(galaxies: [Galaxy]) -> Int {
  first = galaxies.first() else return 0
  clear = galaxies[1..].filter(it => (it.x - first.x).abs() >= 42 or (it.y - first.y).abs() >= 12)
  max(best_total(galaxies[1..]), first.priority + best_total(clear))
}

test "the total is the highest that any mask could have" (seed: u32) {
  var rng = random.new(seed)
  galaxies = List.filled_by(rng.below(24), _ => {
    Galaxy { x: rng.below(121) - 60, y: rng.below(81) - 40, priority: rng.below(10) }
  })

  usable = galaxies.filter(it => {
    it.x.abs() <= 50 and it.y.abs() <= 35 and ((it.x - 30).abs() >= 42 or it.y.abs() >= 10)
  })

  stars = [source(:required_star, 30, 0), source(:spare_star, 0, 20)]
  sources = galaxies.map(it => target(it.priority, it.x, it.y)) + stars
  expect toy_mask(sources).total() == best_total(usable)

  // With no effort to spend, it still makes a mask, and has a reason for each source.
  expect lay_out(toy, sources, 0).outcomes.size == sources.size
}
