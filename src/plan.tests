import ./samples { entry, toy_field }

// At rotation 0 these share a row. At 90 they're one above another.
fn row() -> List<Entry> {
  [entry("a", :target(1), -15, 0), entry("b", :target(2), 0, 0), entry("c", :target(4), 15, 0)]
}

test "the rotation with the highest total wins, and the first of a tie" {
  made = make(toy_field(row()), [0, 30, 90, -90])
  expect made.rotation == 90 and made.mask.total() == 7 and made.is_best()
  expect made.trials.map(trial => trial.verdict) == [
    :usable(Score { total: 4, slits: 1, is_best: true }),
    :usable(Score { total: 5, slits: 2, is_best: true }),
    :usable(Score { total: 7, slits: 3, is_best: true }),
    :usable(Score { total: 7, slits: 3, is_best: true }),
  ]
}

test "of rotations that tie, the first that has a slit wins, or the first if none has" {
  // This is too high for the detector until the plate is turned.
  high = entry("high", :target(0), 0, 45)
  expect make(toy_field([high]), [0, 90, -90]).rotation == 90
  expect make(toy_field([high]), [180, 0]).rotation == 180

  // More slits don't break a tie.
  expect make(toy_field([high, entry("middle", :target(0), 0, 0)]), [0, 90]).rotation == 0
}

test "a rotation that loses a required star never wins, however good its targets" {
  field = toy_field(row() + [entry("star", :required_star, 50, 20)])
  made = make(field, [90, 0])
  expect made.rotation == 0
  expect made.trials[0].verdict == :unusable(:star_misfit(3, :off_plate))
  expect make(field, [90, -90]) fails NoMask { .. }
}

test "a field in which no target fits still has a plan, which says why" {
  made = make(toy_field([entry("far", :target(1), 900, 0)]), [0])
  expect made.mask.outcomes == [:misfit(:off_plate)]
}

test "one crowded rotation is enough to leave the best total in doubt" {
  made = make(toy_field(row()), [90])
  crowded = Trial { rotation: 0, verdict: :usable(Score { total: 1, slits: 1, is_best: false }) }
  expect not Plan { ..made, trials: made.trials + [crowded] }.is_best()
}

test "a target gives up its place once it has as many slits as visits, and a star never does" {
  first = toy_field([
    Entry { ..entry("twice", :target(5), 0, 0), visits: 2 },
    entry("once", :target(1), 5, 0),
    entry("guide", :required_star, 0, 30),
    entry("spare", :spare_star, 0, -30),
  ])
  one = make(first, [0])
  two = make(first.after([one]), [0])
  expect two.mask.outcomes == [:cut(0), :blocked_by(0), :cut(1), :cut(2)]

  third = first.after([one, two])
  expect make(third, [0]).mask.outcomes == [:misfit(:done), :cut(0), :cut(1), :cut(2)]
  expect third.slits_of(0) == [Slit { mask: 0, hole: 0 }, Slit { mask: 1, hole: 0 }]
  expect third.slits_of(1).is_empty()
}
