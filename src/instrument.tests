import ./samples { source, target, toy }

fn misfit(alone: Source) -> Misfit? {
  if toy.fit([alone], 0) is :misfit(reason) { reason } else { none }
}

test "a slit and its stripe are centered on the target" {
  :fits(hole) = toy.fit([target(1, 10, -20)], 0) else panic("it fits")
  expect hole.opening == Rect { left: 9, right: 11, bottom: -25, top: -15 }
  expect hole.stripe == Rect { left: -10, right: 30, bottom: -25, top: -15 }
}

test "a target's stripe may reach the detector's edge, and no further" {
  side = each(-1, 1)
  expect misfit(target(1, side * 50, 0)) is none
  expect misfit(target(1, side * 51, 0)) == :off_detector
  expect misfit(target(1, 0, side * 35)) is none
  expect misfit(target(1, 0, side * 36)) == :off_detector
}

test "a star's stripe may leave the detector, but its box may not" {
  role: Role = each(:required_star, :spare_star)
  expect misfit(source(role, 52, 37)) is none
  expect misfit(source(role, 52, 38)) == :off_detector
}

test "nothing is cut in the margin, or for a source with no place" {
  expect misfit(source(:required_star, 53, 0)) == :off_plate
  expect misfit(target(1, 0, 41)) == :off_plate
  expect misfit(Source { role: :target(1), place: none }) == :off_plate
}
