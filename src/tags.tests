import ./samples { target, toy }

// The size of a large tag once it's kept on a toy stripe that has these ends, with its galaxy at 0.
fn size_on_stripe(top: Int, bottom: Int) -> Int {
  :fits(planned) = toy.fit([target(1, 0, 0)], 0) else panic("it fits")
  hole = Hole { ..planned, stripe: Rect { ..planned.stripe, top, bottom } }
  Tag([hole], 0, "", 100).kept_on_stripe(toy.detector_rect()).size
}

test "a tag is level with its galaxy, so it only grows if its stripe grows at both ends" {
  expect size_on_stripe(5, -5) == 8 and size_on_stripe(6, -5) == 9
  expect size_on_stripe(30, -5) == 9 and size_on_stripe(5, -30) == 8
  expect size_on_stripe(10, -10) == 17
}
