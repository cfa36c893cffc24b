import random
import ./geometry { Extent }
import ./instrument { Role, Source }
import ./samples { source, target, toy }
import ./mask
import ./search

fn planned_holes(sources: [Source], spectrograph: Instrument = toy) -> List<Hole> {
  mask.lay_out(spectrograph, sources, search.usual_effort).holes
}

// The top and the bottom of each hole, in the order of their numbers. A toy slit is 10 long.
fn ends(sources: [Source], amount: Length, spectrograph: Instrument = toy) -> List<(Int, Int)> {
  holes = lengthen(spectrograph, planned_holes(sources, spectrograph), amount)
  holes.map(hole => (hole.opening.top, hole.opening.bottom))
}

test "each end gets the whole amount if there's room, even just enough" {
  expect ends([target(1, 0, 0)], 3) == [(8, -8)]
  expect ends([target(1, 0, 18), target(1, 0, 0)], 3) == [(26, 10), (8, -8)]
  expect ends([], 3).is_empty()
}

test "an end stops at the detector's edge or the margin, and the other end goes on" {
  expect ends([target(1, 0, 33)], 9) == [(40, 19)]
  expect ends([target(1, 0, -35)], 9) == [(-21, -40)]
  expect ends([target(1, 0, 0)], geometry.max_microns) == [(40, -40)]

  tall = Instrument { ..toy, detector: Extent { width: 140, height: 200 } }
  expect ends([target(1, 0, 0)], 99, tall) == [(45, -45)]
}

test "two slits share the room between them, and the first gets an odd micron" {
  expect ends([target(1, 0, 12), target(9, 0, 0)], 4) == [(21, 7), (5, -9)]
  expect ends([target(1, 0, 16), target(9, 0, 0)], 4) == [(25, 9), (7, -9)]
  expect ends([target(1, 0, 17), target(9, 0, 0)], 4) == [(26, 9), (7, -9)]
}

test "a slit may have all the room up to a star's stripe, and the star's hole stays as it is" {
  role: Role = each(:required_star, :spare_star)
  expect ends([target(1, 0, 0), source(role, 30, 14)], 9) == [(9, -14), (17, 11)]
}

test "stripes pass each other if they're a gap apart from side to side" {
  side = each(-1, 1)
  expect ends([target(1, 0, 12), target(1, side * 42, 0)], 4) == [(21, 3), (9, -9)]
  expect ends([target(1, 0, 12), target(1, side * 41, 0)], 4) == [(21, 7), (5, -9)]
}

test "a slit takes the room that its neighbor can't use" {
  // The star's stripe stops the lower slit, and is off to one side of the upper one.
  sources = [target(1, -20, 20), target(1, 0, 0), source(:required_star, 30, 11)]
  expect ends(sources, 7) == [(32, 8), (6, -12), (14, 8)]
}

// The toy's detector ends before its margin begins.
fn are_allowed(holes: [Hole]) -> Bool {
  holes.all(hole => {
    -40 <= hole.stripe.bottom
      and hole.stripe.top <= 40
      and holes.count(other => toy.clash(hole, other)) == 1
  })
}

test "the rules are kept, and an end only stops short if one more micron would break one" (
  seed: u32,
) {
  var rng = random.new(seed)
  amount = 1 + rng.below(20)
  planned = planned_holes(List.filled_by(rng.below(16), at => {
    role: Role = if at % 4 == 3 { :spare_star } else { :target(1) }
    source(role, rng.below(101) - 50, rng.below(71) - 35)
  }))

  holes = lengthen(toy, planned, amount)
  expect holes.size == planned.size and are_allowed(holes)
  for at, hole in holes {
    if hole.role is not :target(_) {
      expect hole == planned[at]
      continue
    }

    up = hole.opening.top - planned[at].opening.top
    down = planned[at].opening.bottom - hole.opening.bottom
    expect 0 <= up <= amount and 0 <= down <= amount
    expect (hole.stripe.top, hole.stripe.bottom) == (hole.opening.top, hole.opening.bottom)
    for (added, stripe) in [(up, taller(hole.stripe, 1, 0)), (down, taller(hole.stripe, 0, 1))] {
      longer = holes[..at] + [Hole { ..hole, stripe }] + holes[at + 1..]
      expect added == amount or not are_allowed(longer)
    }
  }
}
