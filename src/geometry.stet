// Points and rectangles in the plane of the plate. The origin is the plate's center, x runs to the
// right and y runs up. Everything is in whole microns, so that no comparison depends on rounding.

// A kilometer. It's far beyond any telescope, and only keeps the arithmetic in range.
pub const max_microns = 1_000_000_000

pub type Length = Int where 1 <= it <= max_microns
pub type Coordinate = Int where -max_microns <= it <= max_microns

pub data Point { x: Coordinate, y: Coordinate }
pub data Extent { width: Length, height: Length }

// The points with left <= x < right and bottom <= y < top.
pub data Rect { left: Int, right: Int, bottom: Int, top: Int }
  where -2 * max_microns <= left < right <= 2 * max_microns,
    -2 * max_microns <= bottom < top <= 2 * max_microns

pub const origin = Point { x: 0, y: 0 }

pub fn Rect.around(center: Point, extent: Extent) -> Rect {
  claim result.right - result.left == extent.width, result.top - result.bottom == extent.height
  claim 0 <= result.left + result.right - 2 * center.x <= 1
  claim 0 <= result.bottom + result.top - 2 * center.y <= 1

  left = center.x - extent.width / 2
  bottom = center.y - extent.height / 2
  Rect { left, right: left + extent.width, bottom, top: bottom + extent.height }
}

pub spec fn covers(rect: Rect, x: Int, y: Int) -> Bool {
  rect.left <= x < rect.right and rect.bottom <= y < rect.top
}

pub spec fn share_no_point(a: Rect, b: Rect) -> Bool {
  every x: Int, y: Int { not (covers(a, x, y) and covers(b, x, y)) }
}

// Whether `inner` is inside this rectangle, and at least `margin` from each of its edges.
pub fn Rect.holds(self, inner: Rect, margin: Int = 0) -> Bool {
  claim if result and margin >= 0 {
    every x: Int, y: Int {
      if covers(inner, x, y) { covers(self, x, y) }
    }
  }

  inner.left - @left >= margin
    and @right - inner.right >= margin
    and inner.bottom - @bottom >= margin
    and @top - inner.top >= margin
}

// Whether a clear band at least `gap` wide, level or upright, runs between the two rectangles.
pub fn are_apart(a: Rect, b: Rect, gap: Length) -> Bool {
  claim if result { share_no_point(a, b) }

  b.left - a.right >= gap
    or a.left - b.right >= gap
    or b.bottom - a.top >= gap
    or a.bottom - b.top >= gap
}

pub type Millimeters = Decimal(3)

pub fn millimeters(microns: Int) -> Millimeters { Millimeters.units(microns) }

test "rectangles are apart from exactly the gap onward, in each direction" {
  extent = Extent { width: 101, height: 20 }
  here = Rect.around(origin, extent)
  (x, y) = each((106, 0), (-106, 0), (0, 25), (0, -25))
  there = Rect.around(Point { x, y }, extent)
  expect are_apart(here, there, 5) and not are_apart(here, there, 6)
}

test "a rectangle holds another up to exactly the margin, at each edge" {
  outer = Rect.around(origin, Extent { width: 100, height: 60 })
  (x, y) = each((40, 0), (-40, 0), (0, 20), (0, -20))
  inner = Rect.around(Point { x, y }, Extent { width: 10, height: 10 })
  expect outer.holds(inner, 5) and not outer.holds(inner, 6)
}

expect millimeters(-1_250).text() == "-1.250"
