// Points and rectangles in the plane of the plate. The origin is the plate's center, x runs to the
// right and y runs up. Everything is in whole microns, so that no comparison depends on rounding.

// A kilometer. It's far beyond any telescope, and only keeps the arithmetic in range.
pub const max_microns = 1_000_000_000

pub type Length = Int where 1 <= it <= max_microns
pub type Coordinate = Int where -max_microns <= it <= max_microns

pub data Point { x: Coordinate, y: Coordinate }
pub data Extent { width: Length, height: Length }

// The points with left <= x < right and bottom <= y < top.
pub data Rect { left: Int, right: Int, bottom: Int, top: Int }
  where -2 * max_microns <= left < right <= 2 * max_microns,
    -2 * max_microns <= bottom < top <= 2 * max_microns

pub const origin = Point { x: 0, y: 0 }

// The rectangle has this size and this center. An odd micron goes to the right, or to the top.
pub spec fn Rect.is_around(self, center: Point, width: Int, height: Int) -> Bool {
  @right - @left == width
    and @top - @bottom == height
    and 0 <= @left + @right - 2 * center.x <= 1
    and 0 <= @bottom + @top - 2 * center.y <= 1
}

pub fn Rect.around(center: Point, extent: Extent) -> Rect {
  claim result.is_around(center, extent.width, extent.height)

  left = center.x - extent.width / 2
  bottom = center.y - extent.height / 2
  Rect { left, right: left + extent.width, bottom, top: bottom + extent.height }
}

pub spec fn covers(rect: Rect, x: Int, y: Int) -> Bool {
  rect.left <= x < rect.right and rect.bottom <= y < rect.top
}

pub spec fn share_no_point(a: Rect, b: Rect) -> Bool {
  every x: Int, y: Int { not (covers(a, x, y) and covers(b, x, y)) }
}

// There are at least `gap` microns between any point of one rectangle and any point of the other.
pub spec fn keep_a_gap(a: Rect, b: Rect, gap: Int) -> Bool {
  every ax: Int, ay: Int, bx: Int, by: Int {
    if covers(a, ax, ay) and covers(b, bx, by) { (ax - bx).abs() > gap or (ay - by).abs() > gap }
  }
}

// Whether `inner` is inside this rectangle, and at least `margin` from each of its edges.
pub fn Rect.holds(self, inner: Rect, margin: Int = 0) -> Bool {
  claim if result and margin >= 0 {
    every x: Int, y: Int {
      if covers(inner, x, y) { covers(self, x, y) }
    }
  }

  claim result == every x: Int, y: Int {
    if covers(inner, x, y) {
      @left + margin <= x < @right - margin and @bottom + margin <= y < @top - margin
    }
  }

  prove covers(inner, inner.left, inner.bottom) and covers(inner, inner.right - 1, inner.top - 1)
  inner.left - @left >= margin
    and @right - inner.right >= margin
    and inner.bottom - @bottom >= margin
    and @top - inner.top >= margin
}

// Whether a clear band at least `gap` wide, level or upright, runs between the two rectangles.
pub fn are_apart(a: Rect, b: Rect, gap: Length) -> Bool {
  claim if result { share_no_point(a, b) }
  claim result == keep_a_gap(a, b, gap)

  // These are the two points that are nearest to each other.
  spec ax = min(max(b.left, a.left), a.right - 1)
  spec ay = min(max(b.bottom, a.bottom), a.top - 1)
  prove covers(a, ax, ay)
  prove covers(b, min(max(ax, b.left), b.right - 1), min(max(ay, b.bottom), b.top - 1))
  b.left - a.right >= gap
    or a.left - b.right >= gap
    or b.bottom - a.top >= gap
    or a.bottom - b.top >= gap
}

pub type Millimeters = Decimal(3)

pub fn millimeters(microns: Int) -> Millimeters { Millimeters.units(microns) }

test "rectangles are apart from exactly the gap onward, in each direction" {
  extent = Extent { width: 101, height: 20 }
  here = Rect.around(origin, extent)
  (x, y) = each((106, 0), (-106, 0), (0, 25), (0, -25))
  there = Rect.around(Point { x, y }, extent)
  expect are_apart(here, there, 5) and not are_apart(here, there, 6)
}

test "a rectangle holds another up to exactly the margin, at each edge" {
  outer = Rect.around(origin, Extent { width: 100, height: 60 })
  (x, y) = each((40, 0), (-40, 0), (0, 20), (0, -20))
  inner = Rect.around(Point { x, y }, Extent { width: 10, height: 10 })
  expect outer.holds(inner, 5) and not outer.holds(inner, 6)
}

expect millimeters(-1_250).text() == "-1.250"
