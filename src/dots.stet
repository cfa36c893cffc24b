// The preview's dots, which mark the waiting targets that were left out, and where they go among
// its layers so that they hide nothing.
import ./drawing { Area }
import ./geometry { Point, Rect }
import ./instrument { Hole }
import ./plan { Field, Plan }

// `rising` has the same places, from the bottom up.
pub type Dots { pub readonly places: List<Point>, rising: List<Point>, pub readonly radius: Int }

pub type Layering =
  | on_top
  | under_holes(List<Hole>)  // on top of all but these holes, which they'd bury
  | behind_stripes           // since they'd bury part of one

// The dots that are in view. `unit` is the size by which the preview measures its lettering.
pub fn left_out(field: Field, made: Plan, view: Area, unit: Int) -> Dots {
  var places = List<Point>()
  for index, source in field.sources(made.rotation) {
    if source.role is not :target(_) or source.is_done { continue }
    if made.mask.outcomes[index] is :cut(_) { continue }
    place = source.place else continue
    if view.left <= place.x <= view.right and view.bottom <= place.y <= view.top {
      places.push(place)
    }
  }

  radius = min(unit / 2, field.instrument.slit.height / 5)
  Dots { rising: places.sorted_by(place => place.y), places, radius }
}

pub fn Dots.layering(self, holes: [Hole], view: Area, unit: Int) -> Layering {
  if holes.any(hole => @bury_part_of(hole.stripe, view, unit)) { return :behind_stripes }
  buried = holes.filter(hole => @bury(hole.opening))
  if buried.is_empty() { :on_top } else { :under_holes(buried) }
}

// Whether the dots might cover more than half of it. Each counts as the square around its outline.
fn Dots.bury(self, area: Rect) -> Bool {
  reach = @radius + @radius.ceil_div(6)
  start = @rising.partition_point(place => place.y + reach <= area.bottom)
  var room = (area.right - area.left) * (area.top - area.bottom) / 2
  for place in @rising[start..] {
    height = min(place.y + reach, area.top) - max(place.y - reach, area.bottom)
    if height <= 0 { break }
    width = min(place.x + reach, area.right) - max(place.x - reach, area.left)
    if width > 0 { room -= width * height }
    if room < 0 { return true }
  }

  false
}

// A small knot of dots can hide a number or a stripe's end, so each stretch is judged by itself.
fn Dots.bury_part_of(self, stripe: Rect, view: Area, unit: Int) -> Bool {
  left = max(stripe.left, view.left)
  length = min(stripe.right, view.right) - left
  count = length.ceil_div(10 * unit)
  for at in 0..count {
    stretch = Rect {
      ..stripe,
      left: left + length * at / count,
      right: left + length * (at + 1) / count,
    }

    if @bury(stretch) { return true }
  }

  false
}
