// The number that's written beside each hole, with a name if there's room for one.
import markup
import unicode
import ./drawing { Area, label }
import ./geometry { Rect }
import ./instrument { Hole }
import ./notation { hole_number }

// A tag lies on the side of its hole that faces the middle of the plate.
pub data Tag { hole: Hole, number: Text, words: Text, size: Int }

// The tag for `holes[at]` as it would be with all the room that it needs.
pub fn Tag.new(holes: [Hole], at: Size, after_number: Str, size: Int) -> Tag {
  number = "{hole_number(at)}"
  Tag { hole: holes[at], words: number + after_number, number, size }
}

fn Tag.is_on_right(self) -> Bool { @hole.center.x <= 0 }

// How far words reach from their hole, in hundredths of their size. The font is monospaced, so
// that this can be known without it.
fn reach_of(words: Str) -> Int { 34 + 61 * unicode.display_width(words) }

// What the tag and its hole cover between them.
pub fn Tag.area(self) -> Area {
  opening = @hole.opening
  reach = (@size * reach_of(@words)).ceil_div(100)
  half_height = (@size * 57).ceil_div(100)
  Area {
    left: if @is_on_right() { opening.left } else { opening.left - reach },
    right: if @is_on_right() { opening.right + reach } else { opening.right },
    bottom: min(opening.bottom, @hole.center.y - half_height),
    top: max(opening.top, @hole.center.y + half_height),
  }
}

// Fits the tag on the part of its hole's stripe that's in `view`, where no other hole can be. The
// name is dropped if it's too long, since the table has it, and then the number shrinks.
pub fn Tag.kept_on_stripe(self, view: Rect) -> Tag {
  stripe = @hole.stripe
  room = if @is_on_right() {
    min(stripe.right, view.right) - @hole.opening.right
  } else {
    @hole.opening.left - max(stripe.left, view.left)
  }

  // The tag is level with the object, which may be off the middle of a slit that was lengthened.
  // A centered stripe has any odd micron on top, so for one of those this is its whole height.
  height = min(2 * (stripe.top - @hole.center.y), 2 * (@hole.center.y - stripe.bottom) + 1)
  size = min(@size, height * 85 / 100)
  if size * reach_of(@words) <= room * 100 { return Tag { ..self, size } }
  Tag { ..self, words: @number, size: min(size, room * 100 / reach_of(@number)) }
}

pub fn draw(tags: [Tag]) -> Html {
  var on_right = List<Html>(), on_left = List<Html>()
  for tag in tags {
    opening = tag.hole.opening
    if tag.is_on_right() {
      on_right.push(label(opening.right + tag.size / 3, tag.hole.center.y, tag.size, tag.words))
    } else {
      on_left.push(label(opening.left - tag.size / 3, tag.hole.center.y, tag.size, tag.words))
    }
  }

  """
    <g font-family="monospace">{on_right}<g text-anchor="end">{on_left}</g></g>
    """
}
