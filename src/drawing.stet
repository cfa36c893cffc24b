// Pieces of SVG that both pictures use. They take the plate's microns, with y up, and write
// millimeters, with y down. So the plate's center is at 0,0 in each file.
import markup
import ./geometry { Rect }
import ./notation { mm }
import ./sky { Rotation }
import ./summary { Headline }

// The part of the plane that a picture shows, or that something in it covers.
pub data Area { left: Int, right: Int, bottom: Int, top: Int }

pub fn Area.width(self) -> Int { @right - @left }
pub fn Area.height(self) -> Int { @top - @bottom }

pub fn Area.overlaps(self, other: Area) -> Bool {
  @left < other.right and other.left < @right and @bottom < other.top and other.bottom < @top
}

// `width` and `height` are the size on paper or on screen, with their units.
pub fn document(page: Area, width: Str, height: Str, title: Str, body: Html) -> Text {
  view = "{mm(page.left)} {mm(-page.top)} {mm(page.width())} {mm(page.height())}"
  svg: Html = """
    <svg xmlns="http://www.w3.org/2000/svg" width="{width}" height="{height}" viewBox="{view}" font-family="sans-serif">
    <title>{title}</title>
    {body}
    </svg>

    """
  svg.xml()
}

pub fn box(left: Int, top: Int, width: Int, height: Int) -> Html {
  """
    <rect x="{mm(left)}" y="{mm(-top)}" width="{mm(width)}" height="{mm(height)}"/>

    """
}

pub fn rect(area: Rect) -> Html {
  box(area.left, area.top, area.right - area.left, area.top - area.bottom)
}

pub fn background(page: Area) -> Html { box(page.left, page.top, page.width(), page.height()) }

pub fn line(from_x: Int, from_y: Int, to_x: Int, to_y: Int) -> Html {
  """
    <line x1="{mm(from_x)}" y1="{mm(-from_y)}" x2="{mm(to_x)}" y2="{mm(-to_y)}"/>

    """
}

// A line of text whose digits and capitals are centered on `y`.
pub fn label(x: Int, y: Int, size: Int, words: Str) -> Html {
  baseline = y - size * 36 / 100
  """
    <text x="{mm(x)}" y="{mm(-baseline)}" font-size="{mm(size)}">{words}</text>

    """
}

// How many characters of a headline both pictures have room for, even in a wide font.
const headline_room = 90

pub fn headline(x: Int, y: Int, size: Int, title: Headline) -> Html {
  words = title.words
  is_too_long = title.may_shrink and words.char_count() > headline_room
  label(x, y, if is_too_long { size * headline_room / words.char_count() } else { size }, words)
}

// Two arms that point north and east. With their letters, they stay within `radius` of x, y.
pub fn compass(x: Int, y: Int, radius: Int, rotation: Rotation, color: Str) -> Html {
  angle = sky.radians(rotation)
  var arms = List<Html>(), letters = List<Html>()
  for (letter, right, up) in [("N", angle.sin(), angle.cos()), ("E", -angle.cos(), angle.sin())] {
    arms.push(line(x, y, x + part_of(radius, 0.6 * right), y + part_of(radius, 0.6 * up)))
    letter_x = x + part_of(radius, 0.82 * right)
    letters.push(label(letter_x, y + part_of(radius, 0.82 * up), radius * 3 / 10, letter))
  }

  """
    <g stroke="{color}" stroke-width="{mm(radius / 35)}" stroke-linecap="round">{arms}</g>
    <g fill="{color}" text-anchor="middle">{letters}</g>
    """
}

fn part_of(length: Int, fraction: F64) -> Int {
  (F64(length) * fraction).round().to_int() else panic("a part is no longer than the whole")
}
