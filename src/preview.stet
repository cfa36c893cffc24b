// Draws the stripes as they'll lie on the detector, with a mark for each waiting target that was
// left out.
import markup
import ./dots { Dots, Layering }
import ./drawing { Area, box, label }
import ./instrument { Hole }
import ./notation { dimensions, mm }
import ./plan { Field, Plan }
import ./summary { Headline }
import ./tags { Tag }

const paper = "#0d1321"
const ink = "#dfe6f2"
const faint = "#8291ad"
const star_color = "#e9e2cf"

// The opacity of the dots in a dense field. It's their group's, so it doesn't add up as they pile.
const dimmed = "0.25"

const spectrum: Html = """
  <linearGradient id="spectrum">
  <stop offset="0" stop-color="#8f6bff"/><stop offset="0.2" stop-color="#4b9bff"/>
  <stop offset="0.4" stop-color="#3fd6b0"/><stop offset="0.6" stop-color="#d9e65a"/>
  <stop offset="0.8" stop-color="#ffa347"/><stop offset="1" stop-color="#f0524f"/>
  </linearGradient>
  """

// `view` has both the plate and the detector in it. The lettering is measured in `unit`, so that it
// looks the same for an instrument of any size.
data Layout { view: Area, unit: Int }

fn layout_of(field: Field) -> Layout {
  plate = field.instrument.plate_rect()
  detector = field.instrument.detector_rect()
  view = Area {
    left: min(plate.left, detector.left),
    right: max(plate.right, detector.right),
    bottom: min(plate.bottom, detector.bottom),
    top: max(plate.top, detector.top),
  }

  Layout { view, unit: max(view.width(), view.height()).ceil_div(200) }
}

pub fn draw(field: Field, made: Plan, title: Headline) -> Text {
  layout = layout_of(field)
  unit = layout.unit
  page = Area {
    left: -108 * unit,
    right: 108 * unit,
    bottom: layout.view.bottom - 14 * unit,
    top: layout.view.top + 22 * unit,
  }

  left_out = dots.left_out(field, made, layout.view, unit)
  layering = left_out.layering(made.mask.holes, layout.view, unit)
  detector = drawing.rect(field.instrument.detector_rect())
  body: Html = """
    <defs>{spectrum}<clipPath id="on-detector">{detector}</clipPath></defs>
    <g fill="{paper}">{drawing.background(page)}</g>
    <g id="detector" fill="black" stroke="{faint}" stroke-width="{mm(unit / 5)}">{detector}</g>
    {with_dots(plate_and_stripes(field, made.mask.holes, unit), left_out, layering)}
    <g fill="black">{names(field, made, unit)}</g>
    {heading(field, made, title, layout)}
    {legend(layout, layering)}
    """
  drawing.document(page, "1296", "{page.height() * 6 / unit}", "Stripes on the detector", body)
}

fn plate_and_stripes(field: Field, holes: [Hole], unit: Int) -> Html {
  """
    <g fill="none" stroke="{faint}" stroke-width="{mm(unit / 6)}" stroke-dasharray="{mm(unit)}">
    {drawing.rect(field.instrument.plate_rect())}</g>
    <g id="target-stripes" fill="url(#spectrum)">
    {stripes(holes.filter(hole => hole.role is :target(_)))}</g>
    <g id="star-stripes" fill="{star_color}" clip-path="url(#on-detector)">
    {stripes(holes.filter(hole => hole.role is not :target(_)))}</g>
    {openings(holes)}

    """
}

fn with_dots(picture: Html, left_out: Dots, layering: Layering) -> Html {
  marks = left_out.places.map(place => dot(place.x, place.y, left_out.radius))
  match layering {
    :on_top => "{picture}<g id=\"left-out\">\n{marks}</g>"
    :under_holes(buried) => "{picture}<g id=\"left-out\">\n{marks}</g>{openings(buried)}"
    :behind_stripes => "<g id=\"left-out\" opacity=\"{dimmed}\">\n{marks}</g>\n{picture}"
  }
}

fn stripes(holes: [Hole]) -> List<Html> { holes.map(hole => drawing.rect(hole.stripe)) }

fn openings(holes: [Hole]) -> Html {
  "<g fill=\"black\">{holes.map(hole => drawing.rect(hole.opening))}</g>"
}

// These are black, so they only show on a stripe.
fn names(field: Field, made: Plan, unit: Int) -> Html {
  holes = made.mask.holes
  tags.draw(List.filled_by(holes.size, at => {
    wanted = Tag(holes, at, " · {field.entries[holes[at].source].name}", 3 * unit)
    wanted.kept_on_stripe(field.instrument.detector_rect())
  }))
}

fn dot(x: Int, y: Int, radius: Int) -> Html {
  """
    <circle cx="{mm(x)}" cy="{mm(-y)}" r="{mm(radius)}" fill="white" stroke="{faint}" stroke-width="{mm(radius / 3)}"/>

    """
}

fn heading(field: Field, made: Plan, title: Headline, layout: Layout) -> Html {
  unit = layout.unit
  top = layout.view.top
  sizes = "Detector {dimensions(field.instrument.detector)} (solid) · "
    + "plate {dimensions(field.instrument.plate)} (dashed) · "
    + "stripes {mm(field.instrument.stripe_length)} mm long"
  """
    <g fill="{ink}">{drawing.headline(-100 * unit, top + 13 * unit, 4 * unit, title)}</g>
    <g fill="{faint}">{label(-100 * unit, top + 7 * unit, 3 * unit, sizes)}</g>
    {drawing.compass(92 * unit, top + 11 * unit, 10 * unit, made.rotation, ink)}
    """
}

fn legend(layout: Layout, layering: Layering) -> Html {
  unit = layout.unit
  y = layout.view.bottom - 7 * unit
  where_shown = if layering is :behind_stripes { ", dimmed behind the stripes" } else { "" }
  """
    <g fill="url(#spectrum)">{box(-100 * unit, y + unit, 14 * unit, 2 * unit)}</g>
    <g fill="{star_color}">{box(-40 * unit, y + unit, 14 * unit, 2 * unit)}</g>
    {dot(20 * unit, y, unit / 2)}
    <g fill="{faint}">
    {label(-84 * unit, y, 3 * unit, "target, with its slit in black")}
    {label(-24 * unit, y, 3 * unit, "alignment star")}
    {label(23 * unit, y, 3 * unit, "target that was left out{where_shown}")}
    </g>
    """
}
