// Draws the plate at full size. The group "cut" has its outline and holes, and nothing else.
import markup
import ./drawing { Area, label, line }
import ./notation { dimensions, mm }
import ./plan { Field, Plan }
import ./summary { Headline }
import ./tags { Tag }

// Sizes on paper, in microns. The default plate fits on A4 or Letter.
const border = 10_000
const caption_height = 34_000
const least_caption_width = 160_000
const largest_number = 2_400
const ruler_length = 50_000

const ink = "#1d4e89"

pub fn draw(field: Field, made: Plan, title: Headline) -> Text {
  plate = field.instrument.plate_rect()
  page = Area {
    left: plate.left - border,
    right: max(plate.right, plate.left + least_caption_width) + border,
    bottom: plate.bottom - caption_height,
    top: plate.top + border,
  }

  holes = made.mask.holes.map(hole => drawing.rect(hole.opening))
  body: Html = """
    <g id="notes" fill="{ink}">
    {margin_guide(field)}
    {numbers(field, made, page)}
    {caption(field, made, title, page)}
    </g>
    <g id="cut">
    <g id="outline" fill="none" stroke="black" stroke-width="0.1">{drawing.rect(plate)}</g>
    <g id="holes" fill="black">
    {holes}</g>
    </g>
    """
  drawing.document(page, "{mm(page.width())}mm", "{mm(page.height())}mm", "Slit mask plate", body)
}

fn margin_guide(field: Field) -> Html {
  plate = field.instrument.plate_rect()
  margin = field.instrument.margin
  guide = drawing.box(
    plate.left + margin,
    plate.top - margin,
    field.instrument.plate.width - 2 * margin,
    field.instrument.plate.height - 2 * margin,
  )
  """
    <g fill="none" stroke="{ink}" stroke-width="0.08" stroke-dasharray="1 1.5">{guide}</g>
    <g text-anchor="middle">{label(0, plate.top + border / 2, 3_000, "TOP")}</g>
    """
}

// Stars also get a name. A tag that would meet another, or leave the page, keeps to its own stripe.
fn numbers(field: Field, made: Plan, page: Area) -> Html {
  holes = made.mask.holes
  size = min(field.instrument.slit.height, largest_number)
  wanted = List.filled_by(holes.size, at => {
    name = field.entries[holes[at].source].name
    Tag(holes, at, if holes[at].role is :target(_) { "" } else { " ({name})" }, size)
  })

  areas = wanted.map(tag => tag.area())
  tags.draw(wanted.map(tag => {
    area = tag.area()
    is_alone = areas.count(other => area.overlaps(other)) == 1
    is_on_page = page.left <= area.left and area.right <= page.right
    if is_alone and is_on_page { tag } else { tag.kept_on_stripe(field.instrument.plate_rect()) }
  }))
}

fn caption(field: Field, made: Plan, title: Headline, page: Area) -> Html {
  left = page.left + border
  top = page.bottom + caption_height
  setup = "Center {field.pointing.center} · {field.pointing.scale} arcsec/mm · "
    + "plate {dimensions(field.instrument.plate)} · as seen on the sky"

  ruler_y = top - 22_000
  var ruler: List<Html> = [line(left, ruler_y, left + ruler_length, ruler_y)]
  for offset in 0..=ruler_length by 10_000 {
    ruler.push(line(left + offset, ruler_y, left + offset, ruler_y + 2_000))
  }

  advice = "At full size, this ruler is {mm(ruler_length)} mm long."
  """
    <g font-weight="bold">{drawing.headline(left, top - 8_000, 3_200, title)}</g>
    {label(left, top - 14_000, 2_700, setup)}
    <g stroke="{ink}" stroke-width="0.15">{ruler}</g>
    {label(left + ruler_length + 3_000, ruler_y + 1_000, 2_700, advice)}
    {drawing.compass(page.right - border - 8_000, top - 18_000, 11_000, made.rotation, ink)}
    """
}
