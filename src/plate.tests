import ./samples { entry, toy_field }
import ./sky { Rotation }

fn svg_of(field: Field, made: Plan, kind: summary.MaskKind = :single) -> Text {
  draw(field, made, summary.headline(field, made, kind))
}

fn drawn(rotation: Rotation) -> Text {
  field = toy_field([
    entry("a", :target(2), 10, 20),
    entry("blocked", :target(1), 12, 22),
    entry("<guide> & co", :required_star, -20, -10),
  ])
  svg_of(field, plan.make(field, [rotation]))
}

test "one unit of the drawing is one millimeter on paper" {
  expect drawn(0).contains(`width="180mm" height="44.1mm" viewBox="-10.06 -10.05 180 44.1"`)
}

test "the cut is the outline and the holes, with north up" {
  expect drawn(0).ends_with("""
    <g id="cut">
    <g id="outline" fill="none" stroke="black" stroke-width="0.1"><rect x="-0.06" y="-0.05" width="0.12" height="0.1"/>
    </g>
    <g id="holes" fill="black">
    <rect x="0.009" y="-0.025" width="0.002" height="0.01"/>
    <rect x="-0.023" y="0.007" width="0.006" height="0.006"/>
    </g>
    </g>
    </svg>

    """)
}

test "the holes turn with the rotation" {
  expect drawn(90).contains(`<rect x="0.019" y="0.005" width="0.002" height="0.01"/>`)
}

expect drawn(0).contains(">2 (&lt;guide&gt; &amp; co)</text>")

test "a star's name is left off if it would be written across a slit" {
  field = toy_field([
    entry("a", :target(2), 10, 0),
    entry("Gaia DR3 5057487398371", :required_star, -40, 0),
  ])
  expect not svg_of(field, plan.make(field, [0])).contains("Gaia")
}

test "a set's line shrinks if it's too long for the page" {
  field = toy_field([entry("a", :target(1_000_000_000), 0, 0)])
  made = plan.make(field, [-172.125])
  expect svg_of(field, made, :in_set(20)).contains(`font-size="3.2">Mask 20, `)

  score = plan.Score { total: 0, slits: 0, is_best: false }
  crowded = Plan { ..made, trials: [plan.Trial { rotation: 0, verdict: :usable(score) }] }
  expect svg_of(field, crowded, :in_set(20)).contains(`font-size="2.938">Mask 20, `)
}
