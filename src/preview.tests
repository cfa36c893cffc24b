import ./geometry { Extent }
import ./instrument { Instrument }
import ./samples { entry, toy, toy_field }

fn drawn(field: Field) -> Text {
  made = plan.make(field, [0])
  draw(field, made, summary.headline(field, made, :single))
}

// What's inside the group with this id, in the preview of a small field.
fn group(id: Str) -> Text {
  field = toy_field([
    entry("a", :target(2), 10, 20),
    entry("blocked", :target(1), 12, 22),
    entry("out of view", :target(1), 500, 0),
    entry("guide", :required_star, -20, -10),
  ])
  svg = drawn(field)
  (_, some(from_id)) = svg.cut_text("id=\"{id}\"") else panic("there's no such group")
  (_, some(inside)) = from_id.cut('>') else panic("the tag isn't closed")
  inside.cut_text("</g>").0.trim()
}

test "each stripe is drawn where the mask has it" {
  expect group("detector") == `<rect x="-0.07" y="-0.04" width="0.14" height="0.08"/>`
  expect group("target-stripes") == `<rect x="-0.01" y="-0.025" width="0.04" height="0.01"/>`
  expect group("star-stripes") == `<rect x="-0.04" y="0.007" width="0.04" height="0.006"/>`
}

test "a target that was left out is marked, if it's in view" {
  expect group("left-out").count("<circle") == 1
  expect group("left-out").contains(`cx="0.012" cy="-0.022"`)
}

test "a target that's done isn't marked" {
  first = toy_field([entry("a", :target(2), 10, 20), entry("b", :target(1), 12, 22)])
  second = first.after([plan.make(first, [0])])
  expect drawn(first).contains(`cx="0.012"`)
  expect not drawn(second).contains(`cx="0.01"`)
}

test "the number of a star at the detector's edge is written on the part of its stripe that shows" {
  field = plan.Field {
    ..toy_field([entry("guide", :required_star, 50, 0)]),
    instrument: Instrument { ..toy, detector: Extent { width: 106, height: 80 } },
  }

  // The hole ends where the detector does, 0.053 mm from the middle.
  (_, some(from_x)) = drawn(field).cut_text(`<text x="`) else panic("the number is the first text")
  expect from_x.cut('"').0.to_float() is some(x) and x < 0.053
}

test "a target's name is written on its stripe, if there's room" {
  field = toy_field([entry("a", :target(1), 0, 20), entry("far too long", :target(1), 0, -20)])
  svg = drawn(field)
  expect svg.contains(">1 · a</text>") and svg.contains(">2</text>")
}
