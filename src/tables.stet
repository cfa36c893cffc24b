// table.txt: a mask's summary, and then tables of its setup, targets, stars and rotations.
import unicode
import ./catalog { Entry }
import ./geometry { Length, millimeters }
import ./instrument { Hole, Misfit }
import ./mask { Outcome, Unusable }
import ./notation { degrees, dimensions, hole_number, mask_number, mm }
import ./plan { Field, Plan, Trial }
import ./sky { Rotation }
import ./summary { Headline }

// The entries are listed in two tables, whose first three headings differ.
table Group | number: Str | entry: Str | rank: Str {
  targets   | "Slit"      | "Target"   | "Priority"
  stars     | "Hole"      | "Star"     | "Required"
}

fn Group.has(self, entry: Entry) -> Bool { (entry.role is :target(_)) == (self is :targets) }

// The columns that say where a hole is. They're blank for an entry that has none.
table Measure | heading: Str {
  x           | "x mm"
  y           | "y mm"
  top         | "top mm"
  bottom      | "bottom mm"
}

pub fn full_text(field: Field, made: Plan, title: Headline) -> Text {
  sections = [
    summary.of_mask(made, title),
    setup_table(field, made.extension),
    entry_table(field, made, :targets),
    entry_table(field, made, :stars),
    rotation_table(field, made.trials, made.rotation),
  ]
  sections.join("\n")
}

fn setup_table(field: Field, asked: Length?) -> Text {
  spectrograph = field.instrument
  var rows: List<List<Text>> = [
    ["Center", "{field.pointing.center} (RA,Dec in degrees)"],
    ["Scale", "{field.pointing.scale} arcsec/mm"],
    ["Plate", "{dimensions(spectrograph.plate)}, with a margin of {mm(spectrograph.margin)} mm"],
    ["Detector", dimensions(spectrograph.detector)],
    ["Slits", dimensions(spectrograph.slit)],
    ["Star holes", "{mm(spectrograph.star_box)} mm square"],
    [
      "Stripes",
      "{mm(spectrograph.stripe_length)} mm long, at least {mm(spectrograph.gap)} mm apart",
    ],
  ]
  if asked is some(amount) {
    rows.push(["Extended", "{mm(amount)} mm at each end of a slit, where there's room"])
  }

  unicode.format_table(rows, [])
}

// The group's entries. Those with a hole come first, by number, and the rest follow from the
// highest priority down.
fn listed(field: Field, outcomes: [Outcome], group: Group) -> List<Size> {
  require outcomes.size == field.entries.size
  claim every index, entry in field.entries {
    result.count_of(index) == if (entry.role is :target(_)) == (group is :targets) { 1 } else { 0 }
  }

  var indexes = List<Size>()
  for index, entry in field.entries {
    invariant every other, its_entry in field.entries {
      indexes.count_of(other) == if other < index and group.has(its_entry) { 1 } else { 0 }
    }

    if group.has(entry) { indexes.push(index) }
  }

  indexes.sorted_by(index => match outcomes[index] {
    :cut(at) => (0, at)
    :blocked_by(_) | :misfit(_) => (1, -field.entries[index].role.priority())
  })
}

fn entry_table(field: Field, made: Plan, group: Group) -> Text {
  measures = measures_of(group, made)
  headings: List<Text> = [group.number, group.entry, group.rank, "RA", "Dec"]
  var rows: List<List<Text>> = [
    headings + measures.map(measure => "{measure.heading}") + ["Left out because"],
  ]
  for index in listed(field, made.mask.outcomes, group) {
    about = entry_cells(field.entries[index])
    rows.push(match made.mask.outcomes[index] {
      :cut(at) =>
        ["{hole_number(at)}"] + about + measures.map(measure => measure.cell(made.mask.holes[at]))
      :blocked_by(at) =>
        left_out_row(about, measures, "stripe too close to {hole_name(field, made, at)}")
      :misfit(reason) => left_out_row(about, measures, misfit_words(field, index, reason))
    })
  }

  var alignments: List<unicode.Align> = [:right, :left, :right, :right, :right]
  alignments.grow_by(measures.size, :right)
  unicode.format_table(rows, alignments)
}

// A slit that was lengthened may be off center, so its ends are shown too.
fn measures_of(group: Group, made: Plan) -> List<Measure> {
  if group is :targets and made.extension is not none { [:x, :y, :top, :bottom] } else { [:x, :y] }
}

fn Measure.cell(self, hole: Hole) -> Text {
  microns: Int = match self {
    :x => hole.center.x
    :y => hole.center.y
    :top => hole.opening.top
    :bottom => hole.opening.bottom
  }

  millimeters(microns).text()
}

fn entry_cells(entry: Entry) -> List<Text> {
  rank: Text = match entry.role {
    :target(priority) => "{priority}"
    :required_star => "yes"
    :spare_star => "no"
  }

  [
    entry.name,
    rank,
    sky.coordinate_text(entry.position.ra),
    sky.coordinate_text(entry.position.dec),
  ]
}

fn left_out_row(about: List<Text>, measures: [Measure], reason: Str) -> List<Text> {
  ["-"] + about + List.filled<Text>(measures.size, "") + [reason]
}

fn hole_name(field: Field, made: Plan, at: Size) -> Text {
  hole = made.mask.holes[at]
  kind = if hole.role is :target(_) { "slit" } else { "star hole" }
  "{kind} {hole_number(at)} ({field.entries[hole.source].name})"
}

fn misfit_words(field: Field, index: Size, reason: Misfit) -> Text {
  match reason {
    :off_plate => "off the usable plate"
    :off_detector => "runs off the detector"
    :done => {
      numbers = field.slits_of(index).map(slit => "{mask_number(slit.mask)}")
      "done on {if numbers.size == 1 { "mask" } else { "masks" }} {numbers.join(", ")}"
    }
  }
}

pub fn rotation_table(field: Field, trials: [Trial], chosen: Rotation?) -> Text {
  var rows: List<List<Text>> = [["Rotation", "Slits", "Total", "Note"]]
  for trial in trials {
    rotation = degrees(trial.rotation)
    rows.push(match trial.verdict {
      :unusable(reason) => [rotation, "-", "-", unusable_words(field, reason)]
      :usable(score) => {
        var notes = List<Text>()
        if chosen == trial.rotation { notes.push("chosen") }
        if not score.is_best { notes.push("crowded, so a higher total may exist") }
        [rotation, "{score.slits}", "{score.total}", notes.join("; ")]
      }
    })
  }

  unicode.format_table(rows, [:right, :right, :right])
}

fn unusable_words(field: Field, reason: Unusable) -> Text {
  match reason {
    :star_misfit(star, misfit) =>
      "required star {field.entries[star].name}: {misfit_words(field, star, misfit)}"
    :stars_clash(first, second) => {
      names = "{field.entries[first].name} and {field.entries[second].name}"
      "required stars {names}: stripes too close"
    }
  }
}
