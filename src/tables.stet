// table.txt: a mask's summary, and then tables of its setup, targets, stars and rotations.
import unicode
import ./geometry { Length, millimeters }
import ./instrument { Misfit }
import ./mask { Outcome, Unusable }
import ./notation { degrees, dimensions, hole_number, mask_number, mm }
import ./plan { Field, Plan, Trial }
import ./sky { Rotation }
import ./summary

pub fn full_text(field: Field, made: Plan, number: Int? = none) -> Text {
  sections = [
    summary.of_mask(field, made, number),
    setup_table(field, made.extension),
    target_table(field, made),
    star_table(field, made),
    rotation_table(field, made.trials, made.rotation),
  ]
  sections.join("\n")
}

fn setup_table(field: Field, asked: Length?) -> Text {
  spectrograph = field.instrument
  var rows: List<List<Text>> = [
    ["Center", "{field.pointing.center} (RA,Dec in degrees)"],
    ["Scale", "{field.pointing.scale} arcsec/mm"],
    ["Plate", "{dimensions(spectrograph.plate)}, with a margin of {mm(spectrograph.margin)} mm"],
    ["Detector", dimensions(spectrograph.detector)],
    ["Slits", dimensions(spectrograph.slit)],
    ["Star holes", "{mm(spectrograph.star_box)} mm square"],
    [
      "Stripes",
      "{mm(spectrograph.stripe_length)} mm long, at least {mm(spectrograph.gap)} mm apart",
    ],
  ]
  if asked is some(amount) {
    rows.push(["Extended", "{mm(amount)} mm at each end of a slit, where there's room"])
  }

  unicode.format_table(rows, [])
}

// The entries that the target table lists, or else the star table. Those with a hole come first, by
// number, and the rest follow from the highest priority down.
fn listed(field: Field, outcomes: [Outcome], are_targets: Bool) -> List<Size> {
  require outcomes.size == field.entries.size
  claim every index, entry in field.entries {
    result.count_of(index) == if (entry.role is :target(_)) == are_targets { 1 } else { 0 }
  }

  var indexes = List<Size>()
  for index, entry in field.entries {
    invariant every other, its_entry in field.entries {
      indexes.count_of(other)
        == if other < index and (its_entry.role is :target(_)) == are_targets { 1 } else { 0 }
    }

    if (entry.role is :target(_)) == are_targets { indexes.push(index) }
  }

  indexes.sorted_by(index => match outcomes[index] {
    :cut(at) => (0, at)
    :blocked_by(_) | :misfit(_) => (1, -field.entries[index].role.priority())
  })
}

fn target_table(field: Field, made: Plan) -> Text {
  targets = listed(field, made.mask.outcomes, true)
  entry_table(field, made, ["Slit", "Target", "Priority"], targets, made.extension is not none)
}

fn star_table(field: Field, made: Plan) -> Text {
  stars = listed(field, made.mask.outcomes, false)
  entry_table(field, made, ["Hole", "Star", "Required"], stars, shows_ends: false)
}

fn entry_table(
  field: Field,
  made: Plan,
  headings: List<Text>,
  indexes: [Size],
  shows_ends: Bool,
) -> Text {
  places = place_headings(shows_ends)
  rows = [headings + ["RA", "Dec"] + places + ["Left out because"]]
    + indexes.map(index => entry_row(field, made, index, shows_ends))
  var alignments: List<unicode.Align> = [:right, :left, :right, :right, :right]
  alignments.grow_by(places.size, :right)
  unicode.format_table(rows, alignments)
}

fn place_headings(shows_ends: Bool) -> List<Text> {
  if shows_ends { ["x mm", "y mm", "top mm", "bottom mm"] } else { ["x mm", "y mm"] }
}

fn entry_row(field: Field, made: Plan, index: Size, shows_ends: Bool) -> List<Text> {
  entry = field.entries[index]
  rank: Text = match entry.role {
    :target(priority) => "{priority}"
    :required_star => "yes"
    :spare_star => "no"
  }

  about: List<Text> = [
    entry.name,
    rank,
    sky.coordinate_text(entry.position.ra),
    sky.coordinate_text(entry.position.dec),
  ]
  match made.mask.outcomes[index] {
    :cut(at) => {
      hole = made.mask.holes[at]
      var places: List<Int> = [hole.center.x, hole.center.y]
      if shows_ends { places.extend([hole.opening.top, hole.opening.bottom]) }
      ["{hole_number(at)}"] + about + places.map(microns => millimeters(microns).text())
    }
    :blocked_by(at) =>
      left_out_row(about, shows_ends, "stripe too close to {hole_name(field, made, at)}")
    :misfit(reason) => left_out_row(about, shows_ends, misfit_words(field, index, reason))
  }
}

fn left_out_row(about: List<Text>, shows_ends: Bool, reason: Str) -> List<Text> {
  blanks = List.filled<Text>(place_headings(shows_ends).size, "")
  ["-"] + about + blanks + [reason]
}

fn hole_name(field: Field, made: Plan, at: Size) -> Text {
  hole = made.mask.holes[at]
  kind = if hole.role is :target(_) { "slit" } else { "star hole" }
  "{kind} {hole_number(at)} ({field.entries[hole.source].name})"
}

fn misfit_words(field: Field, index: Size, reason: Misfit) -> Text {
  match reason {
    :off_plate => "off the usable plate"
    :off_detector => "runs off the detector"
    :done => {
      numbers = field.slits_of(index).map(slit => "{mask_number(slit.mask)}")
      "done on {if numbers.size == 1 { "mask" } else { "masks" }} {numbers.join(", ")}"
    }
  }
}

pub fn rotation_table(field: Field, trials: [Trial], chosen: Rotation?) -> Text {
  var rows: List<List<Text>> = [["Rotation", "Slits", "Total", "Note"]]
  for trial in trials {
    rotation = degrees(trial.rotation)
    rows.push(match trial.verdict {
      :unusable(reason) => [rotation, "-", "-", unusable_words(field, reason)]
      :usable(score) => {
        var notes = List<Text>()
        if chosen == trial.rotation { notes.push("chosen") }
        if not score.is_best { notes.push("crowded, so a higher total may exist") }
        [rotation, "{score.slits}", "{score.total}", notes.join("; ")]
      }
    })
  }

  unicode.format_table(rows, [:right, :right, :right])
}

fn unusable_words(field: Field, reason: Unusable) -> Text {
  match reason {
    :star_misfit(star, misfit) =>
      "required star {field.entries[star].name}: {misfit_words(field, star, misfit)}"
    :stars_clash(first, second) => {
      names = "{field.entries[first].name} and {field.entries[second].name}"
      "required stars {names}: stripes too close"
    }
  }
}
