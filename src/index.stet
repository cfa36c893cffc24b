// index.csv, from which scripts learn which target is in each slit of a set.
import csv
import ./mask_set { MaskSet, Status }
import ./notation { hole_number, mask_number }

// Every index begins with this, which tells it from a user's own file of that name.
pub const heading = "name,priority,visits,slits,status"

pub fn text(set: MaskSet) -> Text {
  var writer = csv.Writer.for_programs(',', line_ending: :lf)
  for target in set.targets {
    entry = set.field.entries[target.source]
    slits = target.slits.map(slit => "{mask_number(slit.mask)}:{hole_number(slit.hole)}")
    writer.write_row([
      entry.name,
      "{entry.role.priority()}",
      "{entry.visits}",
      slits.join(" "),
      status_words(target.status),
    ])
  }

  "{heading}\n{writer.take_text()}"
}

table status_words(status: Status) -> Str {
  :done                => "done"
  :needs_another_mask  => "needs another mask"
  :fits_at_no_rotation => "fits at no rotation"
}
