// Plans a run's masks, and works out all that it saves and prints.
import ./extension
import ./geometry { Length }
import ./index
import ./mask_set { MaskCount }
import ./notation { mask_number }
import ./plan { Field, Plan }
import ./plate
import ./preview
import ./sheet_names
import ./sky { Rotation }
import ./summary { MaskKind }
import ./tables

pub data Sheet { name: Text, text: Text }

// What a run saves. Only a set has an index.
pub data Sheets { of_masks: List<Sheet> = [], index: Text? = none }

pub data Output {
  sheets: Sheets = Sheets {},
  printed: Text = "",
  length_added: Int = 0,  // to all the slits of all the masks
}

// Plans a set of up to `masks`, or else a single mask. `amount` is what --extend asks for.
pub fn make(field: Field, rotations: [Rotation], masks: MaskCount?, amount: Length?) -> Output {
  var made = Output {}
  if masks is some(most) {
    set = mask_set.make(field, rotations, most)
    for at, planned in set.plans {
      made.add_mask(set.field_before(at), planned, :in_set(mask_number(at)), amount)
    }

    made.sheets.index = index.text(set)
    made.printed.add(summary.of_set(set))
  } else {
    made.add_mask(field, plan.make(field, rotations), :single, amount)
  }

  if amount is not none { made.printed.add(summary.of_extension(made.length_added)) }
  made
}

// Lengthens the mask's slits, and adds its three sheets and its lines.
fn Output.add_mask(edit self, field: Field, planned: Plan, kind: MaskKind, amount: Length?) {
  proved require field.instrument.are_sound(planned.mask.holes)

  made = extension.apply(field.instrument, planned, amount)
  @length_added += extension.length_added(field.instrument, made)

  title = summary.headline(field, made, kind)
  [table_name, preview_name, plate_name] = sheet_names.of_mask(kind)
  @sheets.of_masks.push(Sheet { name: table_name, text: tables.full_text(field, made, title) })
  @sheets.of_masks.push(Sheet { name: preview_name, text: preview.draw(field, made, title) })
  @sheets.of_masks.push(Sheet { name: plate_name, text: plate.draw(field, made, title) })
  @printed.add(match kind {
    :single => summary.of_mask(made, title)
    :in_set(_) => "{title.words}\n"
  })
}

pub fn Sheets.has(self, name: Str) -> Bool {
  if name == sheet_names.index { return @index is not none }
  @of_masks.any(sheet => sheet.name == name)
}
