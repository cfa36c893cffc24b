// The names of the files that a run saves, which are its sheets.
import ./mask_set { most_masks }
import ./summary { MaskKind }

pub const index = "index.csv"

// Those of the table, the preview and the plate.
pub fn of_mask(kind: MaskKind) -> [Text; 3] {
  suffix: Text = if kind is :in_set(number) { "-{number}" } else { "" }
  ["table{suffix}.txt", "stripes{suffix}.svg", "plate{suffix}.svg"]
}

// Every name that any run might have saved a mask's sheet under.
pub fn of_any_mask() -> List<Text> {
  var names = List<Text>()
  names.extend(of_mask(:single))
  for number in 1..=most_masks { names.extend(of_mask(:in_set(number))) }
  names
}
